// The command. It's the only module that reads or prints anything.
import cli
import io
import system
import ./assembly
import ./machine { Delay, Function, Skid }
import ./report { Contents, FunctionCount }
import ./rounding { Multiple }
import ./routes { RouteCount }
import ./samples { Period, Samples }

// Turns instruction samples into block and branch counts.
data Options {
  code: cli.File,           // the machine's code
  samples: cli.FileOrDash,  // the sampled addresses, or - for standard input
  period: Period = 10_000,  // the cycles from one sample to the next
  min_skid: Delay = 1,      // the fewest instructions by which a sample is late
  max_skid: Delay = 3,      // the most instructions by which a sample is late
  routes: RouteCount = 3,   // the most routes to print for each function
  ranges: Bool,             // say how far each chance can be trusted
  top: FunctionCount?,      // print only this many functions, those with the most samples
  round: Multiple?,         // print runs as multiples of this number
} where min_skid <= max_skid, "--min-skid is above --max-skid"

Options is cli.Cli {
  code as "CODE", samples as "SAMPLES", period as "--period CYCLES"
}

data Failure { exit_code: u8, message: Text }

fn invalid_input(take message: Text) -> Failure { Failure { exit_code: 1, message } }
fn unreadable(error: io.Error) -> Failure { Failure { exit_code: 2, message: "{error}" } }

fn read_code(file: cli.File) -> List<Function> {
  source = io.read(file.path()) catch e { fail unreadable(e) }
  assembly.parse(source) catch e { fail invalid_input("{file.text()}: {e}") }
}

fn read_samples(file: cli.FileOrDash, code_size: Size, period: Period) -> Samples {
  var counted = Samples(code_size, period), line_number = 0
  io.reader_or_stdin(file.path()).each_line(line => {
    line_number += 1
    counted.add_line(line)
  }) catch e {
    fail match e {
      samples.Problem(problem) =>
        invalid_input("{file.text()}: line {line_number}: {problem.message}")
      io.Error(error) => unreadable(error)
    }
  }

  counted
}

fn run(options: Options) {
  functions = read_code(options.code)
  code_size = functions.sum(function => function.instructions.size)
  counted = read_samples(options.samples, code_size, options.period)
  late_by = Skid { least: options.min_skid, most: options.max_skid }
  contents = Contents {
    routes: options.routes,
    top: options.top,
    has_ranges: options.ranges,
    round: options.round,
  }

  pieces = report.write(functions, counted, late_by, contents)
  io.with_stdout(add => for piece in pieces { add(piece) }) catch e {
    fail Failure { exit_code: 101, message: "the report is incomplete: {e}" }
  }
}

fn main() -> u8 {
  options = cli.read<Options>("branchcounts") catch e { return cli.report(e) }
  run(options) catch e {
    return io.report(e.exit_code, "branchcounts: {system.unquoted_line(e.message)}")
  }

  0
}
