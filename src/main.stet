// The command. It's the only module that reads or prints anything.
import cli
import io
import system
import ./assembly
import ./blocks { Graph }

// Lists the functions in a program.
data Options { code: cli.File }

Options is cli.Cli { code as "CODE" }

data Failure { exit_code: u8, message: Text }

fn run(options: Options) {
  source = io.read(options.code.path()) catch e { fail Failure { exit_code: 2, message: "{e}" } }
  functions = assembly.parse(source) catch e {
    fail Failure { exit_code: 1, message: "{options.code.text()}: {e}" }
  }

  for function in functions {
    Console.print("fn {function.name}: {Graph(function).blocks.size.with_noun("block")}")
  }
}

fn main() -> u8 {
  options = cli.read<Options>("branchcounts") catch e { return cli.report(e) }
  run(options) catch e {
    return io.report(e.exit_code, "branchcounts: {system.unquoted_line(e.message)}")
  }

  0
}
