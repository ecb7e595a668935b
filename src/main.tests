// These tests run the real main on a simulated machine, and are about its files, options and exit
// codes. A test of a whole report stands beside the module that it's about, and uses these helpers.
import server/scenarios { CommandResult, run_command }

fn with_tool(scene: fn()) {
  files = [("code", "fn f\n  ret\n"), ("samples", "0 2\n7\n"), ("bad", "fn f\n  fly\n")]
  scenarios.run(main, autostart: false, files: files.map(x => (x.0, x.1.bytes)), scene)
}

fn refusal(exit_code: u8, message: Str) -> CommandResult {
  CommandResult { exit_code, stderr: "branchcounts: {message}\n" }
}

pub const never_late = "--min-skid 0 --max-skid 0"

// Runs the command on this code, with the samples on standard input.
pub fn run_on(code: Str, options: Str, lines: Str) -> CommandResult {
  var result = CommandResult {}
  scenarios.run(main, autostart: false, files: [("code", code.bytes)], () => {
    result = run_command("code - {options}".trim(), input: lines)
  })

  result
}

pub fn expect_report(code: Str, options: Str, lines: Str, expected: Str) {
  expect run_on(code, options, lines) == CommandResult { stdout: "{expected}\n" }
}

pub fn expect_refusal(code: Str, lines: Str, message: Str) {
  expect run_on(code, "", lines) == refusal(1, "code: {message}")
}

test "samples come from a file or from standard input" with scenarios {
  with_tool(() => {
    expect run_command("code samples").stdout.starts_with("3 samples")
    expect run_command("code -", input: "0 2\n7\n") == run_command("code samples")
  })
}

test "either file can start with a byte-order mark" with scenarios {
  with_tool(() => {
    plain = run_command("code samples")
    path = each("code", "samples")
    scenarios.write_file(path, "\u{feff}{scenarios.read_file(path) else panic("no file")}")
    expect run_command("code samples") == plain
  })
}

test "invalid input exits with 1, and says where" with scenarios {
  with_tool(() => {
    expect run_command("bad samples")
      == refusal(1, "bad: line 2: there's no instruction named 'fly'")
    expect run_command("code -", input: "0\n0 100000000000\n")
      == refusal(1, "-: line 2: the samples stand for more than 10^15 cycles")
    expect run_command("code -", input: "0 5\n0x1f 2\n") == refusal(
      1,
      "-: line 2: expected an address and an optional count, as whole decimal numbers",
    )
    expect run_command("code -", input: "0 100000000000\n0\n")
      == refusal(1, "-: line 2: the samples stand for more than 10^15 cycles")
  })
}

test "a missing file or a wrong option exits with 2" with scenarios {
  with_tool(() => {
    expect run_command("x samples") == refusal(2, "\"x\": no such file or folder")
    expect run_command("code x") == refusal(2, "\"x\": no such file or folder")
    expect run_command("code samples --period 0").exit_code == 2
    expect run_command("code samples --max-skid 17").exit_code == 2
    refused = run_command("code samples --min-skid 4")
    expect refused.exit_code == 2 and refused.stdout == ""
    expect refused.stderr.contains("--min-skid is above --max-skid")
  })
}

test "--top takes any whole number from 1 up" with scenarios {
  with_tool(() => {
    refused = run_command("code samples --top {each("0", "-1", "1.5", "all", "")}".trim())
    expect refused.exit_code == 2 and refused.stdout == "" and refused.stderr.contains("--top")
    expect run_command("code samples --top {each(1, Int.max_value())}")
      == run_command("code samples")
  })
}

test "--round takes only a whole number from 1 to a billion" with scenarios {
  with_tool(() => {
    wrong = each("0", "1000000001", "-1", "1.5", "1,000", "")
    refused = run_command("code samples --round {wrong}".trim())
    expect refused.exit_code == 2 and refused.stdout == "" and refused.stderr.contains("--round")
  })
}

test "the options reach the report" with scenarios {
  with_tool(() => {
    printed = run_command("code samples --period 50 --min-skid 2 --max-skid 5").stdout
    expect printed.starts_with("3 samples, one every 50 cycles, landing 2 to 5 instructions late")
    expect printed.contains("fn f: 2 samples (66.7%), 50 entries")
    expect printed.contains("likely route")
    expect not run_command("code samples --routes 0").stdout.contains("likely route")
  })
}

test "having no samples isn't an error" with scenarios {
  with_tool(() => {
    expect run_command("code -", input: "").stdout.ends_with("\nfn f: no samples\n")
  })
}
