// These tests run the real main on a simulated machine.
import server/scenarios { CommandResult, run_command }

fn with_tool(scene: fn()) {
  files = [("code", "fn f\n  ret\n"), ("samples", "0 2\n7\n"), ("bad", "fn f\n  fly\n")]
  scenarios.run(main, autostart: false, files: files.map(x => (x.0, x.1.bytes)), scene)
}

fn refusal(exit_code: u8, message: Str) -> CommandResult {
  CommandResult { exit_code, stderr: "branchcounts: {message}\n" }
}

test "samples come from a file or from standard input" with scenarios {
  with_tool(() => {
    expect run_command("code samples").stdout.starts_with("3 samples")
    expect run_command("code -", input: "0 2\n7\n") == run_command("code samples")
  })
}

test "invalid input exits with 1, and says where" with scenarios {
  with_tool(() => {
    expect run_command("bad samples")
      == refusal(1, "bad: line 2: there's no instruction named 'fly'")
    expect run_command("code -", input: "0\n0 100000000000\n")
      == refusal(1, "-: line 2: the samples stand for more than 10^15 cycles")
  })
}

test "a missing file or a wrong option exits with 2" with scenarios {
  with_tool(() => {
    expect run_command("x samples") == refusal(2, "\"x\": no such file or folder")
    expect run_command("code x") == refusal(2, "\"x\": no such file or folder")
    expect run_command("code samples --period 0").exit_code == 2
    expect run_command("code samples --max-skid 17").exit_code == 2
    expect run_command("code samples --min-skid 4").stderr.contains("is above --max-skid")
  })
}

test "the options reach the report" with scenarios {
  with_tool(() => {
    printed = run_command("code samples --period 50 --min-skid 2 --max-skid 5").stdout
    expect printed.starts_with("3 samples, one every 50 cycles, landing 2 to 5 instructions late")
    expect printed.contains("fn f: 2 samples (66.7%), 50 entries")
    expect printed.contains("likely route")
    expect not run_command("code samples --routes 0").stdout.contains("likely route")
  })
}

test "having no samples isn't an error" with scenarios {
  with_tool(() => {
    expect run_command("code -", input: "").stdout.ends_with("\nfn f: no samples\n")
  })
}
