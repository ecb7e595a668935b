// These tests run the real main on a simulated machine.
import server/scenarios { CommandResult, run_command }

fn with_tool(scene: fn()) {
  files = [("code", "fn f\n  ret\n"), ("bad", "fn f\n  fly\n")]
  scenarios.run(main, autostart: false, files: files.map(x => (x.0, x.1.bytes)), scene)
}

fn refusal(exit_code: u8, message: Str) -> CommandResult {
  CommandResult { exit_code, stderr: "branchcounts: {message}\n" }
}

test "code is listed, or refused" with scenarios {
  with_tool(() => {
    expect run_command("code") == CommandResult { stdout: "fn f: 1 block\n" }
    expect run_command("bad") == refusal(1, "bad: line 2: there's no instruction named 'fly'")
    expect run_command("x") == refusal(2, "\"x\": no such file or folder")
  })
}
