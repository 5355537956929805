// These tests run the real main on a simulated machine.
import server/scenarios { CommandResult, run_command }

fn with_tool(scene: fn()) {
  files: [(Str, [u8])] = [
    ("rules", "zone 10.0.0.0/24 Lab\r\nallow 10.0.0.0/25\r\n\r\ndeny 10.0.0.120-10.0.0.139"),
    ("alerts", "alert 10.0.0.1\nalert 10.0.0.1\nalert 10.0.0.200\n"),
    ("bad", "# A comment\nallow 10.0.0.1/24\n"),
  ]
  scenarios.run(main, autostart: false, files: files, scene)
}

fn refusal(exit_code: u8, message: Str) -> CommandResult {
  CommandResult { exit_code, stderr: "territories: {message}\n" }
}

test "ranges come from all the files, or from standard input" with scenarios {
  with_tool(() => {
    expect run_command("rules alerts") == CommandResult { stdout: "6 ranges\n" }
    expect run_command("", input: "alert 1.2.3.4") == CommandResult { stdout: "1 range\n" }
  })
}

test "input that can't be read stops the run" with scenarios {
  with_tool(() => {
    expect run_command("rules bad")
      == refusal(1, "bad:2: the address has bits set after its prefix")
    expect run_command("rules x") == refusal(2, "\"x\": no such file or folder")
  })
}
