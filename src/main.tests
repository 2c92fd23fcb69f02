// These tests run the real main on a simulated machine.
import server/scenarios { CommandResult, run_command }

fn with_tool(scene: fn()) {
  scenarios.run(main, autostart: false, files: [("lane", "a . A\n")], scene)
}

test "a maze comes from a file or from standard input" with scenarios {
  with_tool(() => {
    expect run_command("lane") == CommandResult { stdout: "a  .  A\n" }
    expect run_command("", input: "a . A") == run_command("lane")
  })
}

test "input that can't be used exits with 2" with scenarios {
  with_tool(() => {
    expect run_command("x")
      == CommandResult { exit_code: 2, stderr: "tilt: \"x\": no such file or folder\n" }
    expect run_command("", input: "a . B A")
      == CommandResult { exit_code: 2, stderr: "tilt: goal B has no marble\n" }
  })
}
