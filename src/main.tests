// These tests run the real main on a simulated machine.
import server/scenarios { CommandResult, run_command }
import ./fixtures { rules_json }

fn with_tool(scene: fn()) {
  scenarios.run(main, autostart: false, files: [("rules", rules_json)], scene)
}

test "the rules are read from a file" with scenarios {
  with_tool(() => {
    expect run_command("rules") == CommandResult {}
    expect run_command("x")
      == CommandResult { exit_code: 2, stderr: "bird-rounds: \"x\": no such file or folder\n" }
  })
}
