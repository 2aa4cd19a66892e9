// These tests run the real main on a simulated machine.
import server/scenarios { CommandResult, run_command }

fn with_tool(scene: fn()) { scenarios.run(main, autostart: false, scene) }

test "a wrong command line exits with 2" with scenarios {
  with_tool(() => {
    expect run_command("--help").stdout.contains("usage")
    expect run_command("").exit_code == 2
    expect run_command("passage --seed x").exit_code == 2
  })
}

test "a log that can't be used is reported, and nothing is printed" with scenarios {
  with_tool(() => {
    expect run_command("replay x")
      == CommandResult { exit_code: 2, stderr: "battery-count: \"x\": no such file or folder\n" }
    expect run_command("replay -", input: [0xff])
      == CommandResult { exit_code: 1, stderr: "battery-count: the log isn't UTF-8\n" }
    expect run_command("replay -", input: "battery 400 18:00\nnote\n") == CommandResult {
      exit_code: 1,
      stderr: "battery-count: line 2: expected `note MINUTES TEXT`\n",
    }
  })
}
