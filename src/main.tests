// These tests run the real main on a simulated machine.
import server/scenarios { run_command }

fn with_tool(scene: fn()) { scenarios.run(main, autostart: false, scene) }

test "a wrong command line exits with 2" with scenarios {
  with_tool(() => {
    expect run_command("--help").stdout.contains("usage")
    expect run_command("").exit_code == 2
    expect run_command("passage --seed x").exit_code == 2
  })
}
