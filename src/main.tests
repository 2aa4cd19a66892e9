// These tests run the real main on a simulated machine.
import server/scenarios { CommandResult, run_command }
import ./helpers { hour, lines }

fn with_tool(scene: fn()) { scenarios.run(main, autostart: false, scene) }

test "a wrong command line exits with 2" with scenarios {
  with_tool(() => {
    expect run_command("--help").stdout.contains("usage")
    expect run_command("").exit_code == 2
    expect run_command("passage --seed x").exit_code == 2
    expect run_command("replay --reserve 101").exit_code == 2
  })
}

test "a log that can't be used is reported, and nothing is printed" with scenarios {
  with_tool(() => {
    expect run_command("replay x")
      == CommandResult { exit_code: 2, stderr: "battery-count: \"x\": no such file or folder\n" }
    expect run_command("replay -", input: [0xff])
      == CommandResult { exit_code: 1, stderr: "battery-count: the log isn't UTF-8\n" }
    expect run_command("replay -", input: "battery 400 18:00\nnote\n") == CommandResult {
      exit_code: 1,
      stderr: "battery-count: line 2: expected `note MINUTES TEXT`\n",
    }
  })
}

const small_boat = """
  battery 100 12:00
  load essential 3000 Autopilot
  load optional 2000 Freezer
  load optional 1000 Fridge

  """

// 30 Ah is used, a surge fools the old monitor, and a ten-hour night takes 6 A.
fn surge_before_night() -> Text {
  small_boat
    + lines(-5000, 12_400, 6 * hour - 1)
    + "note 1 Surge\n"
    + lines(-5000, 14_700)
    + "sunset 04:00 69000\n"
    + lines(-6000, 12_200, 10 * hour)
}

test "a surge hides a shortage from the old monitor, and the report says so" with scenarios {
  with_tool(() => {
    result = run_command("replay - --reserve 25", input: surge_before_night())
    expect result == CommandResult { stdout: surge_report }
  })
}

test "a night that the log doesn't finish isn't called quiet" with scenarios {
  with_tool(() => {
    report = run_command("replay -", input: small_boat + "sunset 13:00\n").stdout
    expect report.ends_with("""
      day 1 12:00 to 13:00, but the log ends at 12:00
        old  leave everything on
        new  leave everything on
      Both would leave everything on for 0 of 1 night.

      """)
  })
}

test "when nothing is enough, it says to charge and still spares the autopilot" with scenarios {
  with_tool(() => {
    report = run_command("replay - --reserve 100", input: surge_before_night()).stdout
    expect report.count("18:00 switch off Freezer, Fridge\n       18:00 charge the battery") == 2
    expect not report.contains("Autopilot")
  })
}

test "a shortfall in the night's last reading is reported at sunrise" with scenarios {
  with_tool(() => {
    // The next night may begin at the very same time.
    next_night = each("", "sunset 13:30\n")
    night = "sunset 13:00\n" + lines(-6000, 12_500, hour - 1) + lines(-190_000, 12_000)
    report = run_command("replay - --reserve 94", input: small_boat + night + next_night).stdout
    expect report.contains("""
      day 1 12:00 to 13:00
        old  13:00 charge the battery, as it's below the reserve
        new  13:00 charge the battery, as it's below the reserve

      """)
  })
}

test "a night is quiet only if neither monitor has anything to say" with scenarios {
  with_tool(() => {
    // With no optional loads, all that a monitor can say is to charge. Only the new one sees 300
    // mA.
    log = "battery 1 12:00\nsunset 13:00\n{lines(-300, 12_700, hour)}sunset 14:00\n"
      + lines(-300, 12_700, hour)
    expect run_command("replay -", input: log).stdout.ends_with("""
      ADVICE to have 50% left at sunrise
      day 1 13:00 to 14:00
        old  leave everything on
        new  13:40 charge the battery, as there's nothing more to switch off
      Both would leave everything on for 1 of 2 nights.

      """)
  })
}

const surge_report: Str = embed "../test/surge.report"
