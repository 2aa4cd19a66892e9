// These tests run the real main on a simulated machine.
import server/scenarios { CommandResult, run_command }
import ./helpers { hour, lines }

fn with_tool(scene: fn()) { scenarios.run(main, autostart: false, scene) }

test "a wrong command line exits with 2" with scenarios {
  with_tool(() => {
    expect run_command("--help").stdout.contains("usage")
    expect run_command("").exit_code == 2
    expect run_command("passage --seed x").exit_code == 2
    expect run_command("replay --reserve 101").exit_code == 2
  })
}

test "a log that can't be used is reported, and nothing is printed" with scenarios {
  with_tool(() => {
    expect run_command("replay x")
      == CommandResult { exit_code: 2, stderr: "battery-count: \"x\": no such file or folder\n" }
    expect run_command("replay -", input: [0xff])
      == CommandResult { exit_code: 1, stderr: "battery-count: the log isn't UTF-8\n" }
    expect run_command("replay -", input: "battery 400 18:00\nnote\n") == CommandResult {
      exit_code: 1,
      stderr: "battery-count: line 2: expected `note MINUTES TEXT`\n",
    }

    misspelled = "battery 100 18:00\nload essential 3000 Pilot\nload optional 3000 Fridge\n"
      + "31799 2485 128\noff Frige\n32292 2485 128\n"
    expect run_command("replay -", input: misspelled) == CommandResult {
      exit_code: 1,
      stderr: "battery-count: line 5: no earlier `load` line has this name\n",
    }
  })
}

const small_boat = """
  battery 100 12:00
  load essential 3000 Autopilot
  load optional 2000 Freezer
  load optional 1000 Fridge

  """

// 30 Ah is used, a surge fools the old monitor, and a ten-hour night takes 6 A.
fn surge_before_night() -> Text {
  small_boat
    + lines(-5000, 12_400, 6 * hour - 1)
    + "note 1 Surge\n"
    + lines(-5000, 14_700)
    + "sunset 04:00 69000\n"
    + lines(-6000, 12_200, 10 * hour)
}

test "a surge hides a shortage from the old monitor, and the report says so" with scenarios {
  with_tool(() => {
    result = run_command("replay - --reserve 25", input: surge_before_night())
    expect result == CommandResult { stdout: surge_report }
  })
}

test "a night that the log doesn't finish isn't called quiet" with scenarios {
  with_tool(() => {
    report = run_command("replay -", input: small_boat + "sunset 13:00\n").stdout
    expect report.ends_with("""
      day 1 12:00 to 13:00, but the log ends at 12:00
        old  leave everything on
        new  leave everything on
      Both would leave everything on for 0 of 1 night.

      """)
  })
}

test "when nothing is enough, it says to charge and still spares the autopilot" with scenarios {
  with_tool(() => {
    report = run_command("replay - --reserve 100", input: surge_before_night()).stdout
    expect report.count("18:00 switch off Freezer, Fridge\n       18:00 charge the battery") == 2
    expect not report.contains("Autopilot")
  })
}

test "a shortfall in the night's last reading is reported at sunrise" with scenarios {
  with_tool(() => {
    // The next night may begin at the very same time.
    next_night = each("", "sunset 13:30\n")
    night = "sunset 13:00\n" + lines(-6000, 12_500, hour - 1) + lines(-190_000, 12_000)
    report = run_command("replay - --reserve 94", input: small_boat + night + next_night).stdout
    expect report.contains("""
      day 1 12:00 to 13:00
        old  13:00 charge the battery, as it's below the reserve
        new  13:00 charge the battery, as it's below the reserve

      """)
  })
}

test "a night is quiet only if neither monitor has anything to say" with scenarios {
  with_tool(() => {
    // With no optional loads, all that a monitor can say is to charge. Only the new one sees 300
    // mA.
    log = "battery 1 12:00\nsunset 13:00\n{lines(-300, 12_700, hour)}sunset 14:00\n"
      + lines(-300, 12_700, hour)
    expect run_command("replay -", input: log).stdout.ends_with("""
      ADVICE to have 50% left at sunrise
      day 1 13:00 to 14:00
        old  leave everything on
        new  13:40 charge the battery, as there's nothing more to switch off
      Both would leave everything on for 1 of 2 nights.

      """)
  })
}

// The log has to get this advice, and its displays and drift have to be just what they are without
// the switches.
fn expect_advice(log: Str, advice: Str, reserve: Int = 50) {
  command = "replay - --reserve {reserve}"
  unswitched = log.lines().filter(line => line.cut(' ').0 is not "off" | "on").join("\n")
  with_tool(() => {
    displays_and_drift = run_command(command, input: unswitched).stdout.cut_text("ADVICE").0
    expect run_command(command, input: log) == CommandResult {
      stdout: "{displays_and_drift}ADVICE to have {reserve}% left at sunrise\n{advice}\n",
    }
  })
}

fn readings(shunt: u16, count: Size) -> Text { "{shunt} 2485 128\n".repeat(count) }

test "a load that's off is kept off, and the crew is still told to charge" with scenarios {
  evening = """
    battery 10 18:00
    load essential 30000 Pilot
    load optional 30000 Fridge
    off Fridge
    sunset 18:07

    """

  log = evening + readings(22_926, 42)
  expect_advice(log, """
    day 1 18:00 to 18:07
      old  18:00 keep off Fridge
           18:03 charge the battery, as there's nothing more to switch off
      new  18:00 keep off Fridge
           18:03 charge the battery, as there's nothing more to switch off
    Both would leave everything on for 0 of 1 night.
    """)
}

test "a listed load that's then logged off keeps its wording, and earns no more" with scenarios {
  evening = """
    battery 10 18:00
    load essential 15000 Pilot
    load optional 20000 Fridge
    load optional 10000 Cabin lights
    sunset 18:10

    """

  log = evening + readings(25_391, 12) + "off Fridge\n" + readings(26_870, 48)
  expect_advice(log, """
    day 1 18:00 to 18:10
      old  18:00 switch off Fridge
           18:06 switch off Cabin lights
           18:09 charge the battery, as there's nothing more to switch off
      new  18:00 switch off Fridge
           18:06 switch off Cabin lights
           18:09 charge the battery, as there's nothing more to switch off
    Both would leave everything on for 0 of 1 night.
    """)
}

test "switches on either side of a sunset come before its review" with scenarios {
  evening = """
    battery 10 18:00
    load essential 20000 Pilot
    load optional 10000 Satellite link
    load optional 10000 Fans
    load optional 4000 Cabin lights
    load optional 12000 Fridge
    off Fridge
    off Pilot
    sunset 18:10
    off cabin   LIGHTS
    off Fridge
    on Fans

    """

  log = evening + readings(29_499, 6)
  expect_advice(
    log,
    """
      day 1 18:00 to 18:10, but the log ends at 18:01
        old  18:00 keep off Cabin lights, Fridge
             18:00 switch off Satellite link
        new  18:00 keep off Cabin lights, Fridge
             18:00 switch off Satellite link
      Both would leave everything on for 0 of 1 night.
      """,
    reserve: 40,
  )
}

test "a load to keep off stays listed, and earns credit, once it's logged on" with scenarios {
  evening = """
    battery 10 18:00
    load essential 15000 Pilot
    load optional 10000 Cabin lights
    load optional 20000 Fridge
    off Fridge
    sunset 18:10

    """

  log = evening + readings(28_677, 18) + "on Fridge\n" + readings(25_391, 42)
  expect_advice(log, """
    day 1 18:00 to 18:10
      old  18:00 keep off Fridge
      new  18:00 keep off Fridge
    Both would leave everything on for 0 of 1 night.
    """)
}

test "a load stays off through sunrise" with scenarios {
  evening = """
    battery 10 18:00
    load essential 10000 Pilot
    load optional 10000 Fans
    load optional 20000 Fridge
    sunset 18:03

    """

  log = evening
    + readings(26_213, 6)
    + "off Fridge\n"
    + readings(29_499, 18)
    + "sunset 18:13\n"
    + readings(29_499, 54)
  expect_advice(log, """
    day 1 18:04 to 18:13
      old  18:04 keep off Fridge
      new  18:04 keep off Fridge
    Both would leave everything on for 1 of 2 nights.
    """)
}

test "a minute's loads to keep off come first, even if they were listed later" with scenarios {
  evening = """
    battery 10 18:00
    load essential 15000 Pilot
    load optional 10000 Fans
    load optional 10000 Freezer
    load optional 4000 Cabin lights
    sunset 18:10

    """

  log = evening
    + readings(26_377, 2)
    + "off Cabin lights\n"
    + readings(13_068, 1)
    + readings(27_034, 3)
  expect_advice(log, """
    day 1 18:00 to 18:10, but the log ends at 18:01
      old  18:00 keep off Cabin lights
           18:00 switch off Fans
      new  18:00 keep off Cabin lights
           18:00 switch off Fans
    Both would leave everything on for 0 of 1 night.
    """)
}

test "a switch after the log's last reading counts in the last review" with scenarios {
  log = small_boat + "sunset 20:00\n" + lines(-190_000, 12_400, 4) + "off Fridge\n"
  expect_advice(log, """
    day 1 12:00 to 20:00, but the log ends at 12:00
      old  12:00 keep off Fridge
      new  12:00 keep off Fridge
    Both would leave everything on for 0 of 1 night.
    """)
}

test "a comma in a load's name is refused, with the reason" with scenarios {
  with_tool(() => {
    log = "battery 100 18:00\nload essential 3000 Autopilot\n"
      + "load optional 3000 Radar, Autopilot\nsunset 06:00\n"
    expect run_command("replay -", input: log) == CommandResult {
      exit_code: 1,
      stderr: "battery-count: line 3: a load's name can't have a comma, as it would read as two\n",
    }
  })
}

const surge_report: Str = embed "../test/surge.report"
