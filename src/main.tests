// These tests run the real main on a simulated machine.
import server/scenarios { CommandResult, run_command }
import ./helpers { lines, lines_of_counts, steps_per_hour }

pub fn with_tool(scene: fn()) { scenarios.run(main, autostart: false, scene) }

// These have a row in every report, ahead of any for sets and gaps.
const usual_causes: List<Text> = [
  "old lost a tiny drain",
  "old dropped fractions",
  "old sat at full or empty",
  "new sat at full",
  "old reset on a high voltage",
  "new confirmed a full battery",
  "old changed its capacity",
  "new measured the capacity",
]

// Adds a row of 0.0 to DRIFT by cause for each of the usual causes that it leaves out.
fn with_zero_rows(report: Str) -> Text {
  heading = "DRIFT by cause, in Ah\n"
  (above, some(rest)) = report.cut_text(heading) else panic("a report has its causes")
  (causes, some(advice)) = rest.cut_text("\nADVICE") else panic("a report has advice")
  given = causes.lines()
  width = (given.first() else "new confirmed a full battery  0.0").size

  var rows = ""
  for cause in usual_causes {
    zero_row = cause + "0.0".pad_start(width - cause.size)
    rows.add("{given.first_where(row => row.starts_with(cause)) else zero_row}\n")
  }

  for row in given {
    if not usual_causes.any(cause => row.starts_with(cause)) { rows.add("{row}\n") }
  }

  "{above}{heading}{rows}\nADVICE{advice}"
}

// The log has to get exactly this report, once its rows of 0.0 are filled in.
pub fn expect_report(log: Str, report: Str, reserve: Int = 50) {
  with_tool(() => {
    expect run_command("replay - --reserve {reserve}", input: log)
      == CommandResult { stdout: "{with_zero_rows(report)}\n" }
  })
}

// The log has to get this advice, and its displays and drift have to be just what they are without
// the switches.
pub fn expect_advice(log: Str, advice: Str, reserve: Int = 50) {
  command = "replay - --reserve {reserve}"
  unswitched = log.lines().filter(line => line.cut(' ').0 is not "off" | "on").join("\n")
  with_tool(() => {
    displays_and_drift = run_command(command, input: unswitched).stdout.cut_text("ADVICE").0
    expect run_command(command, input: log) == CommandResult {
      stdout: "{displays_and_drift}ADVICE to have {reserve}% left at sunrise\n{advice}\n",
    }
  })
}

pub const small_boat = """
  battery 100 12:00
  load essential 3000 Autopilot
  load optional 2000 Freezer
  load optional 1000 Fridge

  """

const surge_report: Str = embed "../test/surge.report"

// 30 Ah is used, a surge fools the old monitor, and a ten-hour night takes 6 A.
fn surge_before_night() -> Text {
  small_boat
    + lines(-5000, 12_400, 6 * steps_per_hour - 1)
    + "note 1 Surge\n"
    + lines(-5000, 14_700)
    + "sunset 04:00 69000\n"
    + lines(-6000, 12_200, 10 * steps_per_hour)
}

test "a surge hides a shortage from the old monitor, and the report says so" with scenarios {
  with_tool(() => {
    result = run_command("replay - --reserve 25", input: surge_before_night())
    expect result == CommandResult { stdout: surge_report }
  })
}

test "when nothing is enough, it says to charge and still spares the autopilot" with scenarios {
  with_tool(() => {
    report = run_command("replay - --reserve 100", input: surge_before_night()).stdout
    expect report.count("18:00 switch off Freezer, Fridge\n       18:00 charge the battery") == 2
    expect not report.contains("Autopilot")
  })
}

test "a tiny drain is counted for each hour that its reading stands for" with scenarios {
  log = """
    battery 20 08:00
    every 60 min
    {lines_of_counts(32_736, 2525, 10)}
    """

  expect_report(log, """
    CHARGE at each sunset and at the end, in Ah. Drift is old minus new.
                       old monitor      new estimator  drift  actual
    day 1 18:00  20.0 of 20.0 100%  17.0 of 20.0  85%   +3.0       -

    DRIFT by event
                  for    Ah  cause                  crew's note
    day 1 08:00  10 h  +3.0  old lost a tiny drain
    in all             +3.0

    DRIFT by cause, in Ah
    old lost a tiny drain         +3.0

    ADVICE to have 50% left at sunrise
    Both would leave everything on for 0 of 0 nights.
    """)
}

test "the interval can change, and holds through a gap" with scenarios {
  log = """
    battery 20 08:00
    every 30 s
    load essential 6000 Autopilot
    {lines_of_counts(26_870, 2485, 4)}
    every 120 s
    29827 2485 128
    gap 30
    29827 2485 128
    every 10 s
    {lines_of_counts(26_870, 2485, 6)}
    """

  expect_report(log, """
    CHARGE at each sunset and at the end, in Ah. Drift is old minus new.
                       old monitor      new estimator  drift  actual  guessed
    day 1 08:37  17.0 of 20.0  85%  14.0 of 20.0  69%   +3.0       -      3.0

    DRIFT by event
                    for    Ah  cause                  crew's note
    day 1 08:04  30 min  +3.0  new allowed for a gap
                          0.0  2 smaller events
    in all               +3.0

    DRIFT by cause, in Ah
    new allowed for a gap         +3.0

    ADVICE to have 50% left at sunrise
    Both would leave everything on for 0 of 0 nights.
    """)
}

test "a night ends within one slow reading" with scenarios {
  log = """
    battery 20 22:00
    load essential 6000 Autopilot
    load optional 12000 Freezer
    load optional 6000 Fridge
    set both 13.5 of 20
    every 15 min
    sunset 22:10
    28842 2465 128
    31799 2465 128
    """

  expect_report(log, """
    CHARGE at each sunset and at the end, in Ah. Drift is old minus new.
                       old monitor      new estimator  drift  actual
    day 1 22:00  13.5 of 20.0  67%  13.5 of 20.0  67%    0.0       -
    day 1 22:30   6.1 of 20.0  30%   6.0 of 20.0  30%   +0.1       -

    DRIFT by event
            for    Ah  cause            crew's note
                 +0.1  1 smaller event
    in all       +0.1

    DRIFT by cause, in Ah
    old dropped fractions         +0.1
    the crew set a display         0.0

    ADVICE to have 50% left at sunrise
    day 1 22:00 to 22:10
      old  22:00 switch off Freezer
      new  22:00 switch off Freezer
    Both would leave everything on for 0 of 1 night.
    """)
}

test "advice is reviewed every ten seconds within a slow reading" with scenarios {
  log = """
    battery 20 22:00
    load essential 6000 Autopilot
    load optional 12000 Freezer
    load optional 6000 Fridge
    set both 14.5 of 20
    every 4 min
    sunset 22:10
    28842 2465 128
    off Fridge
    25884 2465 128
    29827 2465 128
    """

  expect_report(log, """
    CHARGE at each sunset and at the end, in Ah. Drift is old minus new.
                       old monitor      new estimator  drift  actual
    day 1 22:00  14.5 of 20.0  72%  14.5 of 20.0  72%    0.0       -
    day 1 22:12   8.9 of 20.0  44%   8.9 of 20.0  44%    0.0       -

    DRIFT by event
            for   Ah  cause            crew's note
                 0.0  1 smaller event
    in all       0.0

    DRIFT by cause, in Ah
    the crew set a display        0.0

    ADVICE to have 50% left at sunrise
    day 1 22:00 to 22:10
      old  22:05 keep off Fridge
           22:06 switch off Freezer
      new  22:05 keep off Fridge
           22:06 switch off Freezer
    Both would leave everything on for 0 of 1 night.
    """)
}

test "slow readings confirm a full battery" with scenarios {
  log = """
    battery 20 12:00
    set both 18.5 of 20
    every 2 min
    {lines_of_counts(32_785, 2836, 30)}
    """

  expect_report(log, """
    CHARGE at each sunset and at the end, in Ah. Drift is old minus new.
                       old monitor      new estimator  drift  actual
    day 1 13:00  18.5 of 20.0  92%  20.0 of 20.0 100%   -1.5       -

    DRIFT by event
            for    Ah  cause            crew's note
                 -1.5  1 smaller event
    in all       -1.5

    DRIFT by cause, in Ah
    new confirmed a full battery  -1.5
    the crew set a display         0.0

    ADVICE to have 50% left at sunrise
    Both would leave everything on for 0 of 0 nights.
    """)
}

test "a second gust doesn't hide the squall" with scenarios {
  log = """
    battery 400 10:00
    set both 100 of 400
    note 1 Squall
    32900 2900 128
    every 20 min
    31000 2500 128
    every 10 s
    32900 2900 128
    """

  expect_report(log, """
    CHARGE at each sunset and at the end, in Ah. Drift is old minus new.
                         old monitor       new estimator   drift  actual
    day 1 10:20  400.0 of 400.0 100%  96.4 of 400.0  24%  +303.6       -

    DRIFT by event
                  for      Ah  cause                        crew's note
    day 1 10:00  10 s  +300.0  old reset on a high voltage  Squall
    day 1 10:20  10 s    +3.6  old reset on a high voltage
                          0.0  1 smaller event
    in all             +303.6

    DRIFT by cause, in Ah
    old reset on a high voltage   +303.6
    the crew set a display           0.0

    ADVICE to have 50% left at sunrise
    Both would leave everything on for 0 of 0 nights.
    """)
}

test "two sets that cancel, 20 minutes apart, are both shown" with scenarios {
  log = """
    battery 400 10:00
    set old 250 of 400
    set new 350 of 400
    every 20 min
    32785 2500 128
    set old 350 of 400
    """

  expect_report(log, """
    CHARGE at each sunset and at the end, in Ah. Drift is old minus new.
                         old monitor        new estimator  drift  actual
    day 1 10:20  350.0 of 400.0  87%  350.0 of 400.0  87%    0.0       -

    DRIFT by event
                  for      Ah  cause                   crew's note
    day 1 10:00  10 s  -100.0  the crew set a display
    day 1 10:20  10 s  +100.0  the crew set a display
    in all                0.0

    DRIFT by cause, in Ah
    the crew set a display        0.0

    ADVICE to have 50% left at sunrise
    Both would leave everything on for 0 of 0 nights.
    """)
}

test "a reset that's repeated at each step is one event, until a step has none" with scenarios {
  log = """
    battery 400 10:00
    set both 100 of 400
    note 1 Squall
    {lines_of_counts(26_870, 2900, 6)}
    26870 2500 128
    26870 2900 128
    """

  expect_report(log, """
    CHARGE at each sunset and at the end, in Ah. Drift is old minus new.
                         old monitor       new estimator   drift  actual
    day 1 10:01  400.0 of 400.0 100%  99.2 of 400.0  24%  +300.8       -

    DRIFT by event
                   for      Ah  cause                        crew's note
    day 1 10:00  1 min  +300.6  old reset on a high voltage  Squall
                          +0.2  2 smaller events
    in all              +300.8

    DRIFT by cause, in Ah
    old reset on a high voltage   +300.8
    the crew set a display           0.0

    ADVICE to have 50% left at sunrise
    Both would leave everything on for 0 of 0 nights.
    """)
}
