// These tests run the real main on a simulated machine. The files named main_*.tests use the same
// helpers, and have a subject each.
import server/scenarios { CommandResult, run_command, write_file }
import ./helpers { lines, lines_of_counts, steps_per_hour }

pub fn with_tool(scene: fn()) { scenarios.run(main, autostart: false, scene) }

// These have a row in every report, ahead of any for sets and gaps.
const usual_causes: List<Text> = [
  "old lost a tiny drain",
  "old dropped fractions",
  "old sat at full or empty",
  "new sat at full",
  "old reset on a high voltage",
  "new confirmed a full battery",
  "old changed its capacity",
  "new measured the capacity",
]

// Adds a row of 0.0 to DRIFT by cause for each of the usual causes that it leaves out.
fn with_zero_rows(report: Str) -> Text {
  heading = "DRIFT by cause, in Ah\n"
  (above, some(rest)) = report.cut_text(heading) else panic("a report has its causes")
  (causes, some(advice)) = rest.cut_text("\nADVICE") else panic("a report has advice")
  given = causes.lines()
  width = (given.first() else "new confirmed a full battery  0.0").size

  var rows = ""
  for cause in usual_causes {
    zero_row = cause + "0.0".pad_start(width - cause.size)
    rows.add("{given.first_where(row => row.starts_with(cause)) else zero_row}\n")
  }

  for row in given {
    if not usual_causes.any(cause => row.starts_with(cause)) { rows.add("{row}\n") }
  }

  "{above}{heading}{rows}\nADVICE{advice}"
}

// The log has to get exactly this report, once its rows of 0.0 are filled in.
pub fn expect_report(log: Str, report: Str, reserve: Int = 50) {
  with_tool(() => {
    expect run_command("replay - --reserve {reserve}", input: log)
      == CommandResult { stdout: "{with_zero_rows(report)}\n" }
  })
}

// The log has to get this advice, and its displays and drift have to be just what they are without
// the switches.
pub fn expect_advice(log: Str, advice: Str, reserve: Int = 50) {
  command = "replay - --reserve {reserve}"
  unswitched = log.lines().filter(line => line.cut(' ').0 is not "off" | "on").join("\n")
  with_tool(() => {
    displays_and_drift = run_command(command, input: unswitched).stdout.cut_text("ADVICE").0
    expect run_command(command, input: log) == CommandResult {
      stdout: "{displays_and_drift}ADVICE to have {reserve}% left at sunrise\n{advice}\n",
    }
  })
}

pub const small_boat = """
  battery 100 12:00
  load essential 3000 Autopilot
  load optional 2000 Freezer
  load optional 1000 Fridge

  """

const surge_report: Str = embed "../test/surge.report"

// 30 Ah is used, a surge fools the old monitor, and a ten-hour night takes 6 A.
fn surge_before_night() -> Text {
  small_boat
    + lines(-5000, 12_400, 6 * steps_per_hour - 1)
    + "note 1 Surge\n"
    + lines(-5000, 14_700)
    + "sunset 04:00 69000\n"
    + lines(-6000, 12_200, 10 * steps_per_hour)
}

test "a surge hides a shortage from the old monitor, and the report says so" with scenarios {
  with_tool(() => {
    result = run_command("replay - --reserve 25", input: surge_before_night())
    expect result == CommandResult { stdout: surge_report }
  })
}

test "when nothing is enough, it says to charge and still spares the autopilot" with scenarios {
  with_tool(() => {
    report = run_command("replay - --reserve 100", input: surge_before_night()).stdout
    expect report.count("18:00 switch off Freezer, Fridge\n       18:00 charge the battery") == 2
    expect not report.contains("Autopilot")
  })
}

test "a log is read from a file, with comments, CR LF and no final line ending" with scenarios {
  log = """
    # Second night out

    battery 100 17:00
    load essential 3000 Autopilot
    load optional 2000 Fridge

      # Read by hand, each hour
    every 60 min
    31963 2505 128
    sunset 06:00 88250
    {lines_of_counts(31_963, 2465, 12).trim_end()}
    """

  report = """
    CHARGE at each sunset and at the end, in Ah. Drift is old minus new.
                        old monitor       new estimator  drift  actual
    day 1 18:00  95.3 of 100.0  95%  95.0 of 100.0  94%   +0.3    88.3
    day 2 06:00  39.2 of 100.0  39%  35.0 of 100.0  34%   +4.2       -

    DRIFT by event
                  for    Ah  cause                  crew's note
    day 1 17:00  13 h  +4.2  old dropped fractions
    in all             +4.2

    DRIFT by cause, in Ah
    old dropped fractions         +4.2

    ADVICE to have 40% left at sunrise
    day 1 18:00 to 06:00
      old  18:00 switch off Fridge
      new  18:00 switch off Fridge
    Both would leave everything on for 0 of 1 night.

    """

  with_tool(() => {
    write_file("logs/night.log", log.replace("\n", "\r\n"))
    expect run_command("replay logs/night.log --reserve 40")
      == CommandResult { stdout: with_zero_rows(report) }
  })
}
