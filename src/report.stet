// Puts a replay into words.
import unicode
import ./charge { Charge, Estimate, amp_hour }
import ./passage { Passage }
import ./replay { Displays, Replay }
import ./ship_time { day_and_clock }

// To the nearest tenth.
fn amp_hours(charge: Charge) -> Text {
  tenths = (charge.abs() + amp_hour / 20) / (amp_hour / 10)
  sign = if charge < 0 and tenths > 0 { "-" } else { "" }
  "{sign}{tenths / 10}.{tenths % 10}"
}

fn signed_amp_hours(charge: Charge) -> Text {
  text = amp_hours(charge)
  if charge > 0 and text != "0.0" { "+{text}" } else { text }
}

// The percentage is rounded down, so that 100% means full.
fn display(estimate: Estimate) -> Text {
  percent = estimate.charge.mul_div(100, estimate.capacity, :floor)
    else panic("a capacity is at least a tenth of an amp-hour")
  "{amp_hours(estimate.charge)} of {amp_hours(estimate.capacity)} {"{percent}".pad_start(3)}%"
}

fn display_row(when: Str, displays: Displays, actual: Charge?) -> List<Text> {
  [
    when,
    display(displays.old_monitor),
    display(displays.new_estimator),
    signed_amp_hours(displays.old_monitor.charge - displays.new_estimator.charge),
    actual.map(charge => amp_hours(charge)) else "-",
  ]
}

fn displays_section(passage: Passage, replay: Replay) -> Text {
  var rows: List<List<Text>> = [["", "old monitor", "new estimator", "drift", "actual"]]
  for watch in replay.watches {
    rows.push(display_row(day_and_clock(watch.night.sunset), watch.at_sunset, watch.night.actual))
  }

  rows.push(display_row(day_and_clock(passage.end()), replay.displays, none))
  "CHARGE at each sunset and at the end, in Ah. Drift is old minus new.\n"
    + unicode.format_table(rows, [:left, :right, :right, :right, :right])
}

pub fn write(passage: Passage, replay: Replay) -> Text { displays_section(passage, replay) }

expect [49, 50, -49, -50, -12_340].map(mah => signed_amp_hours(mah * amp_hour / 1000))
  == ["0.0", "+0.1", "0.0", "-0.1", "-12.3"]
