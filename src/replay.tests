import ./charge { amp_hour, milliamp_hour }
import ./drift { Cause }
import ./helpers { lines, lines_of_counts, report_on, steps_per_hour }
import ./log_reader { read_passage }
import ./report
import ./sensors { Reading, VoltageCounts }
import ./shedding { Advice }

fn replayed(log: Str) -> Replay { Replay.of(read_passage("battery 400 18:00\n{log}"), 40) }

test "both monitors get the calibrated current, across batches" {
  // This is 5914 counts below the zero, which is 35,993 mA.
  drain = lines_of_counts(26_871, 2470, 11 * steps_per_hour)
  displays = replayed(drain + lines(0, 12_300, steps_per_hour)).displays
  expect displays.new_estimator.charge == 400 * amp_hour - 11 * 35_993 * milliamp_hour
  expect displays.old_monitor.charge == 400 * amp_hour - 11 * steps_per_hour * 99 * milliamp_hour
}

test "a sunset sees just the readings before it, even at either end of the log" {
  log = "sunset 19:00\n{lines(-36_100, 12_300, steps_per_hour)}sunset 20:00\n"
    + "{lines(-36_100, 12_300, steps_per_hour)}sunset 06:00\n"
  charges = replayed(log).watches.map(watch => watch.at_sunset.old_monitor.charge / amp_hour)
  expect charges == [400, 364, 328]
}

fn drift_in_amp_hours(log: Str) -> List<(Cause, Int)> {
  replayed(log).ledger.events.list.map(event => (event.cause, event.drift / amp_hour))
}

test "each of the old firmware's faults is named" {
  expect drift_in_amp_hours(lines(-220, 12_700, 10 * steps_per_hour)) == [(:tiny_drain, 2)]
  expect drift_in_amp_hours(lines(-700, 12_700, 10 * steps_per_hour)) == [(:fractions, 3)]

  drained = lines(-36_010, 12_300, 5 * steps_per_hour)
  expect drift_in_amp_hours(drained + lines(0, 14_700)) == [(:fractions, 0), (:old_reset, 180)]
  expect drift_in_amp_hours(lines(0, 14_700) + drained + lines(0, 11_600))
    == [(:fractions, 0), (:old_learning, -175)]
}

// A twelve-hour night on a 100 Ah battery, which both monitors have just seen at a high voltage.
fn night_of(readings: Str, reserve: ReservePercent) -> NightWatch {
  log = "battery 100 18:00\nload essential 3000 Pilot\nload optional 3000 Fridge\n"
    + "{lines(0, 14_400)}sunset 06:00\n{readings}"
  Replay.of(read_passage(log), reserve).watches[0]
}

fn Advice.time_to_charge(self) -> Text { @charge_from.map(time => ship_time.clock(time)) else "" }

test "what was saved before the battery filled isn't counted on after it" {
  topping_up = each(lines(1000, 14_400, steps_per_hour), lines(1000, 13_900, steps_per_hour))
  readings =
    lines(-6000, 12_400, 6 * steps_per_hour) + lines(40_000, 13_900, steps_per_hour) + topping_up
  watch = night_of(readings + lines(-17_000, 12_300, 4 * steps_per_hour), 50)
  expect watch.old_advice.time_to_charge() == "05:33"
  expect watch.new_advice.time_to_charge() == "05:27"
}

test "a load that's off while the battery charges saves only the 95% that would be kept" {
  watch =
    night_of(lines(-50_000, 12_400, steps_per_hour) + lines(10_000, 13_500, steps_per_hour), 50)
  expect watch.new_advice.saved == (3000 + 2850) * milliamp_hour
}

test "a drain still uses up what was saved once the old display has stopped at empty" {
  watch =
    night_of(lines(-9000, 12_400, 11 * steps_per_hour) + lines(-33_000, 12_000, steps_per_hour), 20)
  expect watch.old_advice.time_to_charge() == "05:11"
}

test "nothing saved survives a sag that makes the old monitor read a fifth" {
  drain = lines(-7000, 12_400, 11 * steps_per_hour)
  watch = night_of(drain + lines(-50_000, 11_600) + lines(-7000, 12_400, steps_per_hour), 40)
  expect watch.old_advice.time_to_charge() == "05:00"
  expect watch.new_advice.time_to_charge() == ""
}

test "nothing saved survives a sag when the old monitor already reads exactly a fifth" {
  drain = lines(-9100, 12_400, 3200)  // The old monitor counts 25 mAh a step.
  watch = night_of(drain + lines(0, 11_600) + lines(-3000, 12_400, 4 * steps_per_hour), 30)
  expect watch.old_advice.time_to_charge() == "02:53"
}

test "a load saves nothing on the old display if the firmware wasn't counting it anyway" {
  // The old monitor counts 3 mAh a step, both for 1436 mA and for 350 mA less.
  log = "battery 20 18:00\nload essential 600 Pilot\nload optional 350 Fridge\nsunset 06:00\n"
    + lines(-1440, 12_400, 12 * steps_per_hour)
  expect Replay.of(read_passage(log), 50).watches[0].old_advice.time_to_charge() == "23:50"
}

test "a load that was really off saves nothing more by being listed" {
  // The pilot draws twice its average, so the readings look just as if the fridge were on.
  watch = night_of("off Fridge\n" + lines(-6000, 12_400, 12 * steps_per_hour), 50)
  expect watch.old_advice.time_to_charge() == "23:04"
  expect watch.new_advice.time_to_charge() == "22:40"
}

test "a listed load earns credit for just the steps at which it was on" {
  reading = lines(-50_000, 12_400)
  watch = night_of("{reading}off Fridge\n{reading.repeat(4)}on Fridge\n{reading.repeat(2)}", 50)
  expect watch.new_advice.saved == 3 * 3000 * 10 * 1000
}

test "a set takes away just that monitor's credit, and leaves its list" {
  (monitor, old_has_credit, new_has_credit) =
    each(("old", false, true), ("new", true, false), ("both", false, false))
  watch = night_of(lines(-6000, 12_400, steps_per_hour) + "set {monitor} 100 of 100\n", 50)
  expect (watch.old_advice.saved > 0, watch.new_advice.saved > 0)
    == (old_has_credit, new_has_credit)
  expect watch.old_advice.listed.size == 1 and watch.new_advice.listed.size == 1
}

test "only the last of a moment's sets is advised on" {
  shortage = lines(-190_000, 12_400)
  watch = night_of("{shortage}set both 0 of 100\nset both 100 of 100\n", 28)
  expect watch.old_advice.listed.is_empty() and watch.new_advice.listed.is_empty()
}

test "a set between a sunrise and a sunset at the same moment counts for both nights" {
  lines_then = each("set new 0 of 400\nsunset 20:00", "sunset 20:00\nset new 0 of 400")
  watches = replayed("sunset 19:00\n{lines(0, 12_700, steps_per_hour)}{lines_then}").watches
  expect watches.map(watch => watch.new_advice.time_to_charge()) == ["19:00", "19:00"]
  expect watches.map(watch => watch.at_sunset.new_estimator.charge) == [400 * amp_hour, 0]
}

test "in a gap, the old monitor keeps its credit, and the new one earns it while the load is on" {
  evening = lines(-6000, 12_400, steps_per_hour)
  before = night_of(evening, 50)
  after = night_of("{evening}gap 60\noff Fridge\ngap 60\n", 50)
  expect before.old_advice.saved > 0 and after.old_advice.saved == before.old_advice.saved
  expect after.displays.old_monitor == before.displays.old_monitor
  expect after.new_advice.saved == before.new_advice.saved + 3 * amp_hour
  expect after.displays.new_estimator.guessed == 9 * amp_hour
}

test "a surge that a slow logger catches resets only the old monitor" {
  drained = lines(-36_000, 12_300, 5 * steps_per_hour)
  surge = lines(6000, 14_700)
  caught = each(
    "every 30 min\n{surge}",
    "every 60 min\n{surge}",
    "{surge}every 60 min\n{surge}",
    "every 60 min\n{surge}gap 1\n{surge}",
  )

  displays = replayed(drained + caught).displays
  expect displays.old_monitor.charge == 400 * amp_hour
  expect displays.new_estimator.charge < 235 * amp_hour
}

test "two readings of rest, an hour apart, show the capacity unless a sag was wearing off" {
  (first, amp_hours) = each((12_077, 300), (11_900, 400))
  log = "every 60 min\n{lines(0, 14_400, 2)}{lines(-30_000, 11_600, 5)}"
    + "{lines(0, first)}{lines(0, 12_077)}"
  capacity = replayed(log).displays.new_estimator.capacity
  expect (capacity + amp_hour / 2) / amp_hour == amp_hours
}

// Few values, at the edges of the rules, so that random stretches often reach them.
table Current | shunt: u16 {
  flat_out    | 0
  heavy       | 26_871
  tiny        | 32_784
  nothing     | 32_785
  trickle     | 33_000
  charging    | 42_000
}

table Voltage | counts: Int {
  lowest      | 1000
  sagging     | 2300
  half        | 2420
  high        | 2890
}

table Length | steps: Size {
  blip       | 1
  almost     | 179
  long       | 720
}

table Pace        | steps: Size {
  fastest         | 1
  minutely        | 6
  under_a_quarter | 89
  quarter_hourly  | 90
  hourly          | 360
}

// Ten seconds, and the step at which their reading was taken.
data Period { reading: Reading, taken_at: Int }

// What may follow a stretch of readings.
table Upset | line: Str {
  gap       | "gap 3\n"
  set_old   | "set old 399.9 of 400\n"
  set_new   | "set new 100 of 300.5\n"
}

// The new estimator's count, and its guess, as the README words them. It looks back over all the
// steps since the last gap each time.
fn model_used_and_guessed(periods: [Period], upsets: Map<Int, Upset>) -> (Int, Int) {
  var used = 0, guessed = 0, first_since_gap = 0
  for at, Period { reading, taken_at } in periods {
    microcoulombs_per_milliamp = if reading.milliamps > 0 { 9500 } else { 10_000 }
    used = max(used - reading.milliamps * microcoulombs_per_milliamp, 0)
    latest_dull = periods[first_since_gap..at + 1].find_last_where(earlier => {
      earlier.reading.millivolts < 14_100 or not (0 <= earlier.reading.milliamps <= 8000)
    })

    rise = periods[first_since_gap + (latest_dull else -1) + 1..at + 1]
    if rise.size >= 180 and taken_at - rise[0].taken_at >= 90 {
      used = 0
      guessed = 0
    }

    match upsets.get(at + 1) {
      some(:gap) => {
        used += 900 * milliamp_hour  // 18 A for three minutes
        guessed += 900 * milliamp_hour
        first_since_gap = at + 1
      }
      some(:set_new) => {
        used = 200_500 * milliamp_hour
        guessed = 0
      }
      some(:set_old) | none => {}
    }
  }

  (used, guessed)
}

test "any passage matches a plain count, and counting explains under 1 mAh a step" (
  stretches: [(Current, Voltage, Length, Pace, Upset?); 6],
) {
  set_time_limit(120s)
  var log = "battery 400 18:00\nload essential 9000 Pilot\nload optional 9000 Oven\nsunset 06:00\n"
  var periods = List<Period>(), upsets = Map<Int, Upset>()  // by the number of steps before each
  has_upsets = each(false, true)
  is_slow = each(false, true)
  for (current, voltage, length, pace, maybe_upset) in stretches {
    steps = if is_slow { pace.steps } else { 1 }
    count = length.steps.ceil_div(steps)
    if is_slow { log.add("every {10 * steps} s\n") }
    log.add(lines_of_counts(current.shunt, voltage.counts, count))

    raw = RawReading {
      shunt: current.shunt,
      voltage: VoltageCounts(voltage.counts),
      temperature: 128,
    }

    reading = Sensors.calibrate([raw])[0]
    for _ in 0..count {
      periods.grow_by(steps, Period { reading, taken_at: periods.size })
    }

    if has_upsets and maybe_upset is some(upset) {
      log.add(upset.line)
      upsets[periods.size] = upset
    }
  }

  passage = read_passage(log)
  replay = Replay.of(passage, 50)
  estimate = replay.displays.new_estimator
  expect (estimate.capacity - estimate.charge, estimate.guessed)
    == model_used_and_guessed(periods, upsets)

  for event in replay.ledger.events.list {
    if event.cause is :fractions | :tiny_drain {
      expect event.drift.abs() < (event.to - event.from) / 10 * milliamp_hour
    }
  }

  expect not report.write(passage, replay).contains("Pilot")
}

type Aside = off | on | note | upset(Upset)
type UnderHalfAnHour = Int where 1 <= it < 180  // in steps
type Repeats = Int where 1 <= it <= 30

test "under half an hour, a slow log gets the report that copies of its readings would" (
  stretches: [(Current, Voltage, Repeats, Aside?); 6],
  steps: UnderHalfAnHour,
) {
  set_time_limit(120s)
  var copied =
    "battery 400 18:00\nload essential 9000 Pilot\nload optional 9000 Oven\nsunset 19:07\n"
  var slow = "{copied}every {10 * steps} s\n"
  for (current, voltage, count, aside) in stretches {
    reading = lines_of_counts(current.shunt, voltage.counts)
    line = match aside {
      some(:off) => "off Oven\n"
      some(:on) => "on Oven\n"
      some(:note) => "note 45 Squall\n"
      some(:upset(upset)) => upset.line
      none => ""
    }

    copied.add(reading.repeat(count * steps) + line)
    slow.add(reading.repeat(count) + line)
  }

  expect report_on(slow, 90) == report_on(copied, 90)
}
