// These tests replay a night, and then sail it again with a crew that does as it's told.
import ./charge { amp_hour }
import ./helpers { calibrated_readings, lines, steps_per_minute }
import ./log_reader { read_passage }
import ./old_monitor { OldMonitor }
import ./passage { Passage }
import ./replay { Replay }
import ./sensors { Milliamps, Reading }

table Weather | milliamps: Int | millivolts: Int {
  as_planned  | -21_600        | 12_400
  rough       | -45_000        | 12_200
  kettle      | -150_000       | 11_600
  gust        | -15_000        | 14_700
  charging    | 80_000         | 13_900
  topped_up   | 1000           | 14_400
  unrecorded  | 0              | 0
}

table Length | minutes: Size {
  brief      | 1
  short      | 20
  long       | 60
}

type Gear = freezer | pilot | fridge
data Flip { gear: Gear, is_off: Bool }

type Percent = Int where 0 <= it <= 100
type Capacity = Int where 10 <= it <= 100  // in Ah

table Target | word: Str | is_old: Bool | is_new: Bool {
  just_old   | "old"     | true         | false
  just_new   | "new"     | false        | true
  both       | "both"    | true         | true
}

data SetLine { target: Target, percent: Percent, capacity: Capacity }

fn SetLine.tenths(self) -> Int { @capacity * @percent / 10 }

fn SetLine.text(self) -> Text {
  "set {@target.word} {@tenths() / 10}.{@tenths() % 10} of {@capacity}\n"
}

type Pace = every_step | every_minute | just_once

// The crew may switch up to two loads as a stretch begins, and may set a display as it ends.
data Stretch { weather: Weather, length: Length, pace: Pace, flips: [Flip?; 2], set: SetLine? }

fn steps_per_reading(length: Length, pace: Pace) -> Size {
  match pace {
    :every_step => 1
    :every_minute => steps_per_minute
    :just_once => length.minutes * steps_per_minute
  }
}

type Stretches = [Stretch; 6]

// Most generated nights have a set, which starts the credit again. So each is tried without, too.
fn with_and_without_sets(take stretches: Stretches) -> Stretches {
  if each(false, true) {
    for edit stretch in stretches { stretch.set = none }
  }

  stretches
}

type SmallDraw = Int where 1 <= it <= 20_000
data Boat { freezer: SmallDraw = 7200, pilot: SmallDraw = 7200, fridge: SmallDraw = 7200 }

// The whole log is one night.
fn passage_of(stretches: Stretches, boat: Boat = Boat {}) -> Passage {
  seconds = stretches.sum(stretch => stretch.length.minutes) * 60
  var log = """
    battery 100 00:00
    load optional {boat.freezer} freezer
    load essential {boat.pilot} pilot
    load optional {boat.fridge} fridge
    sunset {ship_time.clock(seconds)}

    """

  for Stretch { weather, length, pace, flips, set } in stretches {
    steps = steps_per_reading(length, pace)
    for flip in flips.filter_map(flip => flip) {
      log.add("{if flip.is_off { "off" } else { "on" }} {flip.gear.name}\n")
    }

    if weather is :unrecorded {
      log.add("gap {length.minutes}\n")
    } else {
      log.add("every {10 * steps} s\n")
      log.add(
        lines(weather.milliamps, weather.millivolts, length.minutes * steps_per_minute / steps)
      )
    }

    if set is some(line) { log.add(line.text()) }
  }

  read_passage(log)
}

// Ten seconds of the night. It has no reading in a gap, and a set comes at its end.
data Period { are_off: [Bool; 3], reading: Reading?, is_just_taken: Bool, set: SetLine? = none }

fn periods_of(stretches: Stretches, passage: Passage) -> List<Period> {
  var are_off = [false; 3]
  var periods = List<Period>()
  var unread = calibrated_readings(passage).reversed()
  for Stretch { weather, length, pace, flips, set } in stretches {
    steps = steps_per_reading(length, pace)
    for flip in flips.filter_map(flip => flip) { are_off[Int(flip.gear)] = flip.is_off }
    for _ in 0..length.minutes * steps_per_minute / steps {
      reading = if weather is :unrecorded { none } else { unread.pop() }
      for step in 0..steps {
        periods.push(Period { are_off, reading, is_just_taken: step == 0 })
      }
    }

    periods[periods.size - 1].set = set
  }

  periods
}

data Listing { name: Text, at: Int, was_off: Bool }

// Keeps its own count with its loads really off, and so needs no credit. Returns the loads that it
// gave up, and when it first had to charge.
fn careful_crew(periods: [Period], reserve: Int) -> (List<Listing>, Int?) {
  var charge = 100 * amp_hour, capacity = charge, full_steps = 0, seen_full_for = 0
  var listed = List<Gear>(), switched = List<Listing>(), charge_from: Int? = none
  for at in 0..=periods.size {
    spare = charge - capacity * reserve / 100

    // One load, for the rest of the night.
    per_load = 7200 * (periods.size - at) * 10_000
    while per_load > 0 and switched.size < 2 and spare < (3 - switched.size) * per_load {
      left = [Gear.freezer, :fridge].filter(gear => not listed.has(gear))
      next = left.first_where(gear => periods[at].are_off[Int(gear)]) else left[0]
      listed.push(next)
      switched.push(Listing {
        name: next.name,
        at: at * 10,
        was_off: periods[at].are_off[Int(next)],
      })
    }

    if spare < (3 - switched.size) * per_load and charge_from is none { charge_from = at * 10 }

    period = periods.get(at) else break
    if period.reading is some(reading) {
      milliamps = reading.milliamps + 7200 * listed.count(gear => not period.are_off[Int(gear)])
      charge += milliamps * if milliamps > 0 { 9500 } else { 10_000 }
      looks_full = reading.millivolts >= 14_100 and 0 <= reading.milliamps <= 2000
      if period.is_just_taken { seen_full_for = full_steps }
      full_steps = if looks_full { full_steps + 1 } else { 0 }
      is_full = full_steps >= 30 * steps_per_minute and seen_full_for >= 15 * steps_per_minute
      if is_full or charge > capacity { charge = capacity }
    } else {
      running = Gear.all.count(gear => not period.are_off[Int(gear)] and not listed.has(gear))
      charge -= 7200 * running * 10_000
      full_steps = 0
    }

    if period.set is some(line) and line.target.is_new {
      charge = line.tenths() * amp_hour / 10
      capacity = line.capacity * amp_hour
    }
  }

  (switched, charge_from)
}

test "the new estimator advises just what a careful crew would do" (
  generated: Stretches,
  reserve: ReservePercent,
) {
  stretches = with_and_without_sets(generated)
  passage = passage_of(stretches)
  advice = Replay.of(passage, reserve).watches[0].new_advice
  (switched, charge_from) = careful_crew(periods_of(stretches, passage), reserve)
  expect switched == advice.listed.map(item => Listing {
    name: item.load.name,
    at: item.at,
    was_off: item.was_off,
  })

  expect advice.charge_from.map(time => Int(time)) == charge_from
}

// What the real firmware shows at sunrise, if the crew keeps each listed load off from its time,
// and otherwise does as the log says.
fn old_display_if_followed(passage: Passage, stretches: Stretches, advice: Advice) -> Estimate {
  var monitor = OldMonitor.start(passage.rated), display = Estimate.at_start(passage.rated)
  var unfed = List<Reading>()
  for at, period in periods_of(stretches, passage) {
    if period.reading is some(reading) {
      saving = advice.listed.filter(item => {
        gear = Gear.from_name(item.load.name) else panic("the boat has no other loads")
        item.at <= at * 10 and not period.are_off[Int(gear)]
      })

      milliamps = Milliamps(reading.milliamps + saving.sum(item => item.load.milliamps))
      unfed.push(Reading { ..reading, milliamps })
    }

    if period.set is some(line) and line.target.is_old {
      _ = monitor.feed(replace(edit unfed, []))
      monitor.set(i32(line.tenths() * 100), i32(line.capacity * 1000))
      display = Estimate {
        charge: line.tenths() * amp_hour / 10,
        capacity: line.capacity * amp_hour,
      }
    }
  }

  monitor.feed(unfed).last().map(tick => tick.step().estimate) else display
}

// A sag sets the old display to a fifth. With a reserve that's no higher, README.md warns that its
// advice can fall short.
type OverAFifth = Int where 20 < it <= 100

test "the old monitor shows the reserve to a crew that follows it, unless it said to charge" (
  generated: Stretches,
  boat: Boat,
  reserve: OverAFifth,
) {
  stretches = with_and_without_sets(generated)
  passage = passage_of(stretches, boat)
  advice = Replay.of(passage, reserve).watches[0].old_advice
  display = old_display_if_followed(passage, stretches, advice)
  expect advice.charge_from is not none or 100 * display.charge >= reserve * display.capacity
}

test "without a sag, the old display and its credit are just what a following crew sees" (
  generated: Stretches,
  boat: Boat,
  reserve: ReservePercent,
) {
  stretches = with_and_without_sets(generated)
  var passage = passage_of(stretches, boat)
  for edit entry in passage.entries {
    if edit entry is :readings(run, _) {
      for edit reading in run { reading.voltage = max(reading.voltage, 2400) }  // 12 V
    }
  }

  watch = Replay.of(passage, reserve).watches[0]
  expect watch.displays.old_monitor.charge + watch.old_advice.saved
    == old_display_if_followed(passage, stretches, watch.old_advice).charge
}
