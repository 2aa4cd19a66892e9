// These tests replay a night, and then sail it again with a crew that does as it's told.
import ./charge { amp_hour }
import ./helpers { calibrated_readings, lines, minute }
import ./old_monitor { OldMonitor }
import ./passage { Passage }
import ./replay { Replay }
import ./sensors { Milliamps }

table Weather | milliamps: Int | millivolts: Int {
  as_planned  | -21_600        | 12_400
  rough       | -45_000        | 12_200
  kettle      | -150_000       | 11_600
  gust        | -15_000        | 14_700
  charging    | 80_000         | 13_900
  topped_up   | 1000           | 14_400
}

table Length | minutes: Size {
  brief      | 1
  short      | 20
  long       | 60
}

type Gear = freezer | pilot | fridge
data Flip { gear: Gear, is_off: Bool }

// The crew may switch up to two loads as a stretch begins.
type Stretches = [(Weather, Length, [Flip?; 2]); 6]

type SmallDraw = Int where 1 <= it <= 20_000
data Boat { freezer: SmallDraw = 7200, pilot: SmallDraw = 7200, fridge: SmallDraw = 7200 }

// The whole log is one night.
fn passage_of(stretches: Stretches, boat: Boat = Boat {}) -> Passage {
  seconds = stretches.sum(((_, length, _)) => length.minutes) * 60
  var log = """
    battery 100 00:00
    load optional {boat.freezer} freezer
    load essential {boat.pilot} pilot
    load optional {boat.fridge} fridge
    sunset {ship_time.clock(seconds)}

    """

  for (weather, length, flips) in stretches {
    for flip in flips.filter_map(flip => flip) {
      log.add("{if flip.is_off { "off" } else { "on" }} {flip.gear.name}\n")
    }

    log.add(lines(weather.milliamps, weather.millivolts, length.minutes * minute))
  }

  Passage.read(log)
}

// Which loads were really off at each reading.
fn really_off(stretches: Stretches) -> List<[Bool; 3]> {
  var are_off = [false; 3], history = List<[Bool; 3]>()
  for (_, length, flips) in stretches {
    for flip in flips.filter_map(flip => flip) { are_off[Int(flip.gear)] = flip.is_off }
    history.grow_by(length.minutes * minute, are_off)
  }

  history
}

data Listing { name: Text, at: Int, was_off: Bool }

// Keeps its own count with its loads really off, and so needs no credit. Returns the loads that it
// gave up, and when it first had to charge.
fn careful_crew(readings: [Reading], are_off: [[Bool; 3]], reserve: Int) -> (List<Listing>, Int?) {
  var spare = (100 - reserve) * amp_hour, full_readings = 0
  var listed = List<Gear>(), switched = List<Listing>(), charge_from: Int? = none
  for at in 0..=readings.size {
    // One load, for the rest of the night.
    per_load = 7200 * (readings.size - at) * 10_000
    while per_load > 0 and switched.size < 2 and spare < (3 - switched.size) * per_load {
      left = [Gear.freezer, :fridge].filter(gear => not listed.has(gear))
      next = left.first_where(gear => are_off[at][Int(gear)]) else left[0]
      listed.push(next)
      switched.push(Listing { name: next.name, at: at * 10, was_off: are_off[at][Int(next)] })
    }

    if spare < (3 - switched.size) * per_load and charge_from is none { charge_from = at * 10 }

    reading = readings.get(at) else break
    milliamps = reading.milliamps + 7200 * listed.count(gear => not are_off[at][Int(gear)])
    spare += milliamps * if milliamps > 0 { 9500 } else { 10_000 }
    looks_full = reading.millivolts >= 14_100 and 0 <= reading.milliamps <= 2000
    full_readings = if looks_full { full_readings + 1 } else { 0 }
    if full_readings >= 30 * minute or spare > (100 - reserve) * amp_hour {
      spare = (100 - reserve) * amp_hour
    }
  }

  (switched, charge_from)
}

test "the new estimator advises just what a careful crew would do" (
  stretches: Stretches,
  reserve: ReservePercent,
) {
  passage = passage_of(stretches)
  advice = Replay.of(passage, reserve).watches[0].new_advice
  readings = calibrated_readings(passage)
  (switched, charge_from) = careful_crew(readings, really_off(stretches), reserve)
  expect switched
    == advice.off.map(item => Listing { name: item.load.name, at: item.at, was_off: item.was_off })
  expect advice.charge_from.map(time => Int(time)) == charge_from
}

// What the real firmware shows at sunrise, if the crew keeps each listed load off from its time,
// and otherwise does as the log says.
fn old_display_if_followed(passage: Passage, stretches: Stretches, advice: Advice) -> Estimate {
  var readings = calibrated_readings(passage), monitor = OldMonitor.start(passage.rated)
  are_off = really_off(stretches)
  for item in advice.off {
    gear = Gear.from_name(item.load.name) else panic("the boat has no other loads")
    for at in item.at / seconds_per_reading..readings.size {
      if are_off[at][Int(gear)] { continue }
      readings[at].milliamps = Milliamps(readings[at].milliamps + item.load.milliamps)
    }
  }

  (monitor.feed(readings).last() else panic("a night has readings")).step().estimate
}

// A sag sets the old display to a fifth. With a reserve that's no higher, README.md warns that its
// advice can fall short.
type OverAFifth = Int where 20 < it <= 100

test "the old monitor shows the reserve to a crew that follows it, unless it said to charge" (
  stretches: Stretches,
  boat: Boat,
  reserve: OverAFifth,
) {
  passage = passage_of(stretches, boat)
  advice = Replay.of(passage, reserve).watches[0].old_advice
  display = old_display_if_followed(passage, stretches, advice)
  expect advice.charge_from is not none or 100 * display.charge >= reserve * display.capacity
}

test "without a sag, the old display and its credit are just what a following crew sees" (
  stretches: Stretches,
  boat: Boat,
  reserve: ReservePercent,
) {
  var passage = passage_of(stretches, boat)
  for edit entry in passage.entries {
    if edit entry is :readings(run) {
      for edit reading in run { reading.voltage = max(reading.voltage, 2400) }  // 12 V
    }
  }

  watch = Replay.of(passage, reserve).watches[0]
  expect watch.displays.old_monitor.charge + watch.old_advice.saved
    == old_display_if_followed(passage, stretches, watch.old_advice).charge
}
