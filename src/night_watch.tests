// These tests replay a night, and then sail it again with a crew that does as it's told.
import ./charge { amp_hour }
import ./helpers { lines, minute }
import ./old_monitor { OldMonitor }
import ./passage { Passage }
import ./replay { Replay }
import ./sensors { Milliamps, Sensors }

table Weather | milliamps: Int | millivolts: Int {
  as_planned  | -21_600        | 12_400
  rough       | -45_000        | 12_200
  kettle      | -150_000       | 11_600
  gust        | -15_000        | 14_700
  charging    | 80_000         | 13_900
  topped_up   | 1000           | 14_400
}

table Length | minutes: Size {
  brief      | 1
  short      | 20
  long       | 60
}

type Stretches = [(Weather, Length); 6]

type SmallDraw = Int where 1 <= it <= 20_000
data Boat { freezer: SmallDraw = 7200, pilot: SmallDraw = 7200, fridge: SmallDraw = 7200 }

// The whole log is one night.
fn passage_of(stretches: Stretches, boat: Boat = Boat {}) -> Passage {
  seconds = stretches.sum(((_, length)) => length.minutes) * 60
  var log = """
    battery 100 00:00
    load optional {boat.freezer} Freezer
    load essential {boat.pilot} Pilot
    load optional {boat.fridge} Fridge
    sunset {ship_time.clock(seconds)}

    """

  for (weather, length) in stretches {
    log.add(lines(weather.milliamps, weather.millivolts, length.minutes * minute))
  }

  Passage.read(log)
}

// Keeps its own count with its loads really off, and so needs no credit. Returns when it switched
// each load off, and when it first had to charge.
fn careful_crew(readings: [Reading], reserve: Int) -> (List<Int>, Int?) {
  var spare = (100 - reserve) * amp_hour, full_readings = 0
  var switched = List<Int>(), charge_from: Int? = none
  for at in 0..=readings.size {
    // One load, for the rest of the night.
    per_load = 7200 * (readings.size - at) * 10_000
    while per_load > 0 and switched.size < 2 and spare < (3 - switched.size) * per_load {
      switched.push(at * 10)
    }

    if spare < (3 - switched.size) * per_load and charge_from is none { charge_from = at * 10 }

    reading = readings.get(at) else break
    milliamps = reading.milliamps + 7200 * switched.size
    spare += milliamps * if milliamps > 0 { 9500 } else { 10_000 }
    looks_full = reading.millivolts >= 14_100 and 0 <= reading.milliamps <= 2000
    full_readings = if looks_full { full_readings + 1 } else { 0 }
    if full_readings >= 30 * minute or spare > (100 - reserve) * amp_hour {
      spare = (100 - reserve) * amp_hour
    }
  }

  (switched, charge_from)
}

test "the new estimator advises just what a careful crew would do" (
  stretches: Stretches,
  reserve: ReservePercent,
) {
  passage = passage_of(stretches)
  advice = Replay.of(passage, reserve).watches[0].new_advice
  (switched, charge_from) = careful_crew(Sensors.calibrate(passage.readings), reserve)
  expect advice.off.map(item => Int(item.at)) == switched
  expect advice.charge_from.map(time => Int(time)) == charge_from
}

// What the real firmware shows at sunrise, if the crew follows this advice.
fn old_display_if_followed(passage: Passage, advice: Advice) -> Estimate {
  var readings = Sensors.calibrate(passage.readings), monitor = OldMonitor.start(passage.rated)
  for item in advice.off {
    for edit reading in readings[item.at / seconds_per_reading..] {
      reading.milliamps = Milliamps(reading.milliamps + item.load.milliamps)
    }
  }

  (monitor.feed(readings).last() else panic("a night has readings")).step().estimate
}

// A sag sets the old display to a fifth. NOTES.md asks what to do about a reserve that's no higher.
type OverAFifth = Int where 20 < it <= 100

test "the old monitor shows the reserve to a crew that follows it, unless it said to charge" (
  stretches: Stretches,
  boat: Boat,
  reserve: OverAFifth,
) {
  passage = passage_of(stretches, boat)
  advice = Replay.of(passage, reserve).watches[0].old_advice
  display = old_display_if_followed(passage, advice)
  expect advice.charge_from is not none or 100 * display.charge >= reserve * display.capacity
}

test "without a sag, the old display and its credit are just what a following crew sees" (
  stretches: Stretches,
  boat: Boat,
  reserve: ReservePercent,
) {
  var passage = passage_of(stretches, boat)
  for edit reading in passage.readings { reading.voltage = max(reading.voltage, 2400) }  // 12 V

  watch = Replay.of(passage, reserve).watches[0]
  expect watch.displays.old_monitor.charge + watch.old_advice.saved
    == old_display_if_followed(passage, watch.old_advice).charge
}
