// A passage: the boat, and all that its log says happened. log_reader.stet reads one.
import ./charge { Charge, DisplaySetting, RatedAmpHours }
import ./sensors { RawReading, seconds_per_step }
import ./ship_time { Time, TimeOfDay }
import ./switchboard { Switchboard }

pub type Draw = Int where 1 <= it <= 200_000  // in milliamps, up to what the shunt can measure

// A piece of equipment, and its average draw at night.
pub data Load { name: Text, milliamps: Draw, is_essential: Bool }

// What the crew wrote about a stretch of time.
pub data Note { from: Time, to: Time, text: Text }

// Only a made-up passage can know the actual charge at sunset.
pub data Night { sunset: Time, sunrise: Time, actual: Charge? }

pub type GapMinutes = Int where 1 <= it <= 1440

pub fn steps_in_gap(minutes: GapMinutes) -> Size { minutes * ship_time.minute / seconds_per_step }

// How many steps a reading stands for, from ten seconds to an hour.
pub type Interval = Int where 1 <= it <= ship_time.hour / seconds_per_step

// What the monitors are given: an unbroken run of readings at one interval, a `gap` line or a `set`
// line.
pub type Entry = readings(List<RawReading>, Interval) | gap(GapMinutes) | set(DisplaySetting)

pub data Passage {
  rated: RatedAmpHours,
  start: TimeOfDay,
  loads: List<Load> = [],  // The optional ones are given up in this order.
  entries: List<Entry> = [],
  steps: Size = 0,  // how long the entries last, in steps of ten seconds
  notes: List<Note> = [],
  nights: List<Night> = [],
  switchboard: Switchboard = Switchboard(),
}

pub fn Passage.end(self) -> Time { @start + @steps * seconds_per_step }

pub fn Passage.has_gap(self) -> Bool { @entries.any(entry => entry is :gap(_)) }

pub fn Passage.has_set(self) -> Bool { @entries.any(entry => entry is :set(_)) }

spec fn Passage.is_midnight_without_a_night(self, time: Int) -> Bool {
  time % 86_400 == 0
    and @start < time < @start + 10 * @steps
    and every night in @nights { time < night.sunset or night.sunrise < time }
}

pub fn Passage.midnights_without_a_night(self) -> List<Time> {
  // Every midnight within the log is in a logged night or in this list, and never in both.
  claim every time: Time { result.has(time) == @is_midnight_without_a_night(time) }

  var midnights = List<Time>()
  for midnight in ship_time.day..@end() by ship_time.day {
    invariant every time: Time {
      midnights.has(time) == (time < midnight and @is_midnight_without_a_night(time))
    }

    if not @nights.any(night => night.sunset <= midnight <= night.sunrise) {
      midnights.push(midnight)
    }
  }

  midnights
}

pub spec fn steps_of(entries: [Entry]) -> Int {
  entries.sum(entry => match entry {
    :readings(raw, interval) => raw.size * interval
    :gap(minutes) => 6 * minutes
    :set(_) => 0
  })
}

// Whether the nights begin and end between steps, and don't overlap.
pub spec fn are_in_order(nights: [Night], start: Int) -> Bool {
  every i, night in nights {
    start <= night.sunset < night.sunrise
      and (night.sunset - start) % 10 == 0
      and (night.sunrise - start) % 10 == 0
      and every earlier in 0..i { nights[earlier].sunrise <= night.sunset }
  }
}

// The same, with every sunset within the log. A start on a whole minute keeps any sunrise between
// steps.
pub spec fn Passage.has_orderly_nights(self) -> Bool {
  @start % 60 == 0
    and are_in_order(@nights, @start)
    and every night in @nights { night.sunset <= @start + 10 * @steps }
}

pub spec fn Passage.has_right_step_count(self) -> Bool { @steps == steps_of(@entries) }

pub spec fn Passage.has_believable_voltages(self) -> Bool {
  every entry in @entries {
    if entry is :readings(run, _) {
      every reading in run { 1000 <= reading.voltage <= 4000 }
    }
  }
}
