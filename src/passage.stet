// A passage, and the reader of its log. README.md describes the format.
import unicode
import ./charge {
  Charge, DisplaySetting, RatedAmpHours, amp_hour, is_possible_capacity, milliamp_hour,
}
import ./sensors { RawReading, max_voltage_counts, seconds_per_step }
import ./ship_time { Time, TimeOfDay }
import ./switchboard { Switchboard }

pub type Draw = Int where 1 <= it <= 200_000  // in milliamps, up to what the shunt can measure

// A piece of equipment, and its average draw at night.
pub data Load { name: Text, milliamps: Draw, is_essential: Bool }

// What the crew wrote about a stretch of time.
pub data Note { from: Time, to: Time, text: Text }

// Only a made-up passage can know the actual charge at sunset.
pub data Night { sunset: Time, sunrise: Time, actual: Charge? }

pub type GapMinutes = Int where 1 <= it <= 1440

pub fn steps_in_gap(minutes: GapMinutes) -> Size { minutes * ship_time.minute / seconds_per_step }

// How many steps a reading stands for, from ten seconds to an hour.
pub type Interval = Int where 1 <= it <= ship_time.hour / seconds_per_step

// What the monitors are given: an unbroken run of readings at one interval, a `gap` line or a `set`
// line.
pub type Entry = readings(List<RawReading>, Interval) | gap(GapMinutes) | set(DisplaySetting)

pub data Passage {
  rated: RatedAmpHours,
  start: TimeOfDay,
  loads: List<Load> = [],  // The optional ones are given up in this order.
  entries: List<Entry> = [],
  steps: Size = 0,         // how long the entries last, in steps of ten seconds
  interval: Interval = 1,  // as the latest `every` line gave it
  notes: List<Note> = [],
  nights: List<Night> = [],
  switchboard: Switchboard = Switchboard(),
}

pub fn Passage.end(self) -> Time { @start + @steps * seconds_per_step }

pub fn Passage.has_gap(self) -> Bool { @entries.any(entry => entry is :gap(_)) }

pub fn Passage.has_set(self) -> Bool { @entries.any(entry => entry is :set(_)) }

spec fn Passage.is_midnight_without_a_night(self, time: Int) -> Bool {
  time % 86_400 == 0
    and @start < time < @start + 10 * @steps
    and every night in @nights { time < night.sunset or night.sunrise < time }
}

pub fn Passage.midnights_without_a_night(self) -> List<Time> {
  // Every midnight within the log is in a logged night or in this list, and never in both.
  claim every time: Time { result.has(time) == @is_midnight_without_a_night(time) }

  var midnights = List<Time>()
  for midnight in ship_time.day..@end() by ship_time.day {
    invariant every time: Time {
      midnights.has(time) == (time < midnight and @is_midnight_without_a_night(time))
    }

    if not @nights.any(night => night.sunset <= midnight <= night.sunrise) {
      midnights.push(midnight)
    }
  }

  midnights
}

pub spec fn steps_of(entries: [Entry]) -> Int {
  entries.sum(entry => match entry {
    :readings(raw, interval) => raw.size * interval
    :gap(minutes) => 6 * minutes
    :set(_) => 0
  })
}

// Whether the nights begin and end between steps, and don't overlap.
pub spec fn are_in_order(nights: [Night], start: Int) -> Bool {
  every i, night in nights {
    start <= night.sunset < night.sunrise
      and (night.sunset - start) % 10 == 0
      and (night.sunrise - start) % 10 == 0
      and every earlier in 0..i { nights[earlier].sunrise <= night.sunset }
  }
}

pub spec fn Passage.has_orderly_nights(self) -> Bool {
  @start % 60 == 0
    and are_in_order(@nights, @start)
    and every night in @nights { night.sunset <= @start + 10 * @steps }
    and @steps == steps_of(@entries)
}

pub spec fn Passage.has_believable_voltages(self) -> Bool {
  every entry in @entries {
    if entry is :readings(run, _) {
      every reading in run { 1000 <= reading.voltage <= 4000 }
    }
  }
}

pub table Problem | message: Str {
  bad_battery     | "expected `battery AH HH:MM` first, with 1 to 65535 Ah"
  bad_load        | "expected `load essential|optional MA NAME`, with 1 to 200000 mA"
  comma_in_name   | "a load's name can't have a comma, as it would read as two"
  late_load       | "loads have to come before the first reading or gap"
  repeated_load   | "another load has this name"
  bad_switch      | "expected `off NAME` or `on NAME`"
  unknown_load    | "no earlier `load` line has this name"
  bad_note        | "expected `note MINUTES TEXT`"
  bad_sunset      | "expected `sunset HH:MM [MAH]`, with the time of the next sunrise"
  early_sunset    | "the sun hasn't risen since the last sunset"
  bad_set         | "expected `set old|new|both AH of AH`, in digits with one decimal place or none"
  bad_capacity    | "the capacity has to be from a tenth of the rating to all of it"
  bad_charge      | "the charge can't be more than the capacity"
  bad_gap         | "expected `gap MINUTES`, with a whole number from 1 to 1440"
  bad_every       | "expected `every NUMBER s|min`, with a whole number in digits"
  bad_interval    | "the interval has to be a multiple of ten seconds, from ten seconds to an hour"
  bad_reading     | "expected load, off, on, note, sunset, set, gap, every, or three counts up to 65535, 4095 and 255"
  faulty_sensor   | "a voltage count outside 1000 to 4000 means a faulty sensor, so write a `gap` line for that time"
  unprintable     | "the line has a control character"
}

pub data BadLog { line_number: Int, problem: Problem }

fn first_word(text: Str) -> (Str, Str) {
  (word, rest) = text.cut(' ')
  (word, (rest else "").trim_start())
}

fn read_battery(line: Str) -> Passage? {
  ["battery", amp_hours, start] = line.words().list() else return none
  Passage {
    rated: try RatedAmpHours.of(try amp_hours.to_int()),
    start: try ship_time.read_clock(start),
  }
}

fn read_load(text: Str) -> Load? {
  // A load is only ever optional if its line says so.
  claim if result is some(load) { load.is_essential == not text.starts_with("optional") }

  (kind, rest) = first_word(text)
  (milliamps, name) = first_word(rest)
  if kind is not "essential" | "optional" or name.is_empty() { return none }
  Load { name, milliamps: try Draw.of(try milliamps.to_int()), is_essential: kind == "essential" }
}

// Names have the same key if they differ only in case, spacing or characters that don't show.
fn name_key(name: Str) -> Text {
  visible = unicode.split_where(name, c => unicode.is_default_ignorable(c)).join("")
  unicode.name_key(unicode.words(visible).join(" "))
}

fn read_note(text: Str, now: Time) -> Note? {
  (digits, words) = first_word(text)
  minutes = try u32.of(try digits.to_int())
  if words.is_empty() { return none }
  Note { from: now, to: now + Int(minutes) * ship_time.minute, text: words }
}

fn read_sunset(text: Str, now: Time) -> Night? {
  (clock, digits) = first_word(text)
  var actual: Charge? = none
  if not digits.is_empty() {
    actual = Int(try u32.of(try digits.to_int())) * milliamp_hour
  }

  Night { sunset: now, sunrise: ship_time.next_at(try ship_time.read_clock(clock), now), actual }
}

// Reads a figure such as "187" or "187.7".
fn read_amp_hours(text: Str) -> Charge? {
  (whole, decimals) = text.cut('.')
  tenths = decimals else "0"
  if tenths.size != 1 { return none }
  whole_part = try (try whole.parse_digits(10)).checked_mul(amp_hour)
  whole_part.checked_add((try tenths.parse_digits(10)) * (amp_hour / 10))
}

fn read_set(text: Str, rated: RatedAmpHours) -> DisplaySetting {
  [monitor, charge_text, "of", capacity_text] = text.words().list() else fail Problem.bad_set
  if monitor is not "old" | "new" | "both" { fail Problem.bad_set }
  charge = read_amp_hours(charge_text) else fail Problem.bad_set
  capacity = read_amp_hours(capacity_text) else fail Problem.bad_set
  if not is_possible_capacity(capacity, rated) { fail Problem.bad_capacity }
  if charge > capacity { fail Problem.bad_charge }
  DisplaySetting { is_for_old: monitor != "new", is_for_new: monitor != "old", charge, capacity }
}

fn read_gap(text: Str) -> GapMinutes? { GapMinutes.of(try text.parse_digits(10)) }

fn read_every(text: Str) -> Interval {
  [digits, unit] = text.words().list() else fail Problem.bad_every
  number = digits.parse_digits(10) else fail Problem.bad_every
  seconds = match unit {
    "s" => number
    "min" => number.checked_mul(ship_time.minute) else fail Problem.bad_interval
    else => fail Problem.bad_every
  }

  if seconds % seconds_per_step != 0 { fail Problem.bad_interval }
  Interval.of(seconds / seconds_per_step) else fail Problem.bad_interval
}

fn read_counts(line: Str) -> RawReading {
  [some(shunt_counts), some(voltage), some(temperature_counts)] =
    line.words().map(word => word.to_int()) else fail Problem.bad_reading
  shunt = u16.of(shunt_counts) else fail Problem.bad_reading
  temperature = u8.of(temperature_counts) else fail Problem.bad_reading
  if voltage > max_voltage_counts { fail Problem.bad_reading }
  if not (1000 <= voltage <= 4000) { fail Problem.faulty_sensor }  // about 5 V to 20 V
  RawReading { shunt, voltage, temperature }
}

// The switchboard and the advice know a load by its name, and lists are printed with commas.
spec fn have_clear_names(loads: [Load]) -> Bool {
  every i, load in loads {
    not load.name.contains(",") and every earlier in 0..i { loads[earlier].name != load.name }
  }
}

spec fn load_on(line: Str) -> Load? { read_load(first_word(line).1) }

fn Passage.add_reading(edit self, reading: RawReading) {
  @steps += @interval
  if edit @entries.last() is some(:readings(run, interval)) and interval == @interval {
    run.push(reading)
  } else {
    @entries.push(:readings([reading], @interval))
  }
}

// `load_names` has each load's name so far, by its key.
fn Passage.add_line(edit self, line: Str, edit load_names: Map<Text, Text>) {
  proved require every load in @loads { load_names.has(name_key(load.name)) }
  claim every load in @loads { load_names.has(name_key(load.name)) }
  claim if have_clear_names(old @loads) { have_clear_names(@loads) }
  claim every load in @loads { (old @loads).has(load) or load_on(line) == load }
  claim if (old self).has_orderly_nights() { @has_orderly_nights() }
  claim if (old self).has_believable_voltages() { @has_believable_voltages() }

  if line.chars.any(c => c.is_unsafe_to_print()) { fail Problem.unprintable }

  (keyword, rest) = first_word(line)
  match keyword {
    "load" => {
      load = read_load(rest) else fail Problem.bad_load
      if @steps > 0 { fail Problem.late_load }
      if load.name.contains(",") { fail Problem.comma_in_name }

      // An essential load's name could otherwise appear on a list to switch off.
      key = name_key(load.name)
      if load_names.has(key) { fail Problem.repeated_load }
      load_names[key] = load.name
      @loads.push(load)
    }
    "off" | "on" => {
      if rest.is_empty() { fail Problem.bad_switch }
      name = load_names.get(name_key(rest)) else fail Problem.unknown_load
      @switchboard.record(name, is_off: keyword == "off", now: @end())
    }
    "note" => @notes.push(read_note(rest, @end()) else fail Problem.bad_note)
    "sunset" => {
      night = read_sunset(rest, @end()) else fail Problem.bad_sunset
      if @nights.last() is some(last) and night.sunset < last.sunrise { fail Problem.early_sunset }
      @nights.push(night)
    }
    "set" => @entries.push(:set(read_set(rest, @rated)))
    "gap" => {
      minutes = read_gap(rest) else fail Problem.bad_gap
      @entries.push(:gap(minutes))
      @steps += steps_in_gap(minutes)
    }
    "every" => @interval = read_every(rest)
    else => @add_reading(read_counts(line))
  }
}

pub fn Passage.read(log: Str) -> Passage {
  claim if succeeds {
    result.has_orderly_nights()
      and result.has_believable_voltages()
      and have_clear_names(result.loads)
  }

  // Each load is just as one of the lines gives it, so none loses its mark on the way.
  claim if succeeds {
    every load in result.loads {
      any line in log.lines() { load_on(line.trim()) == load }
    }
  }

  var so_far: Passage? = none, load_names = Map<Text, Text>()
  for index, untrimmed in log.lines() {
    line = untrimmed.trim()
    if line.is_empty() or line.starts_with("#") { continue }

    line_number = index + 1
    if edit so_far is some(passage) {
      passage.add_line(line, edit load_names) catch problem { fail BadLog { line_number, problem } }
    } else {
      so_far = read_battery(line) else fail BadLog { line_number, problem: :bad_battery }
    }
  }

  so_far else fail BadLog { line_number: 1, problem: :bad_battery }
}
