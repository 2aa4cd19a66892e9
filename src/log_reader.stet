// Reads a passage from its log. README.md describes the format.
import unicode
import ./charge {
  Charge, DisplaySetting, RatedAmpHours, amp_hour, is_possible_capacity, milliamp_hour,
}
import ./passage { Draw, GapMinutes, Interval, Load, Night, Note, Passage, steps_in_gap }
import ./sensors { RawReading, max_voltage_counts, seconds_per_step }
import ./ship_time { Time }

// A voltage count outside these means a faulty sensor.
const min_believable_counts = 1000  // about 5 V
const max_believable_counts = 4000  // about 20 V

pub table Problem | message: Str {
  bad_battery     | "expected `battery AH HH:MM` first, with 1 to 65535 Ah"
  bad_load        | "expected `load essential|optional MA NAME`, with 1 to 200000 mA"
  comma_in_name   | "a load's name can't have a comma, as it would read as two"
  late_load       | "loads have to come before the first reading or gap"
  repeated_load   | "another load has this name"
  bad_switch      | "expected `off NAME` or `on NAME`"
  unknown_load    | "no earlier `load` line has this name"
  bad_note        | "expected `note MINUTES TEXT`"
  bad_sunset      | "expected `sunset HH:MM [MAH]`, with the time of the next sunrise"
  early_sunset    | "the sun hasn't risen since the last sunset"
  bad_set         | "expected `set old|new|both AH of AH`, in digits with one decimal place or none"
  bad_capacity    | "the capacity has to be from a tenth of the rating to all of it"
  bad_charge      | "the charge can't be more than the capacity"
  bad_gap         | "expected `gap MINUTES`, with a whole number from 1 to 1440"
  bad_every       | "expected `every NUMBER s|min`, with a whole number in digits"
  bad_interval    | "the interval has to be a multiple of ten seconds, from ten seconds to an hour"
  bad_reading     | "expected load, off, on, note, sunset, set, gap, every, or three counts up to 65535, 4095 and 255"
  faulty_sensor   | "a voltage count outside 1000 to 4000 means a faulty sensor, so write a `gap` line for that time"
  unprintable     | "the line has a control character"
}

pub data BadLog { line_number: Int, problem: Problem }

// The switchboard and the advice know a load by its name, and lists are printed with commas.
spec fn have_clear_names(loads: [Load]) -> Bool {
  every i, load in loads {
    not load.name.contains(",") and every earlier in 0..i { loads[earlier].name != load.name }
  }
}

spec fn load_on(line: Str) -> Load? { read_load(first_word(line).1) }

pub fn read_passage(log: Str) -> Passage {
  claim if succeeds {
    result.has_orderly_nights()
      and result.has_right_step_count()
      and result.has_believable_voltages()
      and have_clear_names(result.loads)
  }

  // Each load is just as one of the lines gives it, so none loses its mark on the way.
  claim if succeeds {
    every load in result.loads {
      any line in log.lines() { load_on(line.trim()) == load }
    }
  }

  var so_far: LogReader? = none
  for index, untrimmed in log.lines() {
    line = untrimmed.trim()
    if line.is_empty() or line.starts_with("#") { continue }

    line_number = index + 1
    if edit so_far is some(reader) {
      reader.add_line(line) catch problem { fail BadLog { line_number, problem } }
    } else {
      passage = read_battery(line) else fail BadLog { line_number, problem: :bad_battery }
      so_far = LogReader { passage }
    }
  }

  finished = take so_far else fail BadLog { line_number: 1, problem: :bad_battery }
  finished.passage
}

// The passage so far, and what it takes to read the lines that follow.
type LogReader {
  passage: Passage,
  interval: Interval = 1,               // as the latest `every` line gave it
  load_names: Map<Text, Text> = Map(),  // by their keys
}
  claim every load in @passage.loads { @load_names.has(name_key(load.name)) }
  claim have_clear_names(@passage.loads)
  claim @passage.has_orderly_nights() and @passage.has_right_step_count()
  claim @passage.has_believable_voltages()

fn LogReader.add_line(edit self, line: Str) {
  claim every load in @passage.loads { (old @passage.loads).has(load) or load_on(line) == load }

  if line.chars.any(c => c.is_unsafe_to_print()) { fail Problem.unprintable }

  (keyword, rest) = first_word(line)
  match keyword {
    "load" => @add_load(rest)
    "off" | "on" => @add_switch(rest, is_off: keyword == "off")
    "note" => @passage.notes.push(read_note(rest, @passage.end()) else fail Problem.bad_note)
    "sunset" => @add_sunset(rest)
    "set" => @passage.entries.push(:set(read_set(rest, @passage.rated)))
    "gap" => @add_gap(rest)
    "every" => @interval = read_every(rest)
    else => @add_reading(line)
  }
}

fn LogReader.add_load(edit self, text: Str) {
  load = read_load(text) else fail Problem.bad_load
  if @passage.steps > 0 { fail Problem.late_load }
  if load.name.contains(",") { fail Problem.comma_in_name }

  // An essential load's name could otherwise appear on a list to switch off.
  key = name_key(load.name)
  if @load_names.has(key) { fail Problem.repeated_load }
  @load_names[key] = load.name
  @passage.loads.push(load)
}

fn LogReader.add_switch(edit self, spelling: Str, is_off: Bool) {
  if spelling.is_empty() { fail Problem.bad_switch }
  name = @load_names.get(name_key(spelling)) else fail Problem.unknown_load
  @passage.switchboard.record(name, is_off, now: @passage.end())
}

fn LogReader.add_sunset(edit self, text: Str) {
  night = read_sunset(text, @passage.end()) else fail Problem.bad_sunset
  if @passage.nights.last() is some(last) and night.sunset < last.sunrise {
    fail Problem.early_sunset
  }

  @passage.nights.push(night)
}

fn LogReader.add_gap(edit self, text: Str) {
  minutes = read_gap(text) else fail Problem.bad_gap
  @passage.entries.push(:gap(minutes))
  @passage.steps += steps_in_gap(minutes)
}

// Nearly every line is a reading, so this and read_signed are inline for speed.
inline fn LogReader.add_reading(edit self, line: Str) {
  reading = read_counts(line)
  @passage.steps += @interval
  if edit @passage.entries.last() is some(:readings(run, interval)) and interval == @interval {
    run.push(reading)
  } else {
    @passage.entries.push(:readings([reading], @interval))
  }
}

fn first_word(text: Str) -> (Str, Str) {
  (word, rest) = text.cut(' ')
  (word, (rest else "").trim_start())
}

// A number in a reading, or in a `battery`, `load`, `note` or `sunset` line, may begin with + or -.
inline fn read_signed(text: Str) -> Int? { text.to_int() }

// One in a `set`, `gap` or `every` line is just digits.
fn read_unsigned(text: Str) -> Int? { text.parse_digits(10) }

fn read_battery(line: Str) -> Passage? {
  ["battery", amp_hours, start] = line.words().list() else return none
  Passage {
    rated: try RatedAmpHours.of(try read_signed(amp_hours)),
    start: try ship_time.read_clock(start),
  }
}

fn read_load(text: Str) -> Load? {
  // A load is only ever optional if its line says so.
  claim if result is some(load) { load.is_essential == not text.starts_with("optional") }

  (kind, rest) = first_word(text)
  (milliamps, name) = first_word(rest)
  if kind is not "essential" | "optional" or name.is_empty() { return none }
  Load {
    name,
    milliamps: try Draw.of(try read_signed(milliamps)),
    is_essential: kind == "essential",
  }
}

// Names have the same key if they differ only in case, spacing or characters that don't show.
fn name_key(name: Str) -> Text {
  visible = unicode.split_where(name, c => unicode.is_default_ignorable(c)).join("")
  unicode.name_key(unicode.words(visible).join(" "))
}

fn read_note(text: Str, now: Time) -> Note? {
  (digits, words) = first_word(text)
  minutes = try u32.of(try read_signed(digits))
  if words.is_empty() { return none }
  Note { from: now, to: now + Int(minutes) * ship_time.minute, text: words }
}

fn read_sunset(text: Str, now: Time) -> Night? {
  (clock, digits) = first_word(text)
  var actual: Charge? = none
  if not digits.is_empty() {
    actual = Int(try u32.of(try read_signed(digits))) * milliamp_hour
  }

  Night { sunset: now, sunrise: ship_time.next_at(try ship_time.read_clock(clock), now), actual }
}

// Reads a figure such as "187" or "187.7".
fn read_amp_hours(text: Str) -> Charge? {
  (whole, decimals) = text.cut('.')
  tenths = decimals else "0"
  if tenths.size != 1 { return none }
  whole_part = try (try read_unsigned(whole)).checked_mul(amp_hour)
  whole_part.checked_add((try read_unsigned(tenths)) * (amp_hour / 10))
}

fn read_set(text: Str, rated: RatedAmpHours) -> DisplaySetting {
  [monitor, charge_text, "of", capacity_text] = text.words().list() else fail Problem.bad_set
  if monitor is not "old" | "new" | "both" { fail Problem.bad_set }
  charge = read_amp_hours(charge_text) else fail Problem.bad_set
  capacity = read_amp_hours(capacity_text) else fail Problem.bad_set
  if not is_possible_capacity(capacity, rated) { fail Problem.bad_capacity }
  if charge > capacity { fail Problem.bad_charge }
  DisplaySetting { is_for_old: monitor != "new", is_for_new: monitor != "old", charge, capacity }
}

fn read_gap(text: Str) -> GapMinutes? { GapMinutes.of(try read_unsigned(text)) }

fn read_every(text: Str) -> Interval {
  [digits, unit] = text.words().list() else fail Problem.bad_every
  number = read_unsigned(digits) else fail Problem.bad_every
  seconds = match unit {
    "s" => number
    "min" => number.checked_mul(ship_time.minute) else fail Problem.bad_interval
    else => fail Problem.bad_every
  }

  if seconds % seconds_per_step != 0 { fail Problem.bad_interval }
  Interval.of(seconds / seconds_per_step) else fail Problem.bad_interval
}

fn read_counts(line: Str) -> RawReading {
  [some(shunt_counts), some(voltage), some(temperature_counts)] =
    line.words().map(word => read_signed(word)) else fail Problem.bad_reading
  shunt = u16.of(shunt_counts) else fail Problem.bad_reading
  temperature = u8.of(temperature_counts) else fail Problem.bad_reading
  if voltage > max_voltage_counts { fail Problem.bad_reading }
  if not (min_believable_counts <= voltage <= max_believable_counts) { fail Problem.faulty_sensor }
  RawReading { shunt, voltage, temperature }
}
