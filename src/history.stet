// What the monitors have been given so far, in order. Only proofs use this.
import ./charge { DisplaySetting }
import ./passage { Entry }
import ./sensors { Reading }

pub type Input =
  | reading(Reading, age: Size)  // ten seconds of a reading, after it has stood for `age` steps
  | gap(milliamps: Size)         // ten seconds of a gap, and what the loads that were on would draw
  | set(DisplaySetting)

// The reading at each step.
pub spec fn readings_in(history: [Input]) -> [Reading] {
  history.filter_map(input => if input is :reading(reading, _) { some(reading) } else { none })
}

// Each reading just once, at the step when it was taken.
pub spec fn taken_in(history: [Input]) -> [Reading] {
  history.filter_map(input => if input is :reading(reading, 0) { some(reading) } else { none })
}

// Whether every later step of a reading goes by the same values as the step just before it.
pub spec fn holds_each_reading(history: [Input]) -> Bool {
  every i, input in history {
    if input is :reading(reading, age) and age > 0 {
      i > 0 and history[i - 1] is :reading(earlier, _) and earlier == reading
    }
  }
}

pub spec fn readings_since_gap(history: [Input]) -> [Reading] {
  latest = history.last() else return []
  earlier = readings_since_gap(history[..history.size - 1])
  match latest {
    :reading(reading, _) => earlier + [reading]
    :gap(_) => []
    :set(_) => earlier
  }
}

// How many times the clock has moved on by ten seconds.
pub spec fn steps_in(history: [Input]) -> Int { history.count(input => input is not :set(_)) }

// The history as it stood when the advice was given, after this many steps. So it has that moment's
// sets.
pub spec fn until(history: [Input], steps: Int) -> [Input] {
  claim result.is_prefix_of(history)

  if history.is_empty() or steps_in(history) <= steps { return history }
  until(history[..history.size - 1], steps)
}

// An input without what the sensors or the loads put in it.
pub spec type Kind = reading(age: Int) | gap | set(DisplaySetting)

pub spec fn kinds_in(history: [Input]) -> [Kind] {
  history.map(input => match input {
    :reading(_, age) => Kind.reading(age)
    :gap(_) => Kind.gap
    :set(setting) => Kind.set(setting)
  })
}

pub spec fn repeated<T: Exact>(value: T, count: Int) -> [T] {
  claim result.size == max(count, 0) and every item in result { item == value }

  if count <= 0 { [] } else { repeated(value, count - 1) + [value] }
}

// The steps that one reading stands for.
pub spec fn kinds_of_reading(interval: Int) -> [Kind] {
  if interval <= 0 {
    []
  } else {
    kinds_of_reading(interval - 1) + [Kind.reading(interval - 1)]
  }
}

pub spec fn kinds_of_readings(count: Int, interval: Int) -> [Kind] {
  if count <= 0 {
    []
  } else {
    kinds_of_readings(count - 1, interval) + kinds_of_reading(interval)
  }
}

pub proof fn runs_join_up(first: Int, second: Int, interval: Int) {
  require first >= 0, second >= 0

  claim kinds_of_readings(first, interval) + kinds_of_readings(second, interval)
    == kinds_of_readings(first + second, interval)

  if second > 0 { runs_join_up(first, second - 1, interval) }
}

// The inputs that a log calls for.
pub spec fn kinds_of(entries: [Entry]) -> [Kind] {
  entries.flat_map(entry => match entry {
    :readings(raw, interval) => kinds_of_readings(raw.size, interval)
    :gap(minutes) => repeated(Kind.gap, 6 * minutes)
    :set(setting) => [Kind.set(setting)]
  })
}
