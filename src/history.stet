// What the monitors have been given so far, in order. Only proofs use this.
import ./charge { DisplaySetting }
import ./passage { Entry }
import ./sensors { Reading }

pub type Input =
  | reading(Reading, age: Size)  // ten seconds of a reading, after it has stood for `age` steps
  | gap(milliamps: Size)         // ten seconds of a gap, and what the loads that were on would draw
  | set(DisplaySetting)

pub spec fn readings_in(history: [Input]) -> [Reading] {
  history.filter_map(input => if input is :reading(reading, _) { some(reading) } else { none })
}

pub spec fn readings_since_gap(history: [Input]) -> [Reading] {
  latest = history.last() else return []
  earlier = readings_since_gap(history[..history.size - 1])
  match latest {
    :reading(reading, _) => earlier + [reading]
    :gap(_) => []
    :set(_) => earlier
  }
}

// How many times the clock has moved on by ten seconds.
pub spec fn steps_in(history: [Input]) -> Int { history.count(input => input is not :set(_)) }

// The history as it stood when the advice was given, after this many steps. So it has that moment's
// sets.
pub spec fn until(history: [Input], steps: Int) -> [Input] {
  claim result.is_prefix_of(history)

  if history.is_empty() or steps_in(history) <= steps { return history }
  until(history[..history.size - 1], steps)
}

// An input without what the sensors or the loads put in it.
pub type Kind = reading | gap | set(DisplaySetting)

pub spec fn kinds_in(history: [Input]) -> [Kind] {
  history.map(input => match input {
    :reading(_, _) => Kind.reading
    :gap(_) => Kind.gap
    :set(setting) => Kind.set(setting)
  })
}

pub spec fn repeated(kind: Kind, count: Int) -> [Kind] {
  claim result.size == max(count, 0) and every item in result { item == kind }

  if count <= 0 { [] } else { repeated(kind, count - 1) + [kind] }
}

// The inputs that a log calls for.
pub spec fn kinds_of(entries: [Entry]) -> [Kind] {
  entries.flat_map(entry => match entry {
    :readings(raw, interval) => repeated(:reading, raw.size * interval)
    :gap(minutes) => repeated(:gap, 6 * minutes)
    :set(setting) => [Kind.set(setting)]
  })
}
