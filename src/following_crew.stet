// What the new estimator would count on a boat whose crew switches each listed load off at its
// time. It's worked out from the list alone, to check the credit that the advice relies on. Only
// proofs use it.
import ./charge { Estimate, RatedAmpHours, Step }
import ./estimator_rules { flow, is_estimate_after, is_step_for, used_after }
import ./full_detector { has_stayed_full }
import ./sensors { Reading }
import ./shedding { Advice, SwitchOff }

pub spec fn milliamps_off_at(off: [SwitchOff], time: Int) -> Int {
  off.sum(item => if item.at <= time { item.load.milliamps } else { 0 })
}

// The history was recorded from `start`, with every load on.
pub spec fn used_if_followed(
  off: [SwitchOff],
  start: Int,
  history: [Reading],
  rated: RatedAmpHours,
) -> Int {
  claim result >= 0

  latest = history.last() else return 0
  if has_stayed_full(history, rated) { return 0 }
  earlier = history[..history.size - 1]
  milliamps = latest.milliamps + milliamps_off_at(off, start + 10 * earlier.size)
  max(used_if_followed(off, start, earlier, rated) - flow(milliamps), 0)
}

spec fn saved_by(off: [SwitchOff], start: Int, history: [Reading], rated: RatedAmpHours) -> Int {
  used_after(history, rated) - used_if_followed(off, start, history, rated)
}

// Whether the credit is exactly what a crew that follows the list has saved.
pub spec fn is_credit_exact(
  advice: Advice,
  start: Int,
  history: [Reading],
  rated: RatedAmpHours,
) -> Bool {
  advice.saved == saved_by(advice.off, start, history, rated)
    and every item in advice.off { item.at <= start + 10 * history.size }
}

pub proof fn credit_starts_exact(
  advice: Advice,
  start: Int,
  history: [Reading],
  rated: RatedAmpHours,
) {
  require advice.saved == 0, every item in advice.off { item.at == start + 10 * history.size }

  claim is_credit_exact(advice, start, history, rated)

  empty_list_changes_nothing(start, history, rated)
  later_advice_changes_nothing([], advice.off, start, history, rated)
}

pub proof fn credit_stays_exact(
  advice: Advice,
  next: Advice,
  before: Estimate,
  step: Step,
  start: Int,
  earlier: [Reading],
  reading: Reading,
  rated: RatedAmpHours,
) {
  require is_credit_exact(advice, start, earlier, rated)
  require is_estimate_after(before, earlier, rated), is_step_for(step, earlier, reading, rated)
  require next.saved == advice.saved_after(before, step, advice.flow_if_followed(reading.milliamps))
  require next.extends(advice, start + 10 * earlier.size + 10)

  claim is_credit_exact(next, start, earlier + [reading], rated)

  history = earlier + [reading]
  later_advice_changes_nothing(advice.off, next.off, start, history, rated)
}

proof fn empty_list_changes_nothing(start: Int, history: [Reading], rated: RatedAmpHours) {
  claim used_if_followed([], start, history, rated) == used_after(history, rated)
}

proof fn later_advice_changes_nothing(
  off: [SwitchOff],
  longer: [SwitchOff],
  start: Int,
  history: [Reading],
  rated: RatedAmpHours,
) {
  require off.is_prefix_of(longer)
  require every i in off.size..longer.size { longer[i].at >= start + 10 * history.size }

  claim used_if_followed(longer, start, history, rated)
    == used_if_followed(off, start, history, rated)

  if history.size > 0 {
    later_advice_changes_nothing(off, longer, start, history[..history.size - 1], rated)
    prove longer == off + longer[off.size..]
  }
}
