// What the new estimator would count on a boat whose crew keeps each listed load off from its time,
// and otherwise does as the log says. It's worked out from the list and the log alone, to check the
// credit that the advice relies on. Only proofs use it.
import ./charge { Estimate, RatedAmpHours, Step }
import ./estimator_rules {
  confirms_full, flow, is_estimate_after, is_step_for, milliamps_in, used_after,
}
import ./history { Input, steps_in }
import ./shedding { Advice, SwitchOff }
import ./switchboard { Switchboard }

// What this crew has off, and the log's crew had on.
pub spec fn milliamps_off_at(off: [SwitchOff], switchboard: Switchboard, time: Int) -> Int {
  off.sum(item => {
    is_saving = item.at <= time and not switchboard.has_off(item.load.name, time)
    if is_saving { item.load.milliamps } else { 0 }
  })
}

// The history was recorded from `start`, with the loads as the switchboard has them. This crew
// sets its display to the same figures as the log's did.
pub spec fn used_if_followed(
  off: [SwitchOff],
  switchboard: Switchboard,
  start: Int,
  history: [Input],
  rated: RatedAmpHours,
) -> Int {
  claim result >= 0

  latest = history.last() else return 0
  earlier = history[..history.size - 1]
  before = used_if_followed(off, switchboard, start, earlier, rated)
  spared = milliamps_off_at(off, switchboard, start + 10 * steps_in(earlier))
  match latest {
    :reading(_, _) if confirms_full(history, rated) => 0
    :reading(_, _) | :gap(_) => max(before - flow(milliamps_in(latest) + spared), 0)
    :set(setting) => if setting.is_for_new { setting.capacity - setting.charge } else { before }
  }
}

spec fn saved_by(
  off: [SwitchOff],
  switchboard: Switchboard,
  start: Int,
  history: [Input],
  rated: RatedAmpHours,
) -> Int {
  used_after(history, rated) - used_if_followed(off, switchboard, start, history, rated)
}

// Whether the credit is exactly what a crew that follows the list has saved.
pub spec fn is_credit_exact(
  advice: Advice,
  switchboard: Switchboard,
  start: Int,
  history: [Input],
  rated: RatedAmpHours,
) -> Bool {
  advice.saved == saved_by(advice.off, switchboard, start, history, rated)
    and every item in advice.off { item.at <= start + 10 * steps_in(history) }
}

pub proof fn credit_starts_exact(
  advice: Advice,
  switchboard: Switchboard,
  start: Int,
  history: [Input],
  rated: RatedAmpHours,
) {
  require advice.saved == 0, every item in advice.off { item.at == start + 10 * steps_in(history) }

  claim is_credit_exact(advice, switchboard, start, history, rated)

  empty_list_changes_nothing(switchboard, start, history, rated)
  later_advice_changes_nothing([], advice.off, switchboard, start, history, rated)
}

pub proof fn credit_stays_exact(
  advice: Advice,
  next: Advice,
  before: Estimate,
  step: Step,
  switchboard: Switchboard,
  start: Int,
  earlier: [Input],
  input: Input,
  rated: RatedAmpHours,
) {
  require is_credit_exact(advice, switchboard, start, earlier, rated)
  require is_estimate_after(before, earlier, rated), is_step_for(step, earlier, input, rated)
  require next.saved == advice.saved_after(
    before,
    step,
    advice.flow_if_followed(milliamps_in(input), switchboard, start + 10 * steps_in(earlier)),
  )
  require next.off == advice.off

  claim is_credit_exact(next, switchboard, start, earlier + [input], rated)
}

pub proof fn credit_survives_review(
  advice: Advice,
  next: Advice,
  switchboard: Switchboard,
  start: Int,
  history: [Input],
  rated: RatedAmpHours,
) {
  require is_credit_exact(advice, switchboard, start, history, rated)
  require next.saved == advice.saved, next.extends(advice, start + 10 * steps_in(history))

  claim is_credit_exact(next, switchboard, start, history, rated)

  later_advice_changes_nothing(advice.off, next.off, switchboard, start, history, rated)
}

proof fn empty_list_changes_nothing(
  switchboard: Switchboard,
  start: Int,
  history: [Input],
  rated: RatedAmpHours,
) {
  claim used_if_followed([], switchboard, start, history, rated) == used_after(history, rated)
}

proof fn later_advice_changes_nothing(
  off: [SwitchOff],
  longer: [SwitchOff],
  switchboard: Switchboard,
  start: Int,
  history: [Input],
  rated: RatedAmpHours,
) {
  require off.is_prefix_of(longer)
  require every i in off.size..longer.size { longer[i].at >= start + 10 * steps_in(history) }

  claim used_if_followed(longer, switchboard, start, history, rated)
    == used_if_followed(off, switchboard, start, history, rated)

  if history.size > 0 {
    later_advice_changes_nothing(
      off,
      longer,
      switchboard,
      start,
      history[..history.size - 1],
      rated,
    )
    prove longer == off + longer[off.size..]
  }
}
