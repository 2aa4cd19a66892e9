// What the new estimator would count on a boat whose crew keeps each listed load off from its time,
// and otherwise does as the log says. It's worked out from the list and the log alone, to check the
// credit that the advice relies on. Only proofs use it.
import ./charge { Estimate, RatedAmpHours, Step }
import ./estimator_rules {
  confirms_full, flow, is_estimate_after, is_step_for, milliamps_in, used_after,
}
import ./history { Input, steps_in, until }
import ./shedding { Advice, ListedLoad }
import ./switchboard { Switchboard }

// What the log's own crew has done so far, with a battery of this rating. The history was recorded
// from `start`, with the loads as the switchboard has them.
pub spec data Logbook {
  switchboard: Switchboard,
  start: Int,
  history: List<Input>,
  rated: RatedAmpHours,
}

spec fn Logbook.now(self) -> Int { @start + 10 * steps_in(@history) }

// The logbook as it stood when the advice was given at this time.
pub spec fn Logbook.at(self, time: Int) -> Logbook {
  Logbook { ..self, history: until(@history, (time - @start) / 10) }
}

// The logbook without its latest input, if it has one.
spec fn Logbook.earlier(self) -> Logbook {
  Logbook { ..self, history: @history[..max(@history.size - 1, 0)] }
}

// What this crew has off, and the log's crew had on.
pub spec fn milliamps_off_at(listed: [ListedLoad], switchboard: Switchboard, time: Int) -> Int {
  listed.sum(item => {
    is_saving = item.at <= time and not switchboard.has_off(item.load.name, time)
    if is_saving { item.load.milliamps } else { 0 }
  })
}

// This crew sets its display to the same figures as the log's did.
pub spec fn used_if_followed(listed: [ListedLoad], log: Logbook) -> Int {
  decreases log.history.size
  claim result >= 0

  latest = log.history.last() else return 0
  before = used_if_followed(listed, log.earlier())
  spared = milliamps_off_at(listed, log.switchboard, log.earlier().now())
  match latest {
    :reading(_, _) if confirms_full(log.history, log.rated) => 0
    :reading(_, _) | :gap(_) => max(before - flow(milliamps_in(latest) + spared), 0)
    :set(setting) => if setting.is_for_new { setting.capacity - setting.charge } else { before }
  }
}

spec fn saved_by(listed: [ListedLoad], log: Logbook) -> Int {
  used_after(log.history, log.rated) - used_if_followed(listed, log)
}

// Whether the credit is exactly what a crew that follows the list has saved.
pub spec fn is_credit_exact(advice: Advice, log: Logbook) -> Bool {
  advice.saved == saved_by(advice.listed, log)
    and every item in advice.listed { item.at <= log.now() }
}

pub proof fn credit_starts_exact(advice: Advice, log: Logbook) {
  require advice.saved == 0, every item in advice.listed { item.at == log.now() }

  claim is_credit_exact(advice, log)

  empty_list_changes_nothing(log)
  later_advice_changes_nothing([], advice.listed, log)
}

pub proof fn credit_stays_exact(
  advice: Advice,
  next: Advice,
  before: Estimate,
  step: Step,
  log: Logbook,
  input: Input,
) {
  require is_credit_exact(advice, log), is_estimate_after(before, log.history, log.rated)
  require is_step_for(step, log.history, input, log.rated)
  require next.saved == advice.saved_after(
    before,
    step,
    advice.flow_if_followed(milliamps_in(input), log.switchboard, log.now()),
  )
  require next.listed == advice.listed

  claim is_credit_exact(next, Logbook { ..log, history: log.history + [input] })
}

pub proof fn credit_survives_review(advice: Advice, next: Advice, log: Logbook) {
  require is_credit_exact(advice, log), next.saved == advice.saved, next.extends(advice, log.now())

  claim is_credit_exact(next, log)

  later_advice_changes_nothing(advice.listed, next.listed, log)
}

proof fn empty_list_changes_nothing(log: Logbook) {
  decreases log.history.size
  claim used_if_followed([], log) == used_after(log.history, log.rated)

  if log.history.size > 0 { empty_list_changes_nothing(log.earlier()) }
}

proof fn later_advice_changes_nothing(listed: [ListedLoad], longer: [ListedLoad], log: Logbook) {
  require listed.is_prefix_of(longer),
    every i in listed.size..longer.size { longer[i].at >= log.now() }
  decreases log.history.size

  claim used_if_followed(longer, log) == used_if_followed(listed, log)

  if log.history.size > 0 { later_advice_changes_nothing(listed, longer, log.earlier()) }
}
