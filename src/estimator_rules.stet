// What the new estimator should show after any history at all, in README.md's terms. Only proofs
// use this. It shares no arithmetic with the estimator, so that one slip can't change both.
import ./capacity_learner { rest_length }
import ./charge { Estimate, RatedAmpHours, Step }
import ./full_detector { has_stayed_full, looks_full }
import ./history { Input, readings_since_gap, steps_in }

// The microcoulombs that ten seconds of this current add: all of a drain, and 95% of a charge.
pub spec fn flow(milliamps: Int) -> Int {
  milliamps * if milliamps > 0 { 9500 } else { 10_000 }
}

// Whether the latest step ends half an hour of looking full.
pub spec fn confirms_full(history: [Input], rated: RatedAmpHours) -> Bool {
  history.last() is some(:reading(_, age))
    and has_stayed_full(readings_since_gap(history), age, rated)
}

// What has been used since the battery was full.
pub spec fn used_after(history: [Input], rated: RatedAmpHours) -> Int {
  claim result >= 0

  latest = history.last() else return 0
  before = used_after(history[..history.size - 1], rated)
  match latest {
    :reading(reading, _) => if confirms_full(history, rated) {
      0
    } else {
      max(before - flow(reading.milliamps), 0)
    }
    :gap(milliamps) => before + milliamps * 10_000
    :set(setting) => if setting.is_for_new { setting.capacity - setting.charge } else { before }
  }
}

// What gaps have added to that since it was last set or confirmed full.
pub spec fn guessed_after(history: [Input], rated: RatedAmpHours) -> Int {
  latest = history.last() else return 0
  before = guessed_after(history[..history.size - 1], rated)
  match latest {
    :reading(_, _) => if confirms_full(history, rated) { 0 } else { before }
    :gap(milliamps) => before + milliamps * 10_000
    :set(setting) => if setting.is_for_new { 0 } else { before }
  }
}

pub spec data Belief { capacity: Int, may_measure: Bool }

// The capacity is measured once after each full charge, at a rest that shows 30% to 100% gone.
pub spec fn belief_after(history: [Input], rated: RatedAmpHours) -> Belief {
  as_new = rated * 3_600_000_000
  latest = history.last() else return Belief { capacity: as_new, may_measure: false }
  before = belief_after(history[..history.size - 1], rated)
  reading = match latest {
    :reading(reading, _) => reading
    :gap(_) => return Belief { capacity: before.capacity, may_measure: false }
    :set(setting) if setting.is_for_new => return Belief {
      capacity: setting.capacity,
      may_measure: false,
    }
    :set(_) => return before
  }

  may_measure = before.may_measure or confirms_full(history, rated)
  drop = 12_750 - reading.millivolts
  if not (may_measure
      and rest_length(readings_since_gap(history), rated) >= 720
      and 405 <= drop <= 1350) {
    return Belief { capacity: before.capacity, may_measure }
  }

  measured = max(min(used_after(history, rated) * 1350 / drop, as_new), as_new / 10)
  capacity = if measured < before.capacity { measured } else { (before.capacity + measured) / 2 }
  Belief { capacity, may_measure: false }
}

pub spec fn is_estimate_after(estimate: Estimate, history: [Input], rated: RatedAmpHours) -> Bool {
  estimate.capacity == belief_after(history, rated).capacity
    and estimate.charge == estimate.capacity - used_after(history, rated)
    and estimate.guessed == guessed_after(history, rated)
}

// The current that ten seconds are counted at.
pub spec fn milliamps_in(input: Input) -> Int {
  match input {
    :reading(reading, _) => reading.milliamps
    :gap(milliamps) => -milliamps
    :set(_) => 0
  }
}

pub spec fn is_step_for(step: Step, earlier: [Input], input: Input, rated: RatedAmpHours) -> Bool {
  used = max(used_after(earlier, rated) - flow(milliamps_in(input)), 0)
  input is not :set(_)
    and step.counted == flow(milliamps_in(input))
    and step.after_counting == belief_after(earlier, rated).capacity - used
    and step.is_set_by_voltage == confirms_full(earlier + [input], rated)
    and is_estimate_after(step.estimate, earlier + [input], rated)
}

// However long a drain goes on, and whatever came before, all of it is counted.
pub proof fn no_drain_is_lost(before: [Input], drain: [Input], rated: RatedAmpHours) {
  require every input in drain { input is :reading(reading, _) and reading.milliamps < 0 }

  claim used_after(before + drain, rated)
    == used_after(before, rated) - drain.sum(input => milliamps_in(input)) * 10 * 1000
}

// If the battery didn't look full before a rise, and the rise's latest reading was taken within 15
// minutes of its start, that reading confirms nothing, however long it goes on standing.
pub proof fn a_brief_rise_never_confirms(before: [Input], rise: [Input], rated: RatedAmpHours) {
  require if readings_since_gap(before).last() is some(reading) { not looks_full(reading, rated) }
  require rise.last() is some(:reading(_, age)) and (steps_in(rise) - 1 - age) * 10 < 15 * 60

  claim not confirms_full(before + rise, rated)

  run_begins_with_or_after(before, rise)
}

// The readings since the last gap are just the later ones, or those on top of all the earlier ones.
proof fn run_begins_with_or_after(before: [Input], after: [Input]) {
  spec run = readings_since_gap(before + after)
  claim run.size <= steps_in(after)
    or (readings_since_gap(before).is_prefix_of(run)
      and run.size == readings_since_gap(before).size + steps_in(after))

  if after.size > 0 { run_begins_with_or_after(before, after[..after.size - 1]) }
}

// Whatever came before a gap, a full battery is confirmed just as if the log began after it.
pub proof fn a_gap_never_helps_to_confirm(
  before: [Input],
  milliamps: Size,
  after: [Input],
  rated: RatedAmpHours,
) {
  claim confirms_full(before + [:gap(milliamps)] + after, rated) == confirms_full(after, rated)
  claim readings_since_gap(before + [:gap(milliamps)] + after) == readings_since_gap(after)
}

// Whether this puts a figure in the new estimator's count that its sensors didn't give.
spec fn is_unmeasured(input: Input) -> Bool {
  input is :gap(_) or (input is :set(setting) and setting.is_for_new)
}

// From a gap or a set until the battery is confirmed full, which throws the count away, no reading
// changes the capacity.
pub proof fn no_capacity_is_measured_from_a_guess(history: [Input], at: Int, rated: RatedAmpHours) {
  require 0 <= at < history.size, is_unmeasured(history[at])
  require every size in at + 1..=history.size { not confirms_full(history[..size], rated) }

  claim not belief_after(history, rated).may_measure
  claim if history.last() is some(:reading(_, _)) {
    belief_after(history, rated).capacity
      == belief_after(history[..history.size - 1], rated).capacity
  }
}
