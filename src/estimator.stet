// The new charge estimator. It takes readings that the old monitor's C has calibrated.
import ./capacity_learner { CapacityLearner, has_rested }
import ./charge { Charge, DisplaySetting, Estimate, RatedAmpHours, Step, amp_hour, gain }
import ./estimator_rules {
  belief_after, flow, guessed_after, is_estimate_after, is_step_for, used_after,
}
import ./full_detector { FullDetector, has_stayed_full }
import ./history { Input, readings_since_gap }
import ./sensors { Reading }

// It counts what has been used since the battery was full. That has no upper limit, so a drain is
// still counted after the estimate has passed empty.
pub type Estimator {
  pub readonly used: Charge = 0,
  guessed: Charge = 0,
  detector: FullDetector,
  learner: CapacityLearner,
  history: ProofOnly<List<Input>> = proof_only([]),
}
  claim @used >= 0 and @detector.rated == @learner.rated
  claim @detector.history == readings_since_gap(@history) and @learner.history == @detector.history

  // All that it believes follows from what it has been given.
  claim @used == used_after(@history, @detector.rated)
  claim @guessed == guessed_after(@history, @detector.rated)
  claim @learner.capacity == belief_after(@history, @detector.rated).capacity
  claim @learner.may_measure == belief_after(@history, @detector.rated).may_measure

pub spec fn Estimator.has_seen(self, history: [Input], rated: RatedAmpHours) -> Bool {
  @history == history and @detector.rated == rated
}

pub fn Estimator.new(rated: RatedAmpHours) -> Estimator {
  claim result.used == 0 and result.learner.capacity == rated * amp_hour
  claim result.detector.rated == rated and result.history.is_empty()

  Estimator { detector: FullDetector(rated), learner: CapacityLearner(rated) }
}

pub fn Estimator.estimate(self) -> Estimate {
  claim result.charge == @learner.capacity - @used and result.capacity == @learner.capacity
  claim is_estimate_after(result, @history, @detector.rated)

  Estimate { charge: @learner.capacity - @used, capacity: @learner.capacity, guessed: @guessed }
}

// Takes ten seconds of a reading that has already stood for `age` steps. It's inline for speed.
pub inline fn Estimator.update(edit self, reading: Reading, age: Size) -> Step {
  claim @history == old @history + [:reading(reading, age)]
  claim @detector.rated == old @detector.rated

  // No drain is lost, however tiny it is and whatever the voltage does.
  claim if reading.milliamps < 0 { @used == old @used - reading.milliamps * 10 * 1000 }

  // Until the battery has looked full for half an hour, the count moves by the current alone.
  claim if has_stayed_full(@detector.history, age, @detector.rated) {
    @used == 0
  } else {
    @used == max(old @used - flow(reading.milliamps), 0)
  }

  // A voltage sag under load never changes the capacity, and nor does one that outlasts the load.
  claim if reading.milliamps < -5 * @learner.rated { @learner.capacity == old @learner.capacity }
  claim if not has_rested(@detector.history, @detector.rated) {
    @learner.capacity == old @learner.capacity
  }

  claim result.estimate == @estimate()

  // The step tells truly how it got there, since the advice and the drift go by that.
  claim is_step_for(result, old @history, :reading(reading, age), @detector.rated)

  counted = gain(reading.milliamps)
  @used = max(@used - counted, 0)  // A full battery stores no more.
  after_counting = @learner.capacity - @used

  is_full = @detector.confirms(reading, age)
  if is_full {
    @used = 0
    @guessed = 0
    @learner.note_full()
  }

  after_full_check = @learner.capacity - @used
  @learner.update(reading, @used)
  @history = proof_only(@history + [:reading(reading, age)])

  Step {
    counted,
    after_counting,
    after_full_check,
    estimate: @estimate(),
    is_set_by_voltage: is_full,
  }
}

// Takes ten seconds of a gap, in which it assumes that nothing charged and this much was drawn.
pub fn Estimator.allow_for_gap(edit self, milliamps: Size) -> Step {
  claim @history == old @history + [:gap(milliamps)] and @detector.rated == old @detector.rated
  claim result.estimate == @estimate()
  claim is_step_for(result, old @history, :gap(milliamps), @detector.rated)

  // A gap never raises the estimate.
  claim result.estimate.charge <= (old self).estimate().charge
  claim result.estimate.capacity == (old self).estimate().capacity

  counted = gain(-milliamps)
  @used -= counted
  @guessed -= counted
  @detector = FullDetector(@detector.rated)  // The half hour begins again.
  @learner.note_gap()
  @history = proof_only(@history + [:gap(milliamps)])

  estimate = @estimate()
  Step { counted, after_counting: estimate.charge, after_full_check: estimate.charge, estimate }
}

// A setting that's just for the old monitor changes nothing.
pub fn Estimator.set(edit self, setting: DisplaySetting) {
  claim @history == old @history + [:set(setting)]
  claim @estimate() == if setting.is_for_new { setting.estimate() } else { (old self).estimate() }

  // The half hour of looking full goes on.
  claim @detector == old @detector

  if setting.is_for_new {
    @learner.set(setting.capacity)
    @used = setting.capacity - setting.charge
    @guessed = 0
  }

  @history = proof_only(@history + [:set(setting)])
}
