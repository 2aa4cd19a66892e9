// The new charge estimator. It takes readings that the old monitor's C has calibrated.
import ./capacity_learner { CapacityLearner }
import ./charge { Charge, Estimate, RatedAmpHours, Step, amp_hour, milliamp_second }
import ./full_detector { FullDetector, has_stayed_full }
import ./sensors { Milliamps, Reading, seconds_per_reading }

// The share of a charging current that the battery keeps. The old monitor assumes the same.
const efficiency_percent = 95

// It counts what has been used since the battery was full. That has no upper limit, so a drain is
// still counted after the estimate has passed empty.
pub type Estimator {
  pub readonly used: Charge = 0,
  detector: FullDetector,
  learner: CapacityLearner,
}
  claim @used >= 0 and @detector.rated == @learner.rated

pub fn Estimator.new(rated: RatedAmpHours) -> Estimator {
  claim result.used == 0 and result.learner.capacity == rated * amp_hour
  claim result.detector.rated == rated and result.detector.history.is_empty()

  Estimator { detector: FullDetector(rated), learner: CapacityLearner(rated) }
}

pub fn Estimator.estimate(self) -> Estimate {
  claim result.charge == @learner.capacity - @used and result.capacity == @learner.capacity

  Estimate { charge: @learner.capacity - @used, capacity: @learner.capacity }
}

// What the battery gains in one reading.
fn gain(milliamps: Milliamps) -> Charge {
  // Nothing is rounded off, in either direction.
  claim if milliamps <= 0 { result == milliamps * 10 * 1000 }
  claim if milliamps > 0 { result * 100 == milliamps * 10 * 1000 * 95 }

  flow = milliamps * seconds_per_reading * milliamp_second
  if flow > 0 { flow * efficiency_percent / 100 } else { flow }
}

pub fn Estimator.update(edit self, reading: Reading) -> Step {
  // No drain is lost, however tiny it is and whatever the voltage does.
  claim if reading.milliamps < 0 { @used == old @used - reading.milliamps * 10 * 1000 }

  // Until the battery has looked full for half an hour, the count moves by the current alone.
  claim @detector.history == old @detector.history + [reading]
  claim @detector.rated == old @detector.rated
  claim if has_stayed_full(@detector.history, @detector.rated) {
    @used == 0
  } else {
    @used == max(old @used - gain(reading.milliamps), 0)
  }

  // A voltage sag under load never changes the capacity.
  claim if reading.milliamps < -5 * @learner.rated { @learner.capacity == old @learner.capacity }
  claim result.estimate == @estimate()

  counted = gain(reading.milliamps)
  @used = max(@used - counted, 0)  // A full battery stores no more.
  after_counting = @estimate().charge

  if @detector.confirms(reading) {
    @used = 0
    @learner.note_full()
  }

  after_full_check = @estimate().charge
  @learner.update(reading, @used)

  Step { counted, after_counting, after_full_check, estimate: @estimate() }
}
