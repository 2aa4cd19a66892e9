// The new charge estimator. It takes readings that the old monitor's C has calibrated.
import ./charge { Charge, Estimate, RatedAmpHours, Step, amp_hour, milliamp_second }
import ./sensors { Milliamps, Reading, seconds_per_reading }

// The share of a charging current that the battery keeps. The old monitor assumes the same.
const efficiency_percent = 95

// It counts what has been used since the battery was full. That has no upper limit, so a drain is
// still counted after the estimate has passed empty.
pub type Estimator { pub readonly capacity: Charge, pub readonly used: Charge = 0 }
  claim @used >= 0

pub fn Estimator.new(rated: RatedAmpHours) -> Estimator {
  claim result.used == 0 and result.capacity == rated * amp_hour

  Estimator { capacity: rated * amp_hour }
}

pub fn Estimator.estimate(self) -> Estimate {
  claim result.charge == @capacity - @used and result.capacity == @capacity

  Estimate { charge: @capacity - @used, capacity: @capacity }
}

// What the battery gains in one reading.
fn gain(milliamps: Milliamps) -> Charge {
  // Nothing is rounded off, in either direction.
  claim if milliamps <= 0 { result == milliamps * 10 * 1000 }
  claim if milliamps > 0 { result * 100 == milliamps * 10 * 1000 * 95 }

  flow = milliamps * seconds_per_reading * milliamp_second
  if flow > 0 { flow * efficiency_percent / 100 } else { flow }
}

pub fn Estimator.update(edit self, reading: Reading) -> Step {
  // No drain is lost, however tiny it is and whatever the voltage does.
  claim if reading.milliamps < 0 { @used == old @used - reading.milliamps * 10 * 1000 }
  claim @used == max(old @used - gain(reading.milliamps), 0)
  claim result.estimate == @estimate()

  counted = gain(reading.milliamps)
  @used = max(@used - counted, 0)  // A full battery stores no more.
  after_counting = @estimate().charge

  Step { counted, after_counting, after_full_check: after_counting, estimate: @estimate() }
}
