// Amounts of charge, and the form in which both monitors report their work.
import ./sensors { seconds_per_step }

// Charge is in microcoulombs. Whole milliamps for whole seconds, at an efficiency in whole percent,
// always make a whole number of them, so counting never has to round.
pub type Charge = Int

pub const milliamp_second = 1000
pub const milliamp_hour = 3600 * milliamp_second
pub const amp_hour = 1000 * milliamp_hour

// The capacity on the battery's label. The old monitor takes it in 16 bits.
pub type RatedAmpHours = Int where 1 <= it <= 65_535

// The share of a charging current that the battery keeps. The old monitor assumes the same.
const efficiency_percent = 95

// What the battery gains in one step, if it has room.
pub fn gain(milliamps: Int) -> Charge {
  // Nothing is rounded off, in either direction.
  claim if milliamps <= 0 { result == milliamps * 10 * 1000 }
  claim if milliamps > 0 { result * 100 == milliamps * 10 * 1000 * 95 }

  flow = milliamps * seconds_per_step * milliamp_second
  if flow > 0 { flow * efficiency_percent / 100 } else { flow }
}

// What a monitor displays.
pub data Estimate {
  charge: Charge,
  capacity: Charge,
  guessed: Charge = 0,  // what gaps have taken off since it was last set or confirmed full
}

// The figures that the crew gives to one monitor, or to both.
pub data DisplaySetting { is_for_old: Bool, is_for_new: Bool, charge: Charge, capacity: Charge }
  where 0 <= charge <= capacity

pub fn DisplaySetting.estimate(self) -> Estimate {
  Estimate { charge: @charge, capacity: @capacity }
}

pub fn is_possible_capacity(capacity: Charge, rated: RatedAmpHours) -> Bool {
  rated * amp_hour / 10 <= capacity <= rated * amp_hour
}

// What a monitor did with one step of a reading. It counts, checks for a full battery, and then
// learns.
pub data Step {
  counted: Charge,  // This is all that it counted, even if its estimate had no room to move.
  after_counting: Charge,
  after_full_check: Charge,
  estimate: Estimate,

  // It threw its count away, and took its charge from the voltage.
  is_set_by_voltage: Bool = false,
}

// Both monitors begin by assuming a full battery, as good as new.
pub fn Estimate.at_start(rated: RatedAmpHours) -> Estimate {
  Estimate { charge: rated * amp_hour, capacity: rated * amp_hour }
}
