// Learns a worn battery's capacity. After a rest, the voltage tells what share of the charge is
// gone, and the count tells how much that share was.
import ./charge { Charge, RatedAmpHours, amp_hour, is_possible_capacity }
import ./sensors { Millivolts, Reading, seconds_per_step }

// A lead-acid battery's voltage at rest is close to a straight line between these.
const rested_full_millivolts = 12_750
const rested_empty_millivolts = 11_400
const span_millivolts = rested_full_millivolts - rested_empty_millivolts

// In a shallower discharge, a small error in the voltage would be a large one in the capacity.
const least_drop_millivolts = span_millivolts * 30 / 100

const steady_millivolts = 20
const steps_to_rest = 2 * 3600 / seconds_per_step

// Allows a drain of 0.5% of the rated capacity. Even a small charging current lifts the voltage, so
// in that direction it allows only enough for the sensor's noise.
pub fn is_idle(reading: Reading, rated: RatedAmpHours) -> Bool {
  claim result == (-5 * rated <= reading.milliamps and 2 * reading.milliamps <= rated)

  -5 * rated <= reading.milliamps <= rated / 2
}

// Whether every step of the last two hours was idle, and all were within 40 mV of each other. A sag
// that's still wearing off doesn't pass for a rest.
pub spec fn has_rested(history: [Reading], rated: RatedAmpHours) -> Bool {
  history.size >= 720 and every i in history.size - 720..history.size {
    is_idle(history[i], rated) and every j in history.size - 720..history.size {
      history[i].millivolts - history[j].millivolts <= 40
    }
  }
}

// How many steps the latest rest has lasted. A voltage that strays from its first begins another.
pub spec fn rest_length(history: [Reading], rated: RatedAmpHours) -> Int {
  claim 0 <= result <= history.size
  claim every i in history.size - result..history.size {
    is_idle(history[i], rated)
      and -20 <= history[i].millivolts - history[history.size - result].millivolts <= 20
  }

  latest = history.last() else return 0
  if not is_idle(latest, rated) { return 0 }
  earlier = history[..history.size - 1]
  length = rest_length(earlier, rated)
  if length > 0 and -20 <= latest.millivolts - earlier[earlier.size - length].millivolts <= 20 {
    length + 1
  } else {
    1
  }
}

// A run of idle steps, all of them close to the first one's voltage.
type Rest { millivolts: Millivolts, steps: Size }

pub type CapacityLearner {
  pub readonly rated: RatedAmpHours,
  pub readonly capacity: Charge,

  // Whether the battery has been confirmed full since the last measurement, set or gap.
  pub readonly may_measure: Bool = false,
  rest: Rest? = none,
  pub readonly history: ProofOnly<List<Reading>> = proof_only([]),  // the reading at each step
}
  claim @rated * amp_hour / 10 <= @capacity <= @rated * amp_hour
  claim if @rest is some(run) {
    run.steps > 0
      and run.steps == min(rest_length(@history, @rated), steps_to_rest)
      and run.millivolts == @history[@history.size - rest_length(@history, @rated)].millivolts
  } else {
    rest_length(@history, @rated) == 0
  }

pub fn CapacityLearner.new(rated: RatedAmpHours) -> CapacityLearner {
  claim result.rated == rated and result.capacity == rated * amp_hour
  claim result.history.is_empty()

  CapacityLearner { rated, capacity: rated * amp_hour }
}

// From here on, the count starts from a known charge, so it can be used for one measurement.
pub fn CapacityLearner.note_full(edit self) { @may_measure = true }

// The count now starts from the crew's word, which isn't known to be right.
pub fn CapacityLearner.set(edit self, capacity: Charge) {
  require is_possible_capacity(capacity, @rated)

  @capacity = capacity
  @may_measure = false
}

// The count now has a guess in it, and the battery may not have rested.
pub fn CapacityLearner.note_gap(edit self) {
  @may_measure = false
  @rest = none
  @history = proof_only([])
}

fn rest_after(rest: Rest?, reading: Reading, rated: RatedAmpHours) -> Rest? {
  if not is_idle(reading, rated) { return none }
  if rest is some(run) and (reading.millivolts - run.millivolts).abs() <= steady_millivolts {
    return Rest { ..run, steps: min(run.steps + 1, steps_to_rest) }
  }

  Rest { millivolts: reading.millivolts, steps: 1 }
}

// Returns none if the voltage is too high to measure by, or too low for a working battery.
fn measure(used: Charge, millivolts: Millivolts, rated: RatedAmpHours) -> Charge? {
  drop = rested_full_millivolts - millivolts
  if not (least_drop_millivolts <= drop <= span_millivolts) { return none }

  as_new = rated * amp_hour
  if used >= as_new { return as_new }
  (used * span_millivolts / drop).clamp(as_new / 10, as_new)
}

pub fn CapacityLearner.update(edit self, reading: Reading, used: Charge) {
  claim @history == old @history + [reading] and @rated == old @rated
  claim if not is_idle(reading, @rated) { @capacity == old @capacity }
  claim if not has_rested(@history, @rated) { @capacity == old @capacity }

  @history = proof_only(@history + [reading])
  @rest = rest_after(@rest, reading, @rated)
  if not @may_measure or @rest?.steps != steps_to_rest { return }
  measured = measure(used, reading.millivolts, @rated) else return

  // Too high a capacity is the dangerous mistake, so good news is only half believed.
  @capacity = min(measured, (@capacity + measured) / 2)
  @may_measure = false
}
