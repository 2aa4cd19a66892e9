// Decides when the battery is full: the charger has held it at a high voltage for half an hour, and
// all that time it has taken only a trickle.
import ./charge { RatedAmpHours }
import ./sensors { Reading, seconds_per_step }

const full_millivolts = 14_100
const trickle_milliamps_per_amp_hour = 20  // 2% of the rated capacity
const steps_to_confirm = 30 * 60 / seconds_per_step

// One reading from a slow logger can stand for the whole half hour, and may have caught just a
// surge. So the rise also has to show in readings that were taken this far apart.
const least_steps_apart = 15 * 60 / seconds_per_step

pub fn looks_full(reading: Reading, rated: RatedAmpHours) -> Bool {
  claim result == (reading.millivolts >= 14_100 and 0 <= reading.milliamps <= 20 * rated)

  reading.millivolts >= full_millivolts
    and 0 <= reading.milliamps <= trickle_milliamps_per_amp_hour * rated
}

// Whether every step has looked full for half an hour, and since 15 minutes before the latest
// reading was taken, which was `age` steps before the last one.
pub spec fn has_stayed_full(history: [Reading], age: Int, rated: RatedAmpHours) -> Bool {
  taken_at = history.size - 1 - age
  from = min(history.size - 180, taken_at - 90)
  from >= 0 and every i in from..history.size { looks_full(history[i], rated) }
}

pub type FullDetector {
  pub readonly rated: RatedAmpHours,
  streak: Size = 0,  // This is how many of the latest steps looked full.
  pub readonly history: ProofOnly<List<Reading>> = proof_only([]),
}
  claim @streak <= @history.size
  claim every i in @history.size - @streak..@history.size { looks_full(@history[i], @rated) }
  claim if @streak < @history.size {
    not looks_full(@history[@history.size - @streak - 1], @rated)
  }

pub fn FullDetector.new(rated: RatedAmpHours) -> FullDetector {
  claim result.rated == rated and result.history.is_empty()

  FullDetector { rated }
}

// Takes the next step, whose reading is `age` steps old, and returns whether the battery is full.
pub fn FullDetector.confirms(edit self, reading: Reading, age: Size) -> Bool {
  claim @history == old @history + [reading] and @rated == old @rated
  claim result == has_stayed_full(@history, age, @rated)

  @streak = if looks_full(reading, @rated) { @streak + 1 } else { 0 }
  @history = proof_only(@history + [reading])
  @streak >= steps_to_confirm and @streak > age + least_steps_apart
}
