// Decides when the battery is full: the charger has held it at a high voltage for half an hour, and
// all that time it has taken only a trickle.
import ./charge { RatedAmpHours }
import ./sensors { Reading, seconds_per_step }

const full_millivolts = 14_100
const trickle_milliamps_per_amp_hour = 20  // 2% of the rated capacity
const readings_to_confirm = 30 * 60 / seconds_per_step

pub fn looks_full(reading: Reading, rated: RatedAmpHours) -> Bool {
  claim result == (reading.millivolts >= 14_100 and 0 <= reading.milliamps <= 20 * rated)

  reading.millivolts >= full_millivolts
    and 0 <= reading.milliamps <= trickle_milliamps_per_amp_hour * rated
}

// Whether there has been half an hour of readings, at ten seconds each, and all of it looked full.
pub spec fn has_stayed_full(history: [Reading], rated: RatedAmpHours) -> Bool {
  history.size >= 180
    and every i in history.size - 180..history.size { looks_full(history[i], rated) }
}

pub type FullDetector {
  pub readonly rated: RatedAmpHours,
  streak: Size = 0,  // This is how many of the latest readings looked full, until there are enough.
  pub readonly history: ProofOnly<List<Reading>> = proof_only([]),
}
  claim @streak <= min(@history.size, readings_to_confirm)
  claim every i in @history.size - @streak..@history.size { looks_full(@history[i], @rated) }
  claim if @streak < min(@history.size, readings_to_confirm) {
    not looks_full(@history[@history.size - @streak - 1], @rated)
  }

pub fn FullDetector.new(rated: RatedAmpHours) -> FullDetector {
  claim result.rated == rated and result.history.is_empty()

  FullDetector { rated }
}

// Takes the next reading, and returns whether the battery is full.
pub fn FullDetector.confirms(edit self, reading: Reading) -> Bool {
  claim @history == old @history + [reading] and @rated == old @rated
  claim result == has_stayed_full(@history, @rated)

  @streak = if looks_full(reading, @rated) { min(@streak + 1, readings_to_confirm) } else { 0 }
  @history = proof_only(@history + [reading])
  @streak == readings_to_confirm
}
