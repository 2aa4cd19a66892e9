// What the two displays should show after any history. Only proofs use this.
import ./charge { Estimate, RatedAmpHours, milliamp_hour }
import ./estimator_rules { is_estimate_after }
import ./history { Input, readings_in, steps_in, until }
import ./night_watch { Displays }
import ./old_monitor { Tick }

// Whether the old monitor's display is what the firmware last reported.
spec fn is_last_tick(estimate: Estimate, ticks: [Tick], rated: RatedAmpHours) -> Bool {
  if ticks.last() is some(tick) {
    estimate.charge == tick.charge * milliamp_hour
      and estimate.capacity == tick.capacity * milliamp_hour
  } else {
    estimate.charge == rated * 1000 * milliamp_hour and estimate.capacity == estimate.charge
  }
}

// The same, unless it has been set since. There's a tick for each step of a reading, and may be
// later ones.
spec fn is_old_display_after(
  estimate: Estimate,
  history: [Input],
  ticks: [Tick],
  rated: RatedAmpHours,
) -> Bool {
  count = readings_in(history).size
  match history.last_where(
    input => input is :reading(_, _) or (input is :set(it) and it.is_for_old)
  ) {
    some(:set(setting)) => estimate == setting.estimate()
    else => count <= ticks.size and is_last_tick(estimate, ticks[..count], rated)
  }
}

// Whether each monitor shows just what it should after all of this history.
pub spec fn are_displays_after(
  displays: Displays,
  history: [Input],
  ticks: [Tick],
  rated: RatedAmpHours,
) -> Bool {
  is_estimate_after(displays.new_estimator, history, rated)
    and is_old_display_after(displays.old_monitor, history, ticks, rated)
}

// The same, at this many seconds into the passage.
pub spec fn were_displays_at(
  displays: Displays,
  seconds: Int,
  history: [Input],
  ticks: [Tick],
  rated: RatedAmpHours,
) -> Bool {
  0 <= seconds / 10 <= steps_in(history)
    and are_displays_after(displays, until(history, seconds / 10), ticks, rated)
}
