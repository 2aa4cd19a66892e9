// Both monitors' advice through one night.
import ./charge { DisplaySetting, Estimate, Step, gain }
import ./old_monitor { whole_milliamp_hours }
import ./passage { Load, Night }
import ./sensors { seconds_per_step }
import ./shedding { Advice, ReservePercent, keeps_reserve }
import ./ship_time { Time }
import ./switchboard { Switchboard }

pub data Displays { old_monitor: Estimate, new_estimator: Estimate }

pub type NightWatch {
  pub readonly night: Night,
  pub readonly at_sunset: Displays,

  // These stop at sunrise, or where the log ends.
  pub readonly now: Time,
  pub readonly displays: Displays,
  pub readonly old_advice: Advice = Advice(),
  pub readonly new_advice: Advice = Advice(),
}

// Whether each monitor lists the optional loads in turn, and has either said to charge or would
// show the reserve at sunrise with those off.
pub spec fn NightWatch.is_safe(
  self,
  loads: [Load],
  switchboard: Switchboard,
  reserve: Int,
) -> Bool {
  seconds = max(@night.sunrise - @now, 0)
  is_safe(@old_advice, @displays.old_monitor, loads, switchboard, seconds, reserve)
    and is_safe(@new_advice, @displays.new_estimator, loads, switchboard, seconds, reserve)
}

spec fn is_safe(
  advice: Advice,
  estimate: Estimate,
  loads: [Load],
  switchboard: Switchboard,
  seconds: Int,
  reserve: Int,
) -> Bool {
  is_enough = keeps_reserve(estimate, advice.saved, loads, advice.shed(), seconds, reserve)
  advice.follows_order(loads, switchboard) and (is_enough or advice.charge_from is not none)
}

// Whether neither monitor has added to this earlier advice more than it had to.
pub spec fn NightWatch.is_sparing(
  self,
  old_before: Advice,
  new_before: Advice,
  loads: [Load],
  reserve: Int,
) -> Bool {
  seconds = max(@night.sunrise - @now, 0)
  @old_advice.adds_only_what_is_needed(old_before, @displays.old_monitor, loads, seconds, reserve)
    and @new_advice.adds_only_what_is_needed(
      new_before, @displays.new_estimator, loads, seconds, reserve,
    )
}

pub spec fn NightWatch.follows_order(self, loads: [Load], switchboard: Switchboard) -> Bool {
  @old_advice.follows_order(loads, switchboard) and @new_advice.follows_order(loads, switchboard)
}

pub fn NightWatch.review(
  edit self,
  loads: [Load],
  switchboard: Switchboard,
  reserve: ReservePercent,
) {
  proved require @follows_order(loads, switchboard)
  claim @is_safe(loads, switchboard, reserve)
    and @is_sparing(old @old_advice, old @new_advice, loads, reserve)
  claim @old_advice.extends(old @old_advice, @now) and @new_advice.extends(old @new_advice, @now)
  claim @old_advice.saved == old @old_advice.saved and @new_advice.saved == old @new_advice.saved

  @old_advice.review(loads, switchboard, @displays.old_monitor, reserve, @now, @night.sunrise)
  @new_advice.review(loads, switchboard, @displays.new_estimator, reserve, @now, @night.sunrise)
}

pub fn NightWatch.new(
  night: Night,
  displays: Displays,
  loads: [Load],
  switchboard: Switchboard,
  reserve: ReservePercent,
) -> NightWatch {
  claim result.night == night and result.now == night.sunset
  claim result.at_sunset == displays and result.displays == displays
  claim result.is_safe(loads, switchboard, reserve)
    and result.is_sparing(Advice(), Advice(), loads, reserve)
  claim result.old_advice.saved == 0
  claim result.new_advice.saved == 0
    and every item in result.new_advice.listed { item.at == night.sunset }

  var watch = NightWatch { night, at_sunset: displays, now: night.sunset, displays }
  watch.review(loads, switchboard, reserve)
  watch
}

// Whether both monitors still give this earlier watch's advice.
pub spec fn NightWatch.advises_as(self, earlier: NightWatch) -> Bool {
  @old_advice.listed == earlier.old_advice.listed
    and @old_advice.charge_from == earlier.old_advice.charge_from
    and @new_advice.listed == earlier.new_advice.listed
    and @new_advice.charge_from == earlier.new_advice.charge_from
}

// Takes ten seconds of this current, and what the two monitors did with it. The old one has no step
// in a gap. It's inline for speed, as Replay.record is.
pub inline fn NightWatch.record(
  edit self,
  milliamps: Int,
  old_step: Step?,
  new_step: Step,
  switchboard: Switchboard,
) {
  claim @advises_as(old self)
  claim @night == old @night and @at_sunset == old @at_sunset and @now == old @now + 10

  // Each monitor is credited for its own list, by its own step and its own way of counting.
  spec old_flow = (old @old_advice).flow_if_followed(milliamps, switchboard, old @now)
  spec new_flow = (old @new_advice).flow_if_followed(milliamps, switchboard, old @now)
  claim @displays.new_estimator == new_step.estimate
  claim @new_advice.saved
    == (old @new_advice).saved_after(old @displays.new_estimator, new_step, new_flow)
  claim if old_step is some(step) {
    counted = whole_milliamp_hours(old_flow)
    @displays.old_monitor == step.estimate
      and @old_advice.saved
        == (old @old_advice).saved_after(old @displays.old_monitor, step, counted)
  }

  // In a gap, the old monitor stays as it was, with its credit.
  claim if old_step is none {
    @displays.old_monitor == old @displays.old_monitor
      and @old_advice.saved == old @old_advice.saved
  }

  if old_step is some(step) {
    old_count = old_monitor.count(milliamps + @old_advice.milliamps_saved(switchboard, @now))
    @old_advice.credit(@displays.old_monitor, step, old_count)
    @displays.old_monitor = step.estimate
  }

  new_count = gain(milliamps + @new_advice.milliamps_saved(switchboard, @now))
  @new_advice.credit(@displays.new_estimator, new_step, new_count)
  @displays.new_estimator = new_step.estimate
  @now += seconds_per_step
}

// Takes a `set` line, and the displays that it left.
pub fn NightWatch.set(edit self, setting: DisplaySetting, displays: Displays) {
  claim @advises_as(old self) and @displays == displays
  claim @night == old @night and @at_sunset == old @at_sunset and @now == old @now

  // Only a monitor that's set loses its credit.
  claim @old_advice.saved == if setting.is_for_old { 0 } else { old @old_advice.saved }
  claim @new_advice.saved == if setting.is_for_new { 0 } else { old @new_advice.saved }

  if setting.is_for_old { @old_advice.restart_credit() }
  if setting.is_for_new { @new_advice.restart_credit() }
  @displays = displays
}
