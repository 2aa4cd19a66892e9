// Advises which loads to switch off so that the battery lasts until sunrise. The same rule serves
// both monitors, and counts on no charging in the night.
import ./charge { Charge, Estimate, Step, milliamp_second }
import ./estimator_rules { flow }
import ./passage { Load }
import ./ship_time { Time }
import ./switchboard { Switchboard }

// The share of its capacity that the battery should still hold at sunrise.
pub type ReservePercent = Int where 0 <= it <= 100

// A load on a monitor's list, which the crew may or may not have off. If it was really off when it
// was listed, they only have to keep it off.
pub data ListedLoad { load: Load, at: Time, was_off: Bool }

// One monitor's advice for one night. A load stays listed until sunrise, whatever the log says.
pub type Advice {
  pub readonly listed: List<ListedLoad> = [],
  pub readonly charge_from: Time? = none,  // when it found that switching off isn't enough

  // What the listed loads drew while the log had them on. It's added to the monitor's estimate.
  pub readonly saved: Charge = 0,
  listed_names: Set<Text> = Set(),
}
  // Equipment marked essential is never on the list.
  claim every item in @listed { not item.load.is_essential }

  // No load is on it twice, so no saving is counted twice.
  claim every i, item in @listed { not is_listed(item.load.name, @listed[..i]) }
  claim @saved >= 0
  claim every name: Text { @listed_names.has(name) == is_listed(name, @listed) }

pub fn Advice.new() -> Advice {
  claim result.listed.is_empty() and result.charge_from is none and result.saved == 0

  Advice {}
}

spec fn is_listed(name: Str, listed: [ListedLoad]) -> Bool {
  any item in listed { item.load.name == name }
}

spec fn draw_without(loads: [Load], shed: [Load]) -> Int {
  loads.sum(load => load.milliamps) - shed.sum(load => load.milliamps)
}

fn spare_charge(estimate: Estimate, reserve: ReservePercent) -> Charge {
  // The reserve is rounded up.
  claim 0 <= (estimate.charge - result) * 100 - estimate.capacity * reserve < 100

  estimate.charge - (estimate.capacity * reserve).ceil_div(100)
}

pub spec fn Advice.shed(self) -> [Load] { @listed.map(item => item.load) }

spec fn may_be_added(load: Load, listed: [ListedLoad]) -> Bool {
  not load.is_essential and not is_listed(load.name, listed)
}

// A list takes the optional loads that are off, in the crew's order, and then those that are on.
spec fn next_in_line(
  listed: [ListedLoad],
  loads: [Load],
  switchboard: Switchboard,
  time: Int,
) -> Load? {
  loads.first_where(load => may_be_added(load, listed) and switchboard.has_off(load.name, time))
    else loads.first_where(load => may_be_added(load, listed))
}

// Whether each load was next in line when it was listed, and is marked as the log had it then.
pub spec fn Advice.follows_order(self, loads: [Load], switchboard: Switchboard) -> Bool {
  every i, item in @listed {
    next_in_line(@listed[..i], loads, switchboard, item.at) == item.load
      and item.was_off == switchboard.has_off(item.load.name, item.at)
  }
}

// Whether the crew is never asked to switch a load off while an unlisted optional one is off.
pub spec fn Advice.spares_what_is_running(self, loads: [Load], switchboard: Switchboard) -> Bool {
  every i, item in @listed {
    item.was_off or every load in loads {
      load.is_essential
        or not switchboard.has_off(load.name, item.at)
        or is_listed(load.name, @listed[..i])
    }
  }
}

pub spec fn Advice.lists_every_optional(self, loads: [Load]) -> Bool {
  every load in loads { not may_be_added(load, @listed) }
}

// Whether this is the earlier list, with anything that's new listed at `now`.
pub spec fn Advice.extends(self, earlier: Advice, now: Int) -> Bool {
  earlier.listed.is_prefix_of(@listed)
    and every i in earlier.listed.size..@listed.size { @listed[i].at == now }
}

// Whether a monitor that reads `saved` more than this estimate would still show the reserve, after
// running all but the loads in `shed` for this long.
pub spec fn keeps_reserve(
  estimate: Estimate,
  saved: Int,
  loads: [Load],
  shed: [Load],
  seconds: Int,
  reserve: Int,
) -> Bool {
  left = estimate.charge + saved - draw_without(loads, shed) * seconds * 1000
  left * 100 >= estimate.capacity * reserve
}

// Whether all that's new since the earlier advice was needed: the list would have been too short
// without its last load, and the crew is only told to charge if the list isn't enough.
pub spec fn Advice.adds_only_what_is_needed(
  self,
  earlier: Advice,
  estimate: Estimate,
  loads: [Load],
  seconds: Int,
  reserve: Int,
) -> Bool {
  if @listed.size > earlier.listed.size
      and keeps_reserve(estimate, @saved, loads, @shed()[..@listed.size - 1], seconds, reserve) {
    return false
  }

  if @charge_from == earlier.charge_from { return true }
  earlier.charge_from is none
    and not keeps_reserve(estimate, @saved, loads, @shed(), seconds, reserve)
    and (seconds == 0 or @lists_every_optional(loads))
}

// The forecast budgets for every load that isn't listed, since one that's off may come on again.
fn Advice.forecast_milliamps(self, loads: [Load]) -> Int {
  claim result == draw_without(loads, @shed())

  loads.sum(load => load.milliamps) - @listed.sum(item => item.load.milliamps)
}

// Whether it has all the optional loads that are off at this time, or all those that are on.
spec fn Advice.lists_those(
  self,
  are_off: Bool,
  loads: [Load],
  switchboard: Switchboard,
  time: Int,
) -> Bool {
  every load in loads {
    not (may_be_added(load, @listed) and switchboard.has_off(load.name, time) == are_off)
  }
}

// Lists the optional loads that are off, or those that are on, until the forecast is affordable.
// It's inline for speed.
inline fn Advice.list_until_affordable(
  edit self,
  affordable_milliamps: Int,
  was_off: Bool,
  loads: [Load],
  switchboard: Switchboard,
  now: Time,
) {
  proved require @follows_order(loads, switchboard)
  proved require was_off
    or draw_without(loads, @shed()) <= affordable_milliamps
    or @lists_those(true, loads, switchboard, now)

  claim @follows_order(loads, switchboard) and @extends(old self, now)
  claim @saved == old @saved and @charge_from == old @charge_from

  // It stops as soon as it can, and only gives up once they've all gone.
  claim @listed == old @listed
    or draw_without(loads, @shed()[..@listed.size - 1]) > affordable_milliamps
  claim draw_without(loads, @shed()) <= affordable_milliamps
    or @lists_those(was_off, loads, switchboard, now)

  var milliamps = @forecast_milliamps(loads)
  for at, load in loads {
    invariant @follows_order(loads, switchboard) and @extends(old self, now)
    invariant milliamps == draw_without(loads, @shed())
    invariant @listed == old @listed
      or draw_without(loads, @shed()[..@listed.size - 1]) > affordable_milliamps
    invariant @lists_those(was_off, loads[..at], switchboard, now)
    invariant was_off
      or milliamps <= affordable_milliamps
      or @lists_those(true, loads, switchboard, now)

    if milliamps <= affordable_milliamps { return }
    if load.is_essential or @listed_names.has(load.name) { continue }
    if switchboard.is_off(load.name, now) != was_off { continue }

    @listed.push(ListedLoad { load, at: now, was_off })
    @listed_names.add(load.name)
    milliamps -= load.milliamps
  }
}

// Reviews the advice between two steps. At sunrise it's too late to switch anything off.
pub fn Advice.review(
  edit self,
  loads: [Load],
  switchboard: Switchboard,
  estimate: Estimate,
  reserve: ReservePercent,
  now: Time,
  sunrise: Time,
) {
  proved require @follows_order(loads, switchboard)

  // The list only grows, by the load that's next in line.
  claim @follows_order(loads, switchboard) and @extends(old self, now) and @saved == old @saved
  claim if now >= sunrise { @listed == old @listed }

  // The crew is told to charge the first time that the list isn't enough, and at no other.
  spec seconds = max(sunrise - now, 0)
  claim @charge_from
    == if old @charge_from is not none {
      old @charge_from
    } else if keeps_reserve(estimate, @saved, loads, @shed(), seconds, reserve) {
      none
    } else {
      some(now)
    }

  // Before sunrise, that's only once there's nothing more to switch off.
  claim if now < sunrise and not keeps_reserve(estimate, @saved, loads, @shed(), seconds, reserve) {
    @lists_every_optional(loads)
  }

  claim @adds_only_what_is_needed(old self, estimate, loads, seconds, reserve)

  spare = spare_charge(estimate, reserve) + @saved
  var is_enough = spare >= 0
  if now < sunrise {
    affordable_milliamps = spare.floor_div((sunrise - now) * milliamp_second)
    @list_until_affordable(affordable_milliamps, was_off: true, loads, switchboard, now)
    @list_until_affordable(affordable_milliamps, was_off: false, loads, switchboard, now)
    is_enough = @forecast_milliamps(loads) <= affordable_milliamps
  }

  if not is_enough and @charge_from is none { @charge_from = now }
}

// How much less than the log's reading at `now` the boat draws, with the listed loads off. One that
// was really off is already missing from that reading.
pub fn Advice.milliamps_saved(self, switchboard: Switchboard, now: Time) -> Int {
  @listed.sum(item => if switchboard.is_off(item.load.name, now) { 0 } else { item.load.milliamps })
}

// What would have flowed in a step of this current at `now`, with the listed loads off.
pub spec fn Advice.flow_if_followed(
  self,
  milliamps: Int,
  switchboard: Switchboard,
  now: Int,
) -> Int {
  flow(
    milliamps + @listed.sum(item => {
      if switchboard.has_off(item.load.name, now) { 0 } else { item.load.milliamps }
    })
  )
}

// What the credit should be after this step.
pub spec fn Advice.saved_after(
  self,
  before: Estimate,
  step: Step,
  counted_if_followed: Int,
) -> Int {
  if step.is_set_by_voltage { return 0 }
  spared = counted_if_followed - step.counted
  not_shown = step.after_counting - before.charge - step.counted
  max(min(@saved + spared - not_shown, step.estimate.capacity - step.estimate.charge), 0)
}

// Works out how much higher the monitor would read after this step, given what it would have
// counted with the listed loads off.
pub fn Advice.credit(edit self, before: Estimate, step: Step, counted_if_followed: Charge) {
  claim @listed == old @listed and @charge_from == old @charge_from
  claim @saved == (old self).saved_after(before, step, counted_if_followed)

  // The crew is never thought to have more than the battery holds, or than it would have counted.
  claim @saved == 0 or step.estimate.charge + @saved <= step.estimate.capacity
  claim if step.is_set_by_voltage { @saved == 0 }
  claim @saved == 0
    or step.after_counting + @saved <= before.charge + old @saved + counted_if_followed

  if step.is_set_by_voltage {
    @saved = 0
    return
  }

  // This goes by the count, since a display that has stopped at empty hides a drain.
  if_followed = before.charge + @saved + counted_if_followed

  // What doesn't fit in the battery isn't there to use later.
  room = step.estimate.capacity - step.estimate.charge
  @saved = max(min(if_followed - step.after_counting, room), 0)
}

// A crew that had followed the list would have set its display to the same figure.
pub fn Advice.restart_credit(edit self) {
  claim @saved == 0 and @listed == old @listed and @charge_from == old @charge_from

  @saved = 0
}
