// When the crew really had each load off, as the log's `off` and `on` lines tell it.
import ./ship_time { Time }

data Switch { at: Time, is_off: Bool }

// A load goes by its name, as its `load` line spells it.
pub type Switchboard { by_name: Map<Text, List<Switch>> = Map() }
  claim every _, switches in @by_name { are_in_time_order(switches) }

spec fn are_in_time_order(switches: [Switch]) -> Bool {
  every i, switch in switches {
    every earlier in 0..i { switches[earlier].at <= switch.at }
  }
}

pub fn Switchboard.new() -> Switchboard { Switchboard {} }

// Every load begins on, and is then as its latest switch left it.
pub spec fn Switchboard.has_off(self, name: Str, time: Int) -> Bool {
  switches = @by_name.get(name) else return false
  switches.last_where(switch => switch.at <= time) is some(latest) and latest.is_off
}

// Whether the load is off for the review at this time, and for the step that follows it.
pub fn Switchboard.is_off(self, name: Str, time: Time) -> Bool {
  claim result == @has_off(name, time)

  switches = @by_name.get(name) else return false
  count = switches.partition_point(switch => switch.at <= time)
  count > 0 and switches[count - 1].is_off
}

pub fn Switchboard.record(edit self, name: Str, is_off: Bool, now: Time) {
  require (@by_name.get(name)?.last()?.at else now) <= now

  // It changes just this load, from now on.
  claim every other: Text {
    every time: Int {
      @has_off(other, time)
        == if other == name and time >= now { is_off } else { (old self).has_off(other, time) }
    }
  }

  @by_name.get_or_insert(name, []).push(Switch { at: now, is_off })
}
