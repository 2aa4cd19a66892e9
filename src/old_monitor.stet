// The boat's old battery monitor. old_monitor.c answers the port by running firmware/monitor.c.
import ./charge { Charge, Estimate, RatedAmpHours, Step, gain, milliamp_hour }
import ./estimator_rules { flow }
import ./sensors { Reading }

pub foreign type OldMonitor

// The firmware's figures for one step, in whole milliamp-hours.
pub data Tick {
  counted: i32,
  after_counting: i32,
  after_full_check: i32,
  charge: i32,
  capacity: i32,
  is_set_by_voltage: Bool,
} where 0 <= charge <= capacity and capacity > 0

pub port Firmware {
  OldMonitor.start(rated: RatedAmpHours) -> OldMonitor

  OldMonitor.set(edit self, charge_milliamp_hours: i32, capacity_milliamp_hours: i32)

  OldMonitor.feed(edit self, readings: [Reading]) -> List<Tick>
    guarded claim result.size == readings.size
}

// The firmware takes its figures in whole milliamp-hours.
pub fn OldMonitor.set_display(edit self, display: Estimate) {
  @set(i32(display.charge / milliamp_hour), i32(display.capacity / milliamp_hour))
}

// What the firmware would count for one step of this current.
pub fn count(milliamps: Int) -> Charge {
  claim result == whole_milliamp_hours(flow(milliamps))

  gain(milliamps) / milliamp_hour * milliamp_hour
}

// Drops the fraction, in either direction.
pub spec fn whole_milliamp_hours(charge: Int) -> Int { charge - charge % 3_600_000 }

pub fn Tick.step(self) -> Step {
  Step {
    counted: Int(@counted) * milliamp_hour,
    after_counting: Int(@after_counting) * milliamp_hour,
    after_full_check: Int(@after_full_check) * milliamp_hour,
    estimate: Estimate {
      charge: Int(@charge) * milliamp_hour,
      capacity: Int(@capacity) * milliamp_hour,
    },
    is_set_by_voltage: @is_set_by_voltage,
  }
}
