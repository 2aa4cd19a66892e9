// These tests call the real C code, and pin down its faults as well as its virtues.
import ./charge { amp_hour }
import ./helpers { raw, steps_per_hour }
import ./sensors { Milliamps, Millivolts, RawReading, Sensors }

// Returns the charge and the capacity that the monitor shows after these readings.
fn OldMonitor.shows_after(edit self, readings: [RawReading]) -> (Int, Int) {
  last = @feed(Sensors.calibrate(readings)).last() else panic("there's a reading")
  (last.charge, last.capacity)
}

fn display_after(readings: [RawReading]) -> (Int, Int) {
  var monitor = OldMonitor.start(400)
  monitor.shows_after(readings)
}

test "it counts whole milliamp-hours, and 95% of what goes in" {
  expect display_after(raw(-36_100, 12_300, steps_per_hour)) == (364_000, 400_000)
  expect display_after(raw(-36_100, 12_300, steps_per_hour) + raw(36_100, 13_500, steps_per_hour)).0
    == 398_200
}

test "count agrees with the firmware at every current" {
  readings = List.filled_by(420_001, i => {
    Reading { milliamps: Milliamps(i - 210_000), millivolts: 12_500 }
  })

  var monitor = OldMonitor.start(400)
  for at, tick in monitor.feed(readings) {
    expect tick.step().counted == count(readings[at].milliamps)
  }
}

test "it loses a tiny drain" {
  expect display_after(raw(-350, 12_700, 24 * steps_per_hour)) == (400_000, 400_000)
}

test "its display stops at empty and at full" {
  expect display_after(raw(-150_000, 12_000, 3 * steps_per_hour)).0 == 0
  expect display_after(raw(10_000, 13_500, steps_per_hour)).0 == 400_000
}

test "one high reading resets it to full" {
  drained = raw(-36_100, 12_300, 5 * steps_per_hour)
  expect display_after(drained + raw(0, 14_195)).0 == 220_000
  expect display_after(drained + raw(0, 14_205)).0 == 400_000
}

test "one low reading teaches it a capacity, once after each reset" {
  drained = raw(-36_100, 12_300, 5 * steps_per_hour) + raw(0, 11_690)
  expect display_after(drained) == (220_000, 400_000)
  expect display_after(raw(0, 14_400) + drained) == (45_000, 225_000)
  expect display_after(raw(0, 14_400) + drained + drained) == (0, 225_000)
}

test "it remembers its count between batches, and reports each stage" {
  var monitor = OldMonitor.start(400)
  _ = monitor.feed(Sensors.calibrate(raw(-36_100, 12_300, steps_per_hour)))
  expect monitor.feed(Sensors.calibrate(raw(-36_100, 14_400)))[0].step() == Step {
    counted: -100 * milliamp_hour,
    after_counting: 363_900 * milliamp_hour,
    after_full_check: 400 * amp_hour,
    estimate: Estimate.at_start(400),
    is_set_by_voltage: true,
  }
}

test "at every charge, a step says whether the voltage set it" {
  millivolts: Millivolts = each(11_700, 11_701, 14_199, 14_200)
  for drawn in 0..=1000 {
    var monitor = OldMonitor.start(1)
    _ = monitor.feed([Reading { milliamps: 0, millivolts: 14_400 }])
    _ = monitor.feed(List.filled(drawn, Reading { milliamps: -360, millivolts: 12_500 }))  // 1 mAh

    step = monitor.feed([Reading { milliamps: 0, millivolts }])[0].step()
    expect step.is_set_by_voltage
      == (millivolts == 14_200 or (millivolts == 11_700 and drawn >= 250))
  }
}

test "it counts on from the figures that it's set to" {
  var monitor = OldMonitor.start(400)
  monitor.set(187_700, 323_400)
  expect monitor.shows_after(raw(-36_100, 12_300, steps_per_hour)) == (151_700, 323_400)
  expect monitor.shows_after(raw(0, 14_400)) == (323_400, 323_400)
}

test "once set, even to full, it learns nothing until it finds the battery full" {
  drained = raw(-36_100, 12_300, 5 * steps_per_hour) + raw(0, 11_690)
  var monitor = OldMonitor.start(400)
  _ = monitor.shows_after(raw(0, 14_400))
  monitor.set(400_000, 400_000)
  expect monitor.shows_after(drained) == (220_000, 400_000)
  expect monitor.shows_after(raw(0, 14_400) + drained) == (45_000, 225_000)
}

// A figure that broke Tick's rule would panic.
test "its charge stays within its capacity" (rated: RatedAmpHours, readings: List<Reading>) {
  var monitor = OldMonitor.start(rated)
  for tick in monitor.feed(readings) { expect tick.capacity <= rated * 1000 }
}
