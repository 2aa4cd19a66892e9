import ./charge { milliamp_hour }
import ./helpers { steps_per_hour, steps_per_minute }
import ./sensors { Milliamps, Millivolts }

fn Estimator.hold(edit self, milliamps: Milliamps, millivolts: Millivolts, steps: Int = 1) {
  for _ in 0..steps { _ = @update(Reading { milliamps, millivolts }, age: 0) }
}

test "one milliamp for a month is counted exactly" {
  var estimator = Estimator(400)
  estimator.hold(-1, 12_700, 30 * 24 * steps_per_hour)
  expect estimator.used == 720 * milliamp_hour
}

test "95% of a charge is kept, and none once the battery is full" {
  var estimator = Estimator(400)
  estimator.hold(-20_000, 12_500, steps_per_hour)
  estimator.hold(1, 13_000, 100 * steps_per_hour)
  expect estimator.used == 19_905 * milliamp_hour

  estimator.hold(20_000, 13_500, 2 * steps_per_hour)
  estimator.hold(-1000, 12_700, steps_per_hour)
  expect estimator.estimate().charge == 399 * amp_hour
}

test "a drain is still counted past empty" {
  var estimator = Estimator(100)
  estimator.hold(-60_000, 11_000, 2 * steps_per_hour)
  expect estimator.estimate().charge == -20 * amp_hour
}

fn half_empty() -> Estimator {
  var estimator = Estimator(400)
  estimator.hold(-20_000, 12_300, 10 * steps_per_hour)
  estimator
}

test "half an hour at a high voltage and a trickle is full, and not a step less" {
  var estimator = half_empty()
  estimator.hold(each(0, 8000), 14_100, 30 * steps_per_minute - 1)
  expect estimator.used > 195 * amp_hour

  estimator.hold(8000, 14_100)
  expect estimator.used == 0
}

test "brief voltage rises don't add up to a reset" {
  (milliamps, millivolts) = each((0, 14_099), (8001, 14_400), (-1, 14_400))
  var estimator = half_empty()
  for _ in 0..20 {
    estimator.hold(0, 15_000, 29 * steps_per_minute)
    estimator.hold(milliamps, millivolts)
  }

  expect estimator.used > 199 * amp_hour
}

// One reading from a slower logger, with no current.
fn Estimator.read_slowly(edit self, millivolts: Millivolts, steps: Int) {
  for age in 0..steps { _ = @update(Reading { milliamps: 0, millivolts }, age) }
}

test "one high reading is never a reset, however long it stands for" {
  steps = each(30 * steps_per_minute, steps_per_hour)
  var estimator = half_empty()
  for _ in 0..3 {
    estimator.read_slowly(14_700, steps)
    estimator.read_slowly(12_300, steps)
  }

  expect estimator.used == 200 * amp_hour
}

test "a rise that's over in under 15 minutes is no reset, though its last reading lasts an hour" {
  var estimator = half_empty()
  estimator.hold(0, 14_700, each(1, 15 * steps_per_minute - 1))
  estimator.read_slowly(14_700, steps_per_hour)
  expect estimator.used == 200 * amp_hour
}

test "at any steady interval under half an hour, full still takes just the half hour" {
  steps = each(1..30 * steps_per_minute)
  var estimator = half_empty()
  for at in 0..30 * steps_per_minute {
    expect estimator.used == 200 * amp_hour
    _ = estimator.update(Reading { milliamps: 0, millivolts: 14_400 }, age: at % steps)
  }

  expect estimator.used == 0
}

test "at a longer interval, the second high reading confirms a full battery at once" {
  var estimator = half_empty()
  estimator.read_slowly(14_400, each(30 * steps_per_minute, steps_per_hour))
  estimator.read_slowly(14_400, 1)
  expect estimator.used == 0
}

test "a battery that still takes a heavy charge isn't full" {
  var estimator = half_empty()
  estimator.hold(50_000, 14_400, 2 * steps_per_hour)
  expect estimator.used == 105 * amp_hour
}

const half_full_at_rest: Millivolts = 12_075

fn Estimator.fill_and_draw(edit self, amp_hours: Int) {
  @hold(0, 14_400, 30 * steps_per_minute)
  @hold(-10_000, 12_400, amp_hours * steps_per_hour / 10)
}

fn Estimator.capacity_in_amp_hours(self) -> Int { @estimate().capacity / amp_hour }

test "two hours of rest at half charge show the capacity" {
  var estimator = Estimator(400)
  estimator.fill_and_draw(146)
  estimator.hold(-2000, half_full_at_rest, 2 * steps_per_hour - 1)
  expect estimator.capacity_in_amp_hours() == 400

  estimator.hold(-2000, half_full_at_rest)
  expect estimator.estimate() == Estimate { charge: 150 * amp_hour, capacity: 300 * amp_hour }
}

test "it learns once for each full charge, and only half believes a rise" {
  var estimator = Estimator(400)
  estimator.fill_and_draw(150)
  estimator.hold(0, half_full_at_rest, 2 * steps_per_hour)
  estimator.hold(0, 11_800, 5 * steps_per_hour)
  expect estimator.capacity_in_amp_hours() == 300

  estimator.fill_and_draw(170)
  estimator.hold(0, half_full_at_rest, 5 * steps_per_hour)
  expect estimator.capacity_in_amp_hours() == 320
}

test "it learns nothing before it has seen the battery full" {
  var estimator = Estimator(400)
  estimator.hold(-10_000, 12_400, 15 * steps_per_hour)
  estimator.hold(0, half_full_at_rest, 5 * steps_per_hour)
  expect estimator.capacity_in_amp_hours() == 400
}

test "it learns nothing from a load, a charge, a shallow discharge or a voltage below empty" {
  (milliamps, millivolts) = each((-2001, 11_600), (201, 12_075), (0, 12_346), (0, 11_399))
  var estimator = Estimator(400)
  estimator.fill_and_draw(100)
  estimator.hold(milliamps, millivolts, 5 * steps_per_hour)
  expect estimator.capacity_in_amp_hours() == 400
}

test "a sag that wears off slowly after a heavy load isn't taken for a worn battery" {
  var estimator = Estimator(400)
  estimator.fill_and_draw(150)
  estimator.hold(-150_000, 11_500, 20 * steps_per_minute)
  for millivolts in 11_775..half_full_at_rest {
    estimator.hold(0, Millivolts(millivolts), steps_per_minute)
    expect estimator.capacity_in_amp_hours() == 400
  }
}

test "one reading under load starts the rest again, even at the same voltage" {
  var estimator = Estimator(400)
  estimator.fill_and_draw(150)
  estimator.hold(0, half_full_at_rest, 2 * steps_per_hour - 1)
  estimator.hold(-2001, half_full_at_rest)
  estimator.hold(0, half_full_at_rest, 2 * steps_per_hour - 1)
  expect estimator.capacity_in_amp_hours() == 400
}

test "a jump in the voltage starts the rest again" {
  var estimator = Estimator(400)
  estimator.fill_and_draw(150)
  estimator.hold(0, half_full_at_rest, 2 * steps_per_hour - 1)
  estimator.hold(0, half_full_at_rest + each(-21, 21))
  estimator.hold(0, half_full_at_rest, 2 * steps_per_hour - 1)
  expect estimator.capacity_in_amp_hours() == 400
}

test "the capacity stays between a tenth of the label's and all of it" {
  (drawn, capacity) = each((0, 40), (300, 400), (900, 400))
  var estimator = Estimator(400)
  estimator.fill_and_draw(drawn)
  estimator.hold(0, half_full_at_rest, 2 * steps_per_hour)
  expect estimator.capacity_in_amp_hours() == capacity
}

fn Estimator.set_to(edit self, charge: Int, capacity: Int, is_for_new: Bool = true) {
  @set(DisplaySetting {
    is_for_old: true,
    is_for_new,
    charge: charge * amp_hour,
    capacity: capacity * amp_hour,
  })
}

test "it counts on from the figures that it's set to" {
  var estimator = half_empty()
  estimator.set_to(187, 323)
  estimator.hold(-20_000, 12_300, steps_per_hour)
  expect estimator.estimate() == Estimate { charge: 167 * amp_hour, capacity: 323 * amp_hour }
}

test "once set, even to full, it measures nothing until it finds the battery full" {
  var estimator = Estimator(400)
  estimator.hold(0, 14_400, 30 * steps_per_minute)
  estimator.set_to(380, 380)
  estimator.hold(-10_000, 12_400, 15 * steps_per_hour)
  estimator.hold(0, half_full_at_rest, 5 * steps_per_hour)
  expect estimator.capacity_in_amp_hours() == 380

  estimator.fill_and_draw(150)
  estimator.hold(0, half_full_at_rest, 2 * steps_per_hour)
  expect estimator.capacity_in_amp_hours() == 300
}

test "a set doesn't interrupt the half hour of looking full" {
  var estimator = half_empty()
  estimator.hold(0, 14_400, 30 * steps_per_minute - 1)
  estimator.set_to(100, 300)
  estimator.hold(0, 14_400)
  expect estimator.estimate() == Estimate { charge: 300 * amp_hour, capacity: 300 * amp_hour }
}

test "setting the old monitor doesn't stop it from measuring" {
  var estimator = Estimator(400)
  estimator.fill_and_draw(150)
  estimator.set_to(10, 100, is_for_new: false)
  estimator.hold(0, half_full_at_rest, 2 * steps_per_hour)
  expect estimator.estimate() == Estimate { charge: 150 * amp_hour, capacity: 300 * amp_hour }
}

fn Estimator.wait_out_gap(edit self, milliamps: Size, steps: Int = 1) {
  for _ in 0..steps { _ = @allow_for_gap(milliamps) }
}

test "a gap's draw is counted exactly, even past empty" {
  var estimator = Estimator(1)
  estimator.wait_out_gap(1, 1001 * steps_per_hour)
  expect estimator.estimate()
    == Estimate { charge: -milliamp_hour, capacity: amp_hour, guessed: 1001 * milliamp_hour }
}

test "the half hour of looking full begins again after a gap, even with nothing on" {
  var estimator = half_empty()
  estimator.hold(0, 14_400, 30 * steps_per_minute - 1)
  estimator.wait_out_gap(0, each(1, steps_per_hour))
  estimator.hold(0, 14_400, 30 * steps_per_minute - 1)
  expect estimator.used == 200 * amp_hour

  estimator.hold(0, 14_400)
  expect estimator.used == 0
}

test "after a gap, it measures nothing until it confirms a full battery" {
  var estimator = Estimator(400)
  estimator.fill_and_draw(150)
  estimator.wait_out_gap(each(0, 1000))
  estimator.hold(0, half_full_at_rest, 5 * steps_per_hour)
  expect estimator.capacity_in_amp_hours() == 400

  estimator.fill_and_draw(150)
  estimator.hold(0, half_full_at_rest, 2 * steps_per_hour)
  expect estimator.capacity_in_amp_hours() == 300
}

test "a guess stands until the estimate is set or confirmed full" {
  var estimator = Estimator(400)
  estimator.wait_out_gap(5000, steps_per_hour)
  estimator.hold(50_000, 13_500, steps_per_hour)
  estimator.set_to(10, 100, is_for_new: false)
  expect estimator.used == 0 and estimator.estimate().guessed == 5 * amp_hour

  if each(true, false) {
    estimator.set_to(10, 100)
  } else {
    estimator.hold(0, 14_400, 30 * steps_per_minute)
  }

  expect estimator.estimate().guessed == 0
}
