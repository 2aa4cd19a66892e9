import ./charge { milliamp_hour }
import ./helpers { hour }
import ./sensors { Millivolts }

fn Estimator.hold(edit self, milliamps: Milliamps, millivolts: Millivolts, readings: Int = 1) {
  for _ in 0..readings { _ = @update(Reading { milliamps, millivolts }) }
}

test "one milliamp for a month is counted exactly" {
  var estimator = Estimator(400)
  estimator.hold(-1, 12_700, 30 * 24 * hour)
  expect estimator.used == 720 * milliamp_hour
}

test "95% of a charge is kept, and none once the battery is full" {
  var estimator = Estimator(400)
  estimator.hold(-20_000, 12_500, hour)
  estimator.hold(1, 13_000, 100 * hour)
  expect estimator.used == 19_905 * milliamp_hour

  estimator.hold(20_000, 13_500, 2 * hour)
  estimator.hold(-1000, 12_700, hour)
  expect estimator.estimate().charge == 399 * amp_hour
}

test "a drain is still counted past empty" {
  var estimator = Estimator(100)
  estimator.hold(-60_000, 11_000, 2 * hour)
  expect estimator.estimate().charge == -20 * amp_hour
}
