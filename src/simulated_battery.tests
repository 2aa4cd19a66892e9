import ./helpers { steps_per_hour }
import ./sensors { Sensors }

test "the calibration recovers what was at the terminals" {
  amps = each(-125.0, -0.22, 0.0, 60.0)
  var rng = random.new(1)
  raw = Terminals { amps, volts: 12.5 }.sense(each(24.0, 31.0), edit rng)
  reading = Sensors.calibrate([raw])[0]
  expect (F64(reading.milliamps) - amps * 1000.0).abs() < 15.0
  expect (reading.millivolts - 12_500).abs() < 15
}

test "it sags under load, and takes less and less as it fills" {
  var battery = SimulatedBattery()
  for _ in 0..steps_per_hour { expect battery.run(-100.0).volts < 12.2 }
  expect (battery.amp_hours - 210.0).abs() < 0.001
  expect battery.run(60.0).amps == 60.0

  for _ in 0..6 * steps_per_hour { _ = battery.run(60.0) }
  expect battery.run(60.0) == Terminals { amps: 1.0, volts: 14.4 }
}
