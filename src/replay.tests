import ./charge { amp_hour, milliamp_hour }
import ./drift { Cause }
import ./helpers { hour, lines }

fn replayed(log: Str) -> Replay { Replay.of(Passage.read("battery 400 18:00\n{log}"), 40) }

test "both monitors get the calibrated current, across batches" {
  // This is 5914 counts below the zero, which is 35,993 mA.
  displays = replayed("26871 2470 128\n".repeat(11 * hour) + lines(0, 12_300, hour)).displays
  expect displays.new_estimator.charge == 400 * amp_hour - 11 * 35_993 * milliamp_hour
  expect displays.old_monitor.charge == 400 * amp_hour - 11 * hour * 99 * milliamp_hour
}

test "a sunset sees just the readings before it, even at either end of the log" {
  log = "sunset 19:00\n{lines(-36_100, 12_300, hour)}sunset 20:00\n"
    + "{lines(-36_100, 12_300, hour)}sunset 06:00\n"
  charges = replayed(log).watches.map(watch => watch.at_sunset.old_monitor.charge / amp_hour)
  expect charges == [400, 364, 328]
}

fn drift_in_amp_hours(log: Str) -> List<(Cause, Int)> {
  replayed(log).ledger.events.list.map(event => (event.cause, event.drift / amp_hour))
}

test "each of the old firmware's faults is named" {
  expect drift_in_amp_hours(lines(-220, 12_700, 10 * hour)) == [(:tiny_drain, 2)]
  expect drift_in_amp_hours(lines(-700, 12_700, 10 * hour)) == [(:fractions, 3)]

  drained = lines(-36_010, 12_300, 5 * hour)
  expect drift_in_amp_hours(drained + lines(0, 14_700)) == [(:fractions, 0), (:old_reset, 180)]
  expect drift_in_amp_hours(lines(0, 14_700) + drained + lines(0, 11_600))
    == [(:fractions, 0), (:old_learning, -175)]
}
