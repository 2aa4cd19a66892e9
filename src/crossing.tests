import ./charge { amp_hour }
import ./log_reader { read_passage }
import ./replay { Replay }

test "a crossing's log can be read, and the battery never runs flat" {
  set_time_limit(120s)
  crossing = read_passage(make_log(each(1, 2)))
  expect crossing.end() == landfall and crossing.notes.size == story.size
  expect crossing.loads.size == 10 and crossing.nights.size == 18
  for night in crossing.nights {
    expect night.actual is some(actual) and 100 * amp_hour < actual <= 310 * amp_hour
  }
}

test "the log has all but a light and the gas alarm off for just the calm" {
  set_time_limit(120s)
  log = make_log(1)
  expect log.count("\noff ") == 8 and log.count("\non ") == 8

  crossing = read_passage(log)
  (from, to) = (2 * day + 20 * hour, 3 * day + 6 * hour)
  for load in crossing.loads {
    goes_off = load.name is not "Masthead light" | "Gas alarm"
    expect [from - 10, from, to - 10, to].map(time => crossing.switchboard.is_off(load.name, time))
      == [false, goes_off, goes_off, false]
  }
}

test "the calm teaches the new estimator, and the squall and the kettle fool the old monitor" {
  set_time_limit(120s)
  for watch in Replay.of(read_passage(make_log(each(1, 2))), 40).watches {
    day_number = watch.night.sunset / day + 1
    actual = watch.night.actual else panic("a made-up passage knows the actual charge")
    new_error = watch.at_sunset.new_estimator.charge - actual
    old_error = watch.at_sunset.old_monitor.charge - actual
    if day_number >= 4 { expect new_error.abs() < 25 * amp_hour }
    if day_number is 8 | 9 { expect old_error > 130 * amp_hour }
    if day_number == 12 { expect old_error > 0 }
    if day_number >= 13 { expect old_error < -80 * amp_hour }
  }
}
