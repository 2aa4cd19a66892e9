import ./charge { amp_hour }
import ./passage { Passage }

test "a crossing's log can be read, and the battery never runs flat" {
  set_time_limit(120s)
  crossing = Passage.read(make_log(each(1, 2)))
  expect crossing.end() == landfall and crossing.notes.size == story.size
  expect crossing.loads.size == 10 and crossing.nights.size == 18
  for night in crossing.nights {
    expect night.actual is some(actual) and 100 * amp_hour < actual <= 310 * amp_hour
  }
}
