import ./charge { Estimate }

test "bookings to a gradual cause are one event, until it has been quiet for half an hour" {
  var events = Events {}
  events.book(:fractions, 0, 1)
  events.book(:old_limit, 10, 2)
  events.book(:fractions, 1800, 4)
  events.book(:fractions, 2000, 0)
  events.book(:fractions, 3610, 8)
  expect events.list == [
    Event { cause: :fractions, from: 0, to: 1810, drift: 5 },
    Event { cause: :old_limit, from: 10, to: 20, drift: 2 },
    Event { cause: :fractions, from: 3610, to: 3620, drift: 8 },
  ]
}

// The time since the last booking, at the edges of both rules.
table Wait             | seconds: Size {
  same_moment          | 0
  next_step            | 10
  one_quiet_step       | 20
  under_half_an_hour   | 1800
  a_quiet_half_an_hour | 1810
}

type SmallDrift = Int where -2 <= it <= 2

test "an event is just a run of one cause's bookings, with no pause that's long enough to end it" (
  bookings: List<(Wait, Bool, SmallDrift)>,
  other_cause: Cause,
) {
  cause = each(Cause.all)
  is_sudden = cause is :old_reset | :new_reset | :old_learning | :new_learning | :crew_setting
  var events = Events {}, now = 0, drift_at = Map<Int, Int>()
  for (wait, is_for_other, drift) in bookings {
    now += wait.seconds
    booked_to = if is_for_other { other_cause } else { cause }
    events.book(booked_to, now, drift)
    if booked_to == cause and drift != 0 { drift_at.get_or_insert(now, 0) += drift }
  }

  // The model visits every step, and counts those with nothing to book.
  var expected = List<Event>(), quiet_steps = 0
  for time in 0..=now by 10 {
    drift = drift_at.get(time) else {
      quiet_steps += 1
      continue
    }

    if expected.is_empty() or quiet_steps >= (if is_sudden { 1 } else { 180 }) {
      expected.push(Event { cause, from: time, to: time, drift: 0 })
    }

    edit event = expected[expected.size - 1]
    event.to = time + 10
    event.drift += drift
    quiet_steps = 0
  }

  expect events.list.filter(event => event.cause == cause) == expected
}

fn step(counted: Int, after_counting: Int, after_full_check: Int, charge: Int) -> Step {
  Step { counted, after_counting, after_full_check, estimate: Estimate { charge, capacity: 1000 } }
}

fn booked(old_step: Step, new_step: Step) -> List<(Cause, Int)> {
  var ledger = Ledger(500)
  ledger.record(0, old_step, new_step)
  ledger.events.list.map(event => (event.cause, event.drift))
}

test "each stage of a step is booked to its own cause" {
  expect booked(step(-10, 490, 1000, 900), step(-13, 487, 800, 750)) == [
    (:fractions, 3),
    (:old_reset, 510),
    (:new_reset, -313),
    (:old_learning, -100),
    (:new_learning, 50),
  ]
}

test "a count of nothing is a tiny drain only while discharging" {
  expect booked(step(0, 500, 500, 500), step(-3, 497, 497, 497)) == [(:tiny_drain, 3)]
  expect booked(step(0, 500, 500, 500), step(3, 503, 503, 503)) == [(:fractions, -3)]
}

test "fractions aren't blamed when a display has no room to move" {
  expect booked(step(10, 500, 500, 500), step(13, 513, 513, 513)) == [(:old_limit, -13)]
  expect booked(step(10, 510, 510, 510), step(13, 500, 500, 500)) == [(:new_limit, 10)]
  expect booked(step(10, 504, 504, 504), step(13, 500, 500, 500)) == [(:new_limit, 4)]
  expect booked(step(10, 500, 500, 500), step(13, 500, 500, 500)).is_empty()
}
