import ./charge { Estimate }

test "bookings to one cause are one event, until it has been quiet for half an hour" {
  var events = Events {}
  events.book(:fractions, 0, 1)
  events.book(:old_limit, 10, 2)
  events.book(:fractions, 1800, 4)
  events.book(:fractions, 2000, 0)
  events.book(:fractions, 3610, 8)
  expect events.list == [
    Event { cause: :fractions, from: 0, to: 1810, drift: 5 },
    Event { cause: :old_limit, from: 10, to: 20, drift: 2 },
    Event { cause: :fractions, from: 3610, to: 3620, drift: 8 },
  ]
}

fn step(counted: Int, after_counting: Int, after_full_check: Int, charge: Int) -> Step {
  Step { counted, after_counting, after_full_check, estimate: Estimate { charge, capacity: 1000 } }
}

fn booked(old_step: Step, new_step: Step) -> List<(Cause, Int)> {
  var ledger = Ledger(500)
  ledger.record(0, old_step, new_step)
  ledger.events.list.map(event => (event.cause, event.drift))
}

test "each stage of a step is booked to its own cause" {
  expect booked(step(-10, 490, 1000, 900), step(-13, 487, 800, 750)) == [
    (:fractions, 3),
    (:old_reset, 510),
    (:new_reset, -313),
    (:old_learning, -100),
    (:new_learning, 50),
  ]
}

test "a count of nothing is a tiny drain only while discharging" {
  expect booked(step(0, 500, 500, 500), step(-3, 497, 497, 497)) == [(:tiny_drain, 3)]
  expect booked(step(0, 500, 500, 500), step(3, 503, 503, 503)) == [(:fractions, -3)]
}

test "fractions aren't blamed when a display has no room to move" {
  expect booked(step(10, 500, 500, 500), step(13, 513, 513, 513)) == [(:old_limit, -13)]
  expect booked(step(10, 510, 510, 510), step(13, 500, 500, 500)) == [(:new_limit, 10)]
  expect booked(step(10, 504, 504, 504), step(13, 500, 500, 500)) == [(:new_limit, 4)]
  expect booked(step(10, 500, 500, 500), step(13, 500, 500, 500)).is_empty()
}
