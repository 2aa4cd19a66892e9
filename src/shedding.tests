import ./charge { amp_hour, gain, milliamp_hour }
import ./passage { Draw }
import ./sensors { seconds_per_step }
import ./ship_time { hour }

const boat: List<Load> = [
  Load { name: "Freezer", milliamps: 2000, is_essential: false },
  Load { name: "Autopilot", milliamps: 3000, is_essential: true },
  Load { name: "Fridge", milliamps: 1000, is_essential: false },
]

// The list for a ten-hour night with these loads off at sunset, and whether it's enough.
fn for_ten_hours(spare: Charge, off: [Str] = [], loads: [Load] = boat) -> (Text, Bool) {
  var advice = Advice(), switchboard = Switchboard()
  for name in off { switchboard.record(name, is_off: true, now: 0) }
  estimate = Estimate { charge: spare, capacity: 100 * amp_hour }
  advice.review(loads, switchboard, estimate, 0, 0, 10 * hour)
  (advice.listed.map(item => item.load.name).join(" "), advice.charge_from is none)
}

test "loads go in order, just as each stops fitting" {
  expect for_ten_hours(60 * amp_hour) == ("", true)
  expect for_ten_hours(60 * amp_hour - 1) == ("Freezer", true)
  expect for_ten_hours(40 * amp_hour) == ("Freezer", true)
  expect for_ten_hours(30 * amp_hour) == ("Freezer Fridge", true)
  expect for_ten_hours(30 * amp_hour - 1) == ("Freezer Fridge", false)
  expect for_ten_hours(-5 * amp_hour) == ("Freezer Fridge", false)
  expect for_ten_hours(-1, loads: []) == ("", false)
}

test "an optional load that's already off goes first, but only if the list needs it" {
  expect for_ten_hours(60 * amp_hour, ["Fridge"]) == ("", true)
  expect for_ten_hours(50 * amp_hour, ["Fridge"]) == ("Fridge", true)
  expect for_ten_hours(50 * amp_hour - 1, ["Fridge"]) == ("Fridge Freezer", true)
  expect for_ten_hours(50 * amp_hour, ["Fridge", "Freezer"]) == ("Freezer", true)
}

test "an essential load that's off is still budgeted for, and isn't listed" {
  expect for_ten_hours(30 * amp_hour - 1, ["Autopilot"]) == ("Freezer Fridge", false)
}

// A step in which a monitor only counts.
fn counting(before: Estimate, counted: Charge) -> Step {
  charge = before.charge + counted
  Step {
    counted,
    after_counting: charge,
    after_full_check: charge,
    estimate: Estimate { ..before, charge },
  }
}

// Runs a ten-hour night in which the 100 Ah battery supplies a steady current, and keeps 20 Ah.
fn advice_for(loads: [Load], at_sunset: Charge, milliamps: Int) -> Advice {
  var advice = Advice(), estimate = Estimate { charge: at_sunset, capacity: 100 * amp_hour }
  for now in 0..10 * hour by seconds_per_step {
    advice.review(loads, Switchboard(), estimate, 20, now, 10 * hour)
    step = counting(estimate, -milliamps * seconds_per_step * milliamp_second)
    advice.credit(estimate, step, gain(advice.milliamps_saved(Switchboard(), now) - milliamps))
    estimate = step.estimate
  }

  advice
}

fn Advice.timetable(self) -> Text {
  @listed.map(item => "{item.load.name} {ship_time.clock(item.at)}").join(", ")
}

test "what a load saves is credited, so the list doesn't grow in a night that goes to plan" {
  advice = advice_for(boat, 60 * amp_hour, 6000)
  expect advice.timetable() == "Freezer 00:00" and advice.charge_from is none
  expect advice.saved == 20 * amp_hour
}

test "the list grows when the boat draws more than was planned" {
  // It has 4 Ah in hand and loses 4 an hour. The freezer then buys 18 Ah, and the fridge 4.5.
  advice = advice_for(boat, 84 * amp_hour, 10_000)
  expect advice.timetable() == "Freezer 01:00, Fridge 05:30"
  expect advice.charge_from.map(time => ship_time.clock(time)) == "06:37"
}

test "a crew that follows the advice keeps its reserve, or is told to charge" (
  equipment: [(u8, Bool); 4],
  milliamp_hours: u16,
) {
  loads = List.filled_by(equipment.size, i => {
    (size, is_essential) = equipment[i]
    Load { name: "Load {i}", milliamps: Draw(1 + Int(size) * 10), is_essential }
  })

  at_sunset = 15 * amp_hour + Int(milliamp_hours) * milliamp_hour
  advice = advice_for(loads, at_sunset, loads.sum(load => load.milliamps))

  var at_sunrise = at_sunset - loads.sum(load => load.milliamps) * 10 * milliamp_hour
  for item in advice.listed {
    at_sunrise += item.load.milliamps * (10 * hour - item.at) * 1000
  }

  expect (at_sunrise >= 20 * amp_hour) == (advice.charge_from is none)
}
