// What the command refuses, with its words and its exit code.
import server/scenarios { CommandResult, run_command }
import ./main { with_tool }

// Nothing is printed but the message.
fn refusal(exit_code: u8, message: Str) -> CommandResult {
  CommandResult { exit_code, stderr: "battery-count: {message}\n" }
}

fn expect_mistake(log: [u8], message: Str) {
  with_tool(() => {
    expect run_command("replay -", input: log) == refusal(1, message)
  })
}

test "a wrong command line exits with 2" with scenarios {
  with_tool(() => {
    expect run_command("--help").stdout.contains("usage")
    expect run_command("").exit_code == 2
    expect run_command("passage --seed x").exit_code == 2
    expect run_command("replay --reserve 101").exit_code == 2
  })
}

test "a reserve of over 100% is refused, though the log is good" with scenarios {
  with_tool(() => {
    result = run_command("replay - --reserve 101", input: "battery 400 10:00\n")
    expect result.exit_code == 2 and result.stdout == "" and result.stderr.contains("--reserve")
  })
}

test "a log that's missing is named" with scenarios {
  name = each("x", "missing.log")
  with_tool(() => {
    expect run_command("replay {name}") == refusal(2, "\"{name}\": no such file or folder")
  })
}

test "a log that isn't UTF-8 is refused" with scenarios {
  expect_mistake([0xff], "the log isn't UTF-8")
}

test "a note with no time or text is refused, with the reason" with scenarios {
  expect_mistake("battery 400 18:00\nnote\n", "line 2: expected `note MINUTES TEXT`")
}

test "a switch of a misspelled load is refused, with the reason" with scenarios {
  log = "battery 100 18:00\nload essential 3000 Pilot\nload optional 3000 Fridge\n"
    + "31799 2485 128\noff Frige\n32292 2485 128\n"
  expect_mistake(log, "line 5: no earlier `load` line has this name")
}

test "a repeated name is refused, at a line that counts comments and blanks" with scenarios {
  log = "# Ship's log\nbattery 400 18:00\n\n"
    + "load essential 180 Masthead light\nload optional 180 MASTHEAD   light\n"
  expect_mistake(log, "line 5: another load has this name")
}

test "a comma in a load's name is refused, with the reason" with scenarios {
  log = "battery 100 18:00\nload essential 3000 Autopilot\n"
    + "load optional 3000 Radar, Autopilot\nsunset 06:00\n"
  expect_mistake(log, "line 3: a load's name can't have a comma, as it would read as two")
}

test "a capacity under a tenth of the rating is refused, with the reason" with scenarios {
  log = "battery 400 10:00\nset both 40 of 40\nset new 30 of 39.9\n"
  expect_mistake(log, "line 3: the capacity has to be from a tenth of the rating to all of it")
}

test "a gap of more than a day is refused, with the reason" with scenarios {
  log = "battery 400 10:00\nload essential 2200 Autopilot\ngap 1440\ngap 1441\n"
  expect_mistake(log, "line 4: expected `gap MINUTES`, with a whole number from 1 to 1440")
}

test "a wrong `every` line is refused, with the reason" with scenarios {
  bad_interval = "the interval has to be a multiple of ten seconds, from ten seconds to an hour"
  bad_every = "expected `every NUMBER s|min`, with a whole number in digits"
  (log, message) = each(
    ("every 25 s\n", "line 2: {bad_interval}"),
    ("every 60 min\n32736 2525 128\nevery 61 min\n", "line 4: {bad_interval}"),
    ("load essential 6000 Autopilot\nevery 60\n", "line 3: {bad_every}"),
  )

  expect_mistake("battery 20 08:00\n{log}", message)
}

test "a dead sensor is refused, with its line and the advice to write a gap" with scenarios {
  reason = "a voltage count outside 1000 to 4000 means a faulty sensor, "
    + "so write a `gap` line for that time"
  (log, line_number) = each(
    ("every 5 min\n" + "0 0 0\n".repeat(12), 3),
    ("0 1000 128\n65535 4000 128\n32785 4001 128\n", 4),
    ("32785 1000 0\n32785 999 128\n", 3),
  )

  expect_mistake("battery 400 10:00\n{log}", "line {line_number}: {reason}")
}
