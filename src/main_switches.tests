// How the log's `off` and `on` lines change the report's advice.
import server/scenarios
import ./helpers { lines, lines_of_counts }
import ./main { expect_advice, small_boat }

test "a load that's off is kept off, and the crew is still told to charge" with scenarios {
  evening = """
    battery 10 18:00
    load essential 30000 Pilot
    load optional 30000 Fridge
    off Fridge
    sunset 18:07

    """

  log = evening + lines_of_counts(22_926, 2485, 42)
  expect_advice(log, """
    day 1 18:00 to 18:07
      old  18:00 keep off Fridge
           18:03 charge the battery, as there's nothing more to switch off
      new  18:00 keep off Fridge
           18:03 charge the battery, as there's nothing more to switch off
    Both would leave everything on for 0 of 1 night.
    """)
}

test "a listed load that's then logged off keeps its wording, and earns no more" with scenarios {
  evening = """
    battery 10 18:00
    load essential 15000 Pilot
    load optional 20000 Fridge
    load optional 10000 Cabin lights
    sunset 18:10

    """

  log = evening
    + lines_of_counts(25_391, 2485, 12)
    + "off Fridge\n"
    + lines_of_counts(26_870, 2485, 48)
  expect_advice(log, """
    day 1 18:00 to 18:10
      old  18:00 switch off Fridge
           18:06 switch off Cabin lights
           18:09 charge the battery, as there's nothing more to switch off
      new  18:00 switch off Fridge
           18:06 switch off Cabin lights
           18:09 charge the battery, as there's nothing more to switch off
    Both would leave everything on for 0 of 1 night.
    """)
}

test "a load to keep off stays listed, and earns credit, once it's logged on" with scenarios {
  evening = """
    battery 10 18:00
    load essential 15000 Pilot
    load optional 10000 Cabin lights
    load optional 20000 Fridge
    off Fridge
    sunset 18:10

    """

  log = evening
    + lines_of_counts(28_677, 2485, 18)
    + "on Fridge\n"
    + lines_of_counts(25_391, 2485, 42)
  expect_advice(log, """
    day 1 18:00 to 18:10
      old  18:00 keep off Fridge
      new  18:00 keep off Fridge
    Both would leave everything on for 0 of 1 night.
    """)
}

test "a load stays off through sunrise" with scenarios {
  evening = """
    battery 10 18:00
    load essential 10000 Pilot
    load optional 10000 Fans
    load optional 20000 Fridge
    sunset 18:03

    """

  log = evening
    + lines_of_counts(26_213, 2485, 6)
    + "off Fridge\n"
    + lines_of_counts(29_499, 2485, 18)
    + "sunset 18:13\n"
    + lines_of_counts(29_499, 2485, 54)
  expect_advice(log, """
    day 1 18:04 to 18:13
      old  18:04 keep off Fridge
      new  18:04 keep off Fridge
    Both would leave everything on for 1 of 2 nights.
    """)
}

test "a minute's loads to keep off come first, even if they were listed later" with scenarios {
  evening = """
    battery 10 18:00
    load essential 15000 Pilot
    load optional 10000 Fans
    load optional 10000 Freezer
    load optional 4000 Cabin lights
    sunset 18:10

    """

  log = evening
    + lines_of_counts(26_377, 2485, 2)
    + "off Cabin lights\n"
    + lines_of_counts(13_068, 2485, 1)
    + lines_of_counts(27_034, 2485, 3)
  expect_advice(log, """
    day 1 18:00 to 18:10, but the log ends at 18:01
      old  18:00 keep off Cabin lights
           18:00 switch off Fans
      new  18:00 keep off Cabin lights
           18:00 switch off Fans
    Both would leave everything on for 0 of 1 night.
    """)
}

test "switches on either side of a sunset come before its review" with scenarios {
  evening = """
    battery 10 18:00
    load essential 20000 Pilot
    load optional 10000 Satellite link
    load optional 10000 Fans
    load optional 4000 Cabin lights
    load optional 12000 Fridge
    off Fridge
    off Pilot
    sunset 18:10
    off cabin   LIGHTS
    off Fridge
    on Fans

    """

  log = evening + lines_of_counts(29_499, 2485, 6)
  expect_advice(
    log,
    """
      day 1 18:00 to 18:10, but the log ends at 18:01
        old  18:00 keep off Cabin lights, Fridge
             18:00 switch off Satellite link
        new  18:00 keep off Cabin lights, Fridge
             18:00 switch off Satellite link
      Both would leave everything on for 0 of 1 night.
      """,
    reserve: 40,
  )
}

test "a switch after the log's last reading counts in the last review" with scenarios {
  log = small_boat + "sunset 20:00\n" + lines(-190_000, 12_400, 4) + "off Fridge\n"
  expect_advice(log, """
    day 1 12:00 to 20:00, but the log ends at 12:00
      old  12:00 keep off Fridge
      new  12:00 keep off Fridge
    Both would leave everything on for 0 of 1 night.
    """)
}
