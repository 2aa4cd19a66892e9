// Whole reports on logs from a slower logger.
import server/scenarios
import ./helpers { lines_of_counts }
import ./main { expect_report }

test "a tiny drain is counted for each hour that its reading stands for" with scenarios {
  log = """
    battery 20 08:00
    every 60 min
    {lines_of_counts(32_736, 2525, 10)}
    """

  expect_report(log, """
    CHARGE at each sunset and at the end, in Ah. Drift is old minus new.
                       old monitor      new estimator  drift  actual
    day 1 18:00  20.0 of 20.0 100%  17.0 of 20.0  85%   +3.0       -

    DRIFT by event
                  for    Ah  cause                  crew's note
    day 1 08:00  10 h  +3.0  old lost a tiny drain
    in all             +3.0

    DRIFT by cause, in Ah
    old lost a tiny drain         +3.0

    ADVICE to have 50% left at sunrise
    Both would leave everything on for 0 of 0 nights.
    """)
}

test "the interval can change, and holds through a gap" with scenarios {
  log = """
    battery 20 08:00
    every 30 s
    load essential 6000 Autopilot
    {lines_of_counts(26_870, 2485, 4)}
    every 120 s
    29827 2485 128
    gap 30
    29827 2485 128
    every 10 s
    {lines_of_counts(26_870, 2485, 6)}
    """

  expect_report(log, """
    CHARGE at each sunset and at the end, in Ah. Drift is old minus new.
                       old monitor      new estimator  drift  actual  guessed
    day 1 08:37  17.0 of 20.0  85%  14.0 of 20.0  69%   +3.0       -      3.0

    DRIFT by event
                    for    Ah  cause                  crew's note
    day 1 08:04  30 min  +3.0  new allowed for a gap
                          0.0  2 smaller events
    in all               +3.0

    DRIFT by cause, in Ah
    new allowed for a gap         +3.0

    ADVICE to have 50% left at sunrise
    Both would leave everything on for 0 of 0 nights.
    """)
}

test "a night ends within one slow reading" with scenarios {
  log = """
    battery 20 22:00
    load essential 6000 Autopilot
    load optional 12000 Freezer
    load optional 6000 Fridge
    set both 13.5 of 20
    every 15 min
    sunset 22:10
    28842 2465 128
    31799 2465 128
    """

  expect_report(log, """
    CHARGE at each sunset and at the end, in Ah. Drift is old minus new.
                       old monitor      new estimator  drift  actual
    day 1 22:00  13.5 of 20.0  67%  13.5 of 20.0  67%    0.0       -
    day 1 22:30   6.1 of 20.0  30%   6.0 of 20.0  30%   +0.1       -

    DRIFT by event
            for    Ah  cause            crew's note
                 +0.1  1 smaller event
    in all       +0.1

    DRIFT by cause, in Ah
    old dropped fractions         +0.1
    the crew set a display         0.0

    ADVICE to have 50% left at sunrise
    day 1 22:00 to 22:10
      old  22:00 switch off Freezer
      new  22:00 switch off Freezer
    Both would leave everything on for 0 of 1 night.
    """)
}

test "advice is reviewed every ten seconds within a slow reading" with scenarios {
  log = """
    battery 20 22:00
    load essential 6000 Autopilot
    load optional 12000 Freezer
    load optional 6000 Fridge
    set both 14.5 of 20
    every 4 min
    sunset 22:10
    28842 2465 128
    off Fridge
    25884 2465 128
    29827 2465 128
    """

  expect_report(log, """
    CHARGE at each sunset and at the end, in Ah. Drift is old minus new.
                       old monitor      new estimator  drift  actual
    day 1 22:00  14.5 of 20.0  72%  14.5 of 20.0  72%    0.0       -
    day 1 22:12   8.9 of 20.0  44%   8.9 of 20.0  44%    0.0       -

    DRIFT by event
            for   Ah  cause            crew's note
                 0.0  1 smaller event
    in all       0.0

    DRIFT by cause, in Ah
    the crew set a display        0.0

    ADVICE to have 50% left at sunrise
    day 1 22:00 to 22:10
      old  22:05 keep off Fridge
           22:06 switch off Freezer
      new  22:05 keep off Fridge
           22:06 switch off Freezer
    Both would leave everything on for 0 of 1 night.
    """)
}

test "slow readings confirm a full battery" with scenarios {
  log = """
    battery 20 12:00
    set both 18.5 of 20
    every 2 min
    {lines_of_counts(32_785, 2836, 30)}
    """

  expect_report(log, """
    CHARGE at each sunset and at the end, in Ah. Drift is old minus new.
                       old monitor      new estimator  drift  actual
    day 1 13:00  18.5 of 20.0  92%  20.0 of 20.0 100%   -1.5       -

    DRIFT by event
            for    Ah  cause            crew's note
                 -1.5  1 smaller event
    in all       -1.5

    DRIFT by cause, in Ah
    new confirmed a full battery  -1.5
    the crew set a display         0.0

    ADVICE to have 50% left at sunrise
    Both would leave everything on for 0 of 0 nights.
    """)
}
