// How the report explains the drift, by its events and their causes.
import server/scenarios
import ./helpers { lines_of_counts }
import ./main { expect_report }

test "a second gust doesn't hide the squall" with scenarios {
  log = """
    battery 400 10:00
    set both 100 of 400
    note 1 Squall
    32900 2900 128
    every 20 min
    31000 2500 128
    every 10 s
    32900 2900 128
    """

  expect_report(log, """
    CHARGE at each sunset and at the end, in Ah. Drift is old minus new.
                         old monitor       new estimator   drift  actual
    day 1 10:20  400.0 of 400.0 100%  96.4 of 400.0  24%  +303.6       -

    DRIFT by event
                  for      Ah  cause                        crew's note
    day 1 10:00  10 s  +300.0  old reset on a high voltage  Squall
    day 1 10:20  10 s    +3.6  old reset on a high voltage
                          0.0  1 smaller event
    in all             +303.6

    DRIFT by cause, in Ah
    old reset on a high voltage   +303.6
    the crew set a display           0.0

    ADVICE to have 50% left at sunrise
    Both would leave everything on for 0 of 0 nights.
    """)
}

test "two sets that cancel, 20 minutes apart, are both shown" with scenarios {
  log = """
    battery 400 10:00
    set old 250 of 400
    set new 350 of 400
    every 20 min
    32785 2500 128
    set old 350 of 400
    """

  expect_report(log, """
    CHARGE at each sunset and at the end, in Ah. Drift is old minus new.
                         old monitor        new estimator  drift  actual
    day 1 10:20  350.0 of 400.0  87%  350.0 of 400.0  87%    0.0       -

    DRIFT by event
                  for      Ah  cause                   crew's note
    day 1 10:00  10 s  -100.0  the crew set a display
    day 1 10:20  10 s  +100.0  the crew set a display
    in all                0.0

    DRIFT by cause, in Ah
    the crew set a display        0.0

    ADVICE to have 50% left at sunrise
    Both would leave everything on for 0 of 0 nights.
    """)
}

test "a reset that's repeated at each step is one event, until a step has none" with scenarios {
  log = """
    battery 400 10:00
    set both 100 of 400
    note 1 Squall
    {lines_of_counts(26_870, 2900, 6)}
    26870 2500 128
    26870 2900 128
    """

  expect_report(log, """
    CHARGE at each sunset and at the end, in Ah. Drift is old minus new.
                         old monitor       new estimator   drift  actual
    day 1 10:01  400.0 of 400.0 100%  99.2 of 400.0  24%  +300.8       -

    DRIFT by event
                   for      Ah  cause                        crew's note
    day 1 10:00  1 min  +300.6  old reset on a high voltage  Squall
                          +0.2  2 smaller events
    in all              +300.8

    DRIFT by cause, in Ah
    old reset on a high voltage   +300.8
    the crew set a display           0.0

    ADVICE to have 50% left at sunrise
    Both would leave everything on for 0 of 0 nights.
    """)
}
