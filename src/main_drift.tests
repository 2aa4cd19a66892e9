// How the report explains the drift, by its events and their causes.
import server/scenarios
import ./helpers { lines_of_counts }
import ./main { expect_report }

test "the old monitor sits at empty while the new estimate goes below zero" with scenarios {
  log = """
    battery 20 08:00
    every 60 min
    31306 2405 128
    31306 2405 128
    31306 2405 128
    """

  expect_report(log, """
    CHARGE at each sunset and at the end, in Ah. Drift is old minus new.
                      old monitor      new estimator  drift  actual
    day 1 11:00  0.0 of 20.0   0%  -7.0 of 20.0 -36%   +7.0       -

    DRIFT by event
                    for    Ah  cause                     crew's note
    day 1 10:13  46 min  +7.0  old sat at full or empty
                          0.0  1 smaller event
    in all               +7.0

    DRIFT by cause, in Ah
    old sat at full or empty      +7.0

    ADVICE to have 50% left at sunrise
    Both would leave everything on for 0 of 0 nights.
    """)
}

test "the new estimate sits at full while the old monitor goes on charging" with scenarios {
  log = """
    battery 100 08:00
    set old 50 of 100
    set new 95 of 100
    every 60 min
    34417 2706 128
    34417 2706 128
    """

  expect_report(log, """
    CHARGE at each sunset and at the end, in Ah. Drift is old minus new.
                        old monitor        new estimator  drift  actual
    day 1 10:00  68.7 of 100.0  68%  100.0 of 100.0 100%  -31.3       -

    DRIFT by event
                    for     Ah  cause                   crew's note
    day 1 08:00    10 s  -45.0  the crew set a display
    day 1 08:31  88 min  +13.8  new sat at full
                          -0.1  1 smaller event
    in all               -31.3

    DRIFT by cause, in Ah
    old dropped fractions          -0.1
    new sat at full               +13.8
    the crew set a display        -45.0

    ADVICE to have 50% left at sunrise
    Both would leave everything on for 0 of 0 nights.
    """)
}

test "a lower capacity is believed at once, and a higher one by half" with scenarios {
  log = """
    battery 400 01:00
    every 60 min
    32785 2886 128
    32785 2886 128
    24569 2425 128
    24569 2425 128
    24569 2425 128
    note 120 First calm
    32785 2420 128
    32785 2420 128
    sunset 08:10
    32785 2886 128
    32785 2886 128
    18819 2405 128
    18819 2405 128
    note 120 Second calm
    32785 2420 128
    32785 2420 128
    """

  expect_report(
    log,
    """
      CHARGE at each sunset and at the end, in Ah. Drift is old minus new.
                           old monitor        new estimator   drift  actual
      day 1 08:00  251.0 of 400.0  62%  150.5 of 300.5  50%  +100.5       -
      day 1 14:00  230.1 of 400.0  57%  150.5 of 320.5  46%   +79.6       -

      DRIFT by event
                    for      Ah  cause                         crew's note
      day 1 07:59  10 s   +99.5  new measured the capacity     First calm
      day 1 08:00  10 s  +149.0  old reset on a high voltage
      day 1 09:00  10 s  -150.0  new confirmed a full battery
      day 1 13:59  10 s   -20.0  new measured the capacity     Second calm
                           +1.0  2 smaller events
      in all              +79.6

      DRIFT by cause, in Ah
      old dropped fractions           +1.0
      old reset on a high voltage   +149.0
      new confirmed a full battery  -150.0
      new measured the capacity      +79.5

      ADVICE to have 0% left at sunrise
      Both would leave everything on for 1 of 1 night.
      """,
    reserve: 0,
  )
}

test "an event shows the latest note that covers it, and not one that has ended" with scenarios {
  log = """
    battery 400 10:00
    note 180 Rough weather
    every 30 min
    26870 2465 128
    note 1 Squall
    every 10 s
    32785 2946 128
    every 30 min
    29827 2465 128
    every 10 s
    32785 2946 128
    """

  expect_report(log, """
    CHARGE at each sunset and at the end, in Ah. Drift is old minus new.
                         old monitor        new estimator  drift  actual
    day 1 11:00  400.0 of 400.0 100%  373.0 of 400.0  93%  +27.0       -

    DRIFT by event
                  for     Ah  cause                        crew's note
    day 1 10:30  10 s  +17.8  old reset on a high voltage  Squall
    day 1 11:00  10 s   +9.0  old reset on a high voltage  Rough weather
                        +0.2  1 smaller event
    in all             +27.0

    DRIFT by cause, in Ah
    old dropped fractions          +0.2
    old reset on a high voltage   +26.8

    ADVICE to have 50% left at sunrise
    Both would leave everything on for 0 of 0 nights.
    """)
}

test "a second gust doesn't hide the squall" with scenarios {
  log = """
    battery 400 10:00
    set both 100 of 400
    note 1 Squall
    32900 2900 128
    every 20 min
    31000 2500 128
    every 10 s
    32900 2900 128
    """

  expect_report(log, """
    CHARGE at each sunset and at the end, in Ah. Drift is old minus new.
                         old monitor       new estimator   drift  actual
    day 1 10:20  400.0 of 400.0 100%  96.4 of 400.0  24%  +303.6       -

    DRIFT by event
                  for      Ah  cause                        crew's note
    day 1 10:00  10 s  +300.0  old reset on a high voltage  Squall
    day 1 10:20  10 s    +3.6  old reset on a high voltage
                          0.0  1 smaller event
    in all             +303.6

    DRIFT by cause, in Ah
    old reset on a high voltage   +303.6
    the crew set a display           0.0

    ADVICE to have 50% left at sunrise
    Both would leave everything on for 0 of 0 nights.
    """)
}

test "two sets that cancel, 20 minutes apart, are both shown" with scenarios {
  log = """
    battery 400 10:00
    set old 250 of 400
    set new 350 of 400
    every 20 min
    32785 2500 128
    set old 350 of 400
    """

  expect_report(log, """
    CHARGE at each sunset and at the end, in Ah. Drift is old minus new.
                         old monitor        new estimator  drift  actual
    day 1 10:20  350.0 of 400.0  87%  350.0 of 400.0  87%    0.0       -

    DRIFT by event
                  for      Ah  cause                   crew's note
    day 1 10:00  10 s  -100.0  the crew set a display
    day 1 10:20  10 s  +100.0  the crew set a display
    in all                0.0

    DRIFT by cause, in Ah
    the crew set a display        0.0

    ADVICE to have 50% left at sunrise
    Both would leave everything on for 0 of 0 nights.
    """)
}

test "a reset that's repeated at each step is one event, until a step has none" with scenarios {
  log = """
    battery 400 10:00
    set both 100 of 400
    note 1 Squall
    {lines_of_counts(26_870, 2900, 6)}
    26870 2500 128
    26870 2900 128
    """

  expect_report(log, """
    CHARGE at each sunset and at the end, in Ah. Drift is old minus new.
                         old monitor       new estimator   drift  actual
    day 1 10:01  400.0 of 400.0 100%  99.2 of 400.0  24%  +300.8       -

    DRIFT by event
                   for      Ah  cause                        crew's note
    day 1 10:00  1 min  +300.6  old reset on a high voltage  Squall
                          +0.2  2 smaller events
    in all              +300.8

    DRIFT by cause, in Ah
    old reset on a high voltage   +300.8
    the crew set a display           0.0

    ADVICE to have 50% left at sunrise
    Both would leave everything on for 0 of 0 nights.
    """)
}
