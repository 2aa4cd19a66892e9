// Whole reports on logs that have `set` and `gap` lines.
import server/scenarios
import ./helpers { lines_of_counts }
import ./main { expect_report }

test "sets on either side of a sunset show in its row, and come before its advice" with scenarios {
  log = """
    battery 20 18:00
    set old 18 of 20
    load essential 6000 Pilot
    load optional 6000 Freezer
    load optional 12000 Heater
    note 1 From the last report
    sunset 18:10
    set new 11.5 of 16.0
    {lines_of_counts(28_842, 2465, 60)}
    """

  expect_report(log, """
    CHARGE at each sunset and at the end, in Ah. Drift is old minus new.
                       old monitor      new estimator  drift  actual
    day 1 18:00  18.0 of 20.0  90%  11.5 of 16.0  71%   +6.5       -
    day 1 18:10  14.0 of 20.0  70%   7.5 of 16.0  46%   +6.5       -

    DRIFT by event
                  for    Ah  cause                   crew's note
    day 1 18:00  10 s  +6.5  the crew set a display  From the last report
                        0.0  1 smaller event
    in all             +6.5

    DRIFT by cause, in Ah
    the crew set a display        +6.5

    ADVICE to have 50% left at sunrise
    day 1 18:00 to 18:10
      old  leave everything on
      new  18:00 switch off Freezer
    Both would leave everything on for 0 of 1 night.
    """)
}

test "being set to full isn't finding it full, for either monitor" with scenarios {
  log = """
    battery 20 12:00
    {lines_of_counts(32_785, 2856, 180)}
    set both 20 of 20
    {lines_of_counts(3209, 2465, 12)}
    3209 2325 128
    {lines_of_counts(32_785, 2420, 720)}
    """

  expect_report(log, """
    CHARGE at each sunset and at the end, in Ah. Drift is old minus new.
                       old monitor      new estimator  drift  actual
    day 1 14:32  13.5 of 20.0  67%  13.5 of 20.0  67%    0.0       -

    DRIFT by event
            for   Ah  cause  crew's note
    in all       0.0

    DRIFT by cause, in Ah
    the crew set a display        0.0

    ADVICE to have 50% left at sunrise
    Both would leave everything on for 0 of 0 nights.
    """)
}

test "a set starts the credit again, and comes before the advice at sunrise" with scenarios {
  log = """
    battery 20 18:00
    load essential 6000 Pilot
    load optional 6000 Freezer
    load optional 12000 Heater
    set both 13.5 of 20
    sunset 18:10
    {lines_of_counts(28_842, 2465, 30)}
    set new 11.2 of 20
    {lines_of_counts(28_842, 2465, 30)}
    set old 9.9 of 20
    """

  expect_report(log, """
    CHARGE at each sunset and at the end, in Ah. Drift is old minus new.
                       old monitor      new estimator  drift  actual
    day 1 18:00  13.5 of 20.0  67%  13.5 of 20.0  67%    0.0       -
    day 1 18:10   9.9 of 20.0  49%   9.2 of 20.0  46%   +0.7       -

    DRIFT by event
            for    Ah  cause             crew's note
                 +0.7  3 smaller events
    in all       +0.7

    DRIFT by cause, in Ah
    the crew set a display        +0.7

    ADVICE to have 50% left at sunrise
    day 1 18:00 to 18:10
      old  18:00 switch off Freezer
           18:10 charge the battery, as it's below the reserve
      new  18:00 switch off Freezer
           18:05 switch off Heater
    Both would leave everything on for 0 of 1 night.
    """)
}

test "a night ends within a gap, and the guess follows the switches" with scenarios {
  log = """
    battery 20 18:00
    load essential 6000 Pilot
    load optional 6000 Freezer
    load optional 12000 Heater
    set both 17.5 of 20
    sunset 18:20
    {lines_of_counts(28_842, 2465, 6)}
    note 40 Blown fuse
    gap 9
    off Freezer
    gap 15
    sunset 18:35
    gap 10
    {lines_of_counts(29_827, 2445, 3)}
    """

  expect_report(log, """
    CHARGE at each sunset and at the end, in Ah. Drift is old minus new.
                       old monitor      new estimator  drift  actual  guessed
    day 1 18:00  17.5 of 20.0  87%  17.5 of 20.0  87%    0.0       -      0.0
    day 1 18:25  17.1 of 20.0  85%   9.0 of 20.0  45%   +8.1       -      8.1
    day 1 18:35  17.0 of 20.0  84%   5.9 of 20.0  29%  +11.1       -     11.1

    DRIFT by event
                    for     Ah  cause                  crew's note
    day 1 18:01  34 min  +11.1  new allowed for a gap  Blown fuse
                           0.0  2 smaller events
    in all               +11.1

    DRIFT by cause, in Ah
    the crew set a display          0.0
    new allowed for a gap         +11.1

    ADVICE to have 50% left at sunrise
    day 1 18:00 to 18:20
      old  18:00 switch off Freezer
      new  18:00 switch off Freezer
    day 1 18:25 to 18:35
      old  leave everything on
      new  18:25 keep off Freezer
           18:25 switch off Heater
           18:25 charge the battery, as there's nothing more to switch off
    Both would leave everything on for 0 of 2 nights.
    """)
}

test "a gap interrupts the half hour of looking full, and a set doesn't" with scenarios {
  log = """
    battery 20 12:00
    load essential 6000 Pilot
    set both 10 of 20
    {lines_of_counts(32_785, 2836, 120)}
    gap 6
    {lines_of_counts(32_785, 2836, 174)}
    sunset 12:56
    {lines_of_counts(32_785, 2836, 6)}
    sunset 12:57
    {lines_of_counts(32_785, 2836, 6)}
    set new 5 of 10
    32785 2836 128
    """

  expect_report(
    log,
    """
      CHARGE at each sunset and at the end, in Ah. Drift is old minus new.
                         old monitor      new estimator  drift  actual  guessed
      day 1 12:55  10.0 of 20.0  50%   9.4 of 20.0  47%   +0.6       -      0.6
      day 1 12:56  10.0 of 20.0  50%  20.0 of 20.0 100%  -10.0       -      0.0
      day 1 12:57  10.0 of 20.0  50%  10.0 of 10.0 100%    0.0       -      0.0

      DRIFT by event
                    for     Ah  cause                         crew's note
      day 1 12:55  10 s  -10.6  new confirmed a full battery
      day 1 12:57  10 s  +15.0  the crew set a display
      day 1 12:57  10 s   -5.0  new confirmed a full battery
                          +0.6  1 smaller event
      in all               0.0

      DRIFT by cause, in Ah
      new confirmed a full battery  -15.6
      the crew set a display        +15.0
      new allowed for a gap          +0.6

      ADVICE to have 0% left at sunrise
      Both would leave everything on for 2 of 2 nights.
      """,
    reserve: 0,
  )
}

test "a gap stops the new estimator from learning, and not the old monitor" with scenarios {
  log = """
    battery 20 12:00
    load essential 60 Alarm
    {lines_of_counts(32_785, 2856, 180)}
    {lines_of_counts(3209, 2465, 12)}
    gap 1
    3209 2325 128
    {lines_of_counts(32_785, 2420, 720)}
    """

  expect_report(log, """
    CHARGE at each sunset and at the end, in Ah. Drift is old minus new.
                      old monitor      new estimator  drift  actual  guessed
    day 1 14:33  2.0 of 10.0  20%  13.5 of 20.0  67%  -11.5       -      0.0

    DRIFT by event
                  for     Ah  cause                     crew's note
    day 1 12:33  10 s  -11.5  old changed its capacity
                         0.0  1 smaller event
    in all             -11.5

    DRIFT by cause, in Ah
    old changed its capacity      -11.5
    new allowed for a gap           0.0

    ADVICE to have 50% left at sunrise
    Both would leave everything on for 0 of 0 nights.
    """)
}
