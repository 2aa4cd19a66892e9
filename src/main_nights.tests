// What the report says of each night, and of one whose sunset wasn't logged.
import server/scenarios { run_command }
import ./helpers { lines, lines_of_counts, steps_per_hour }
import ./main { expect_advice, expect_report, small_boat, with_tool }

test "a night is quiet only if neither monitor has anything to say" with scenarios {
  with_tool(() => {
    // With no optional loads, all that a monitor can say is to charge. Only the new one sees 300
    // mA.
    log = "battery 1 12:00\nsunset 13:00\n{lines(-300, 12_700, steps_per_hour)}sunset 14:00\n"
      + lines(-300, 12_700, steps_per_hour)
    expect run_command("replay -", input: log).stdout.ends_with("""
      ADVICE to have 50% left at sunrise
      day 1 13:00 to 14:00
        old  leave everything on
        new  13:40 charge the battery, as there's nothing more to switch off
      Both would leave everything on for 1 of 2 nights.

      """)
  })
}

test "a night that the log doesn't finish isn't called quiet" with scenarios {
  with_tool(() => {
    report = run_command("replay -", input: small_boat + "sunset 13:00\n").stdout
    expect report.ends_with("""
      day 1 12:00 to 13:00, but the log ends at 12:00
        old  leave everything on
        new  leave everything on
      Both would leave everything on for 0 of 1 night.

      """)
  })
}

test "a shortfall in the night's last reading is reported at sunrise" with scenarios {
  with_tool(() => {
    // The next night may begin at the very same time.
    next_night = each("", "sunset 13:30\n")
    night = "sunset 13:00\n" + lines(-6000, 12_500, steps_per_hour - 1) + lines(-190_000, 12_000)
    report = run_command("replay - --reserve 94", input: small_boat + night + next_night).stdout
    expect report.contains("""
      day 1 12:00 to 13:00
        old  13:00 charge the battery, as it's below the reserve
        new  13:00 charge the battery, as it's below the reserve

      """)
  })
}

test "a night with no sunset is named, and isn't counted" with scenarios {
  expect_report(
    "battery 100 18:00\nevery 60 min\n{lines_of_counts(31_800, 2485, 12)}",
    """
      CHARGE at each sunset and at the end, in Ah. Drift is old minus new.
                          old monitor       new estimator  drift  actual
      day 2 06:00  30.9 of 100.0  30%  28.1 of 100.0  28%   +2.8       -

      DRIFT by event
                    for    Ah  cause                  crew's note
      day 1 18:00  12 h  +2.8  old dropped fractions
      in all             +2.8

      DRIFT by cause, in Ah
      old dropped fractions         +2.8

      ADVICE to have 50% left at sunrise
      day 2 00:00 has no advice, as no sunset was logged
      Both would leave everything on for 0 of 0 nights.
      """,
  )
}

test "a midnight in a gap is named, but not one at a sunrise or the log's ends" with scenarios {
  log = """
    battery 100 00:00
    load essential 3000 Pilot
    load optional 3000 Fridge
    every 60 min
    {lines_of_counts(32_785, 2500, 42)}
    sunset 06:00
    {lines_of_counts(32_785, 2500, 24)}
    sunset 00:00
    {lines_of_counts(32_785, 2500, 29)}
    gap 120
    {lines_of_counts(32_785, 2500, 23)}
    """

  expect_advice(log, """
    day 2 00:00 has no advice, as no sunset was logged
    day 2 18:00 to 06:00
      old  18:00 switch off Fridge
      new  18:00 switch off Fridge
    day 5 00:00 has no advice, as no sunset was logged
    Both would leave everything on for 1 of 2 nights.
    """)
}
