# Battery Count at Sea

Runs a new charge estimator beside a boat's older C battery monitor. It replays a passage through
both, traces the drift between them to particular events, and lists which loads each would switch
off before sunrise.

Build it with `stet build`, which needs a C compiler. Keep tmp/main.foreign beside the program.

    tmp/main replay                                # a made-up Atlantic crossing
    tmp/main passage --seed 7 > crossing.log       # its log, with other weather
    tmp/main replay crossing.log --reserve 40      # keep 40% at sunrise, in place of 50%

On the made-up crossing, the 400 Ah battery has worn down to 310 Ah. A calm lets the new estimator
measure that. A squall then fools the old monitor into reading full, and a kettle halves its
capacity. These lines are from the report:

    day 8 16:40     10 s   +57.6  old reset on a high voltage  A squall spins up the wind generator
    day 13 05:30    10 s  -215.2  old changed its capacity     Electric kettle on the inverter

    day 9 18:10 to 06:20
      old  leave everything on
      new  18:10 switch off Satellite link, Cabin fans, Freezer

It exits with 1 for a mistake in the log, 2 for a wrong option or an unreadable file, and 3 if
output was lost.

## The two monitors
Both use the old calibration in firmware/calibration.c, and keep 95% of a charging current. Currents
given in percent are shares of the rated capacity, so 2% is 8 A for 400 Ah.

| | Old (firmware/monitor.c) | New (src/estimator.stet) |
|-|-|-|
| Counting | Whole mAh every ten seconds, so under 360 mA is nothing | Exact |
| Full | One reading of 14.2 V or more | Half an hour at 14.1 V or more, taking 0 to 2% |
| Capacity | One reading of 11.7 V or less means a fifth is left | Measured after two hours at a steady voltage, drawing at most 0.5% |

## The log
A log is lines of text, with spaces between the fields. Blank lines and those that begin with # are
skipped. `replay -` reads it from standard input.

| Line | Meaning |
|-|-|
| `battery 400 10:00` | The rated Ah, and the time of the first reading. It comes first. |
| `load essential 2200 Autopilot` | Equipment, with its average mA at night. Loads come before the readings. |
| `load optional 1300 Fridge` | Optional loads are switched off in the order that they're listed. |
| `32785 2500 128` | Ten seconds' raw counts: shunt (to 65535), voltage (to 4095) and temperature (to 255). |
| `sunset 06:20 306072` | The sun sets now, and rises at 06:20. The actual charge in mAh is optional. |
| `note 4 Kettle on` | The crew's note on the next 4 minutes. |

## What's proved
- The new estimator counts every calibrated drain exactly, down to 1 mA, even past empty. It counts
  exactly 95% of a charge, until the battery is full.
- It resets to full exactly when the last half hour of readings all looked full. Otherwise, what it
  counts as used moves by the current alone.
- Its capacity never changes on a reading that draws more than 0.5%.
- Neither monitor's list ever holds a load that's marked essential.
- Each choice of loads follows the crew's order, and stops as soon as the spare charge would last.
  It says that it isn't enough exactly when it wouldn't last with every optional load off.
- The drift events add up to exactly the gap between the two estimates, whatever the C returns.

Only tested: all of the C, feeding both monitors the same readings, the capacity that's learned and
the rest that it waits for, which cause and event each drift is booked to, how advice builds up
through a night, reading the log, printing the report, and the made-up passage.

Checked on every call: the C runs in a sandbox, and has to return one result for each reading,
within range. Arithmetic that overflowed would stop the program.
