# Battery Count at Sea

Runs a new charge estimator beside a boat's older C battery monitor. It replays a passage through
both, traces the drift between them to particular events, and lists which loads each would switch
off before sunrise.

Build it with `stet build`, which needs a C compiler. Keep tmp/main.foreign beside the program.

    tmp/main replay                                # a made-up Atlantic crossing
    tmp/main passage --seed 7 > crossing.log       # its log, with other weather
    tmp/main replay crossing.log --reserve 40      # keep 40% at sunrise, in place of 50%

On the made-up crossing, the 400 Ah battery has worn down to 310 Ah. A calm, with eight loads logged
off, lets the new estimator measure that. A squall then fools the old monitor into reading full, and
a kettle halves its capacity. These lines are from the report:

    day 8 16:40     10 s   +57.6  old reset on a high voltage  A squall spins up the wind generator
    day 13 05:30    10 s  -215.2  old changed its capacity     Electric kettle on the inverter

    day 3 18:10 to 06:20
      old  18:10 switch off Satellite link
      new  18:10 switch off Satellite link
           22:00 keep off Cabin fans, Freezer, Cabin lights, Fridge
    day 9 18:10 to 06:20
      old  leave everything on
      new  18:10 switch off Satellite link, Cabin fans, Freezer

It exits with 1 for a mistake in the log, 2 for a wrong option or an unreadable file, and 3 if
output was lost. A closed pipe, as after `| head`, ends it quietly with 141.

## The two monitors
Both use the old calibration in firmware/calibration.c, and keep 95% of a charging current. Currents
given in percent are shares of the rated capacity, so 2% is 8 A for 400 Ah.

| | Old (firmware/monitor.c) | New (src/estimator.stet) |
|-|-|-|
| Counting | Whole mAh every ten seconds, so under 360 mA is nothing | Exact |
| Full | One reading of 14.2 V or more | Half an hour at 14.1 V or more, taking 0 to 2% |
| Capacity | One reading of 11.7 V or less means a fifth is left | Measured after two hours at a steady voltage, drawing at most 0.5% |

## The log
A log is lines of text, with spaces between the fields. Blank lines and those that begin with # are
skipped. `replay -` reads it from standard input.

| Line | Meaning |
|-|-|
| `battery 400 10:00` | The rated Ah, and the time of the first reading. It comes first. |
| `load essential 2200 Autopilot` | Equipment, with its average mA at night. Loads come before the readings, and a name has no comma. |
| `load optional 1300 Fridge` | Optional loads are given up in this order, but those that are already off go first. |
| `32785 2500 128` | Ten seconds' raw counts: shunt (to 65535), voltage (to 4095) and temperature (to 255). |
| `off Fridge`, `on Fridge` | The crew really switched this load, from the next reading on. |
| `sunset 06:20 306072` | The sun sets now, and rises at 06:20. The actual charge in mAh is optional. |
| `note 4 Kettle on` | The crew's note on the next 4 minutes. |

Every load begins on, and stays as logged, also through sunrise. `off` and `on` name a load from an
earlier line, in any case and with any spacing, and it's no mistake if the load is already that way.
Lines between the same two readings take effect in order, and all before the advice at that moment.
They never change the displays or the drift.

## Limits
- **A switch that wasn't logged is still credited twice.** If a listed load was really off and the
  log doesn't say so, the advice may fail to say to charge.
- **The old monitor's advice can fall short after a sag.** A crew that followed it would have taught
  it a smaller capacity than the log did. With a reserve of 20% or less, it can then end short with
  no word to charge: 12% for 15%, in one trial.
- **One low rest can cut the capacity to a tenth.** The new estimator believes the measurement, so
  2 A at a steady 12.3 V, for two hours after a full charge, takes 400 Ah down to 40.

## What's proved
These hold for every log that's accepted, whatever the C returns.

**The displays**
- Every reading is calibrated once, in order, and both monitors get exactly those results.
- At each sunset and at the end, the old display is the firmware's latest answer, and the new one is
  what src/estimator_rules.stet gives for the readings so far. No night is skipped.
- The new estimator counts every calibrated drain exactly, down to 1 mA, even past empty. It counts
  exactly 95% of a charge, until the battery is full.
- It resets to full exactly when the last half hour of readings all looked full. Otherwise, what it
  counts as used moves by the current alone.
- Its capacity changes only after two hours in which no reading drew more than 0.5%, and the voltage
  moved by no more than 40 mV. When it changes, and to what, is as NOTES.md says.
- The drift events add up to exactly the gap between the two estimates.

**The advice**
- Neither monitor's list ever holds a load that's marked essential, or the same load twice. A load
  is only optional if its line says so. No two loads have the same name, and no name has a comma.
- Each load on a list was the first unlisted optional one that was off at the time, or if none was
  off, the first that was on. It's marked to keep off exactly if it was off. So nothing is listed to
  switch off while an unlisted optional load is off.
- After every reading of a night, each monitor has either said to charge, or its estimate and its
  credit would leave the reserve at sunrise, with every unlisted load running. A listed load earns
  credit only while the log has it on.
- Judged the same way, a review adds a load only if the list so far is too short. It says to charge
  only if every optional load is listed and that isn't enough, or if it's short at sunrise.
- If the new estimator doesn't say to charge, a crew that has each listed load off from its time,
  and otherwise does as the log says, has the reserve at sunrise, by the new estimator's count. That
  takes every switch to have been logged, and the crew's battery to be found full, and measured, as
  the log's was.

**Where the proofs stop.** They begin at the log as it has been read, and end at the figures and
lists that the report is printed from. They say nothing of how near an estimate is to the actual
charge. The old monitor's credit is proved to follow the rule in NOTES.md, but not to match what its
display would have shown. That's only tested, against the real firmware, on nights with no sag.

Only tested: all of the C, the stages that the old monitor reports within a reading, which cause and
event each drift is booked to, the rest of reading the log (including which load an `off` or `on`
line switches, and when), printing the report, and the made-up passage.

Checked on every call: the C runs in a sandbox, and has to return one result for each reading,
within range. Arithmetic that overflowed would stop the program.
