# Notes

## Open questions about the spec
None.

## Rules that must always hold
1. A tiny steady drain is never lost: every fraction of charge is carried forward exactly.
2. A brief voltage rise never resets the new estimate to full, however long its reading stands for.
   Besides the half hour of looking full, a reset takes two readings at least 15 minutes apart that
   looked full, as did all between them.
3. Equipment marked essential is never listed, to switch off or to keep off.
4. If I keep off and switch off what's listed, and otherwise do as the log says, the estimate has
   the reserve at sunrise, or I'm told to charge. That holds where the battery is found full,
   measured and set just as in the log, through sets and gaps too. No saving is counted twice.
5. The events that explain the drift add up to exactly the difference between the two displays,
   through sets and gaps too.
6. A voltage sag under load never shrinks the capacity that the new estimator believes in.
7. Both monitors see the same readings, through the old monitor's calibration.
8. A load is never listed to switch off while an unlisted optional load is already off, or when the
   list so far is enough without it.
9. A gap never raises the new estimate, and never helps to confirm a full battery.
10. The new estimator never measures capacity from a count that includes a gap or a set figure.
11. Each reading's current is counted for exactly its interval, and the clock neither gains nor
    loses time.
12. No report is made from a voltage count outside 1000 to 4000.
13. Every midnight within the log is in a logged night or is named, never both.

## Other rules
These are the ones that neither SPEC.md nor README.md gives.

### The log
- The numbers in `set`, `gap` and `every` lines take no sign, and nor does a time of day. The others
  may have one. Leading zeros are allowed.
- `off` and `on` ignore invisible marks in a name. Only the plain comma, `,`, is refused in one.
- A reading with any mistake besides a faulty sensor's voltage, such as a count that's too large for
  its converter, is refused for that first. A voltage count below zero is blamed on the sensor.

### The displays
- The old display stops at zero, though the new one goes below it.
- The new estimator measures the capacity at most once after each confirmed full charge, and only
  when the rested voltage shows that 30% to 100% is gone. Steady means within 20 mV of the rest's
  first reading. It takes a lower measurement at once, and goes halfway to a higher one. The capacity
  stays between a tenth of the rating and all of it.
- Neither a `set` nor an `every` line interrupts a rest or the half hour of looking full, so the very
  next reading can overrule a `set`. Being set to full isn't finding it full.

### The advice
- A load stays listed until sunrise, with its time and wording, whatever the log says later, and even
  if a later load would have been enough alone.
- If it's the last step, or a `set` at sunrise, that leaves a monitor short, nothing more is listed,
  and the crew is told at sunrise to charge.
- The credit is what each monitor would itself have counted, at the log's voltages: 95% while
  charging, and whole mAh for the old one. In a gap, the new one earns it and the old one just keeps
  it. It never takes a monitor past full, and isn't in the displays or the drift.
- The credit starts again from nothing when a monitor is set, resets to full or, as the old one does,
  takes a sag to mean a fifth. A drain that the old display can't show, at empty, uses it up.
- A minute has at most one `keep off` line and then one `switch off` line, each in the order listed.

### The drift and the report
- Drift from one cause is one event, until that cause has been quiet for half an hour. But for each
  monitor's reset to full, each one's change of capacity and the crew's setting, an event ends at the
  first ten-second step with nothing to book to that cause.
- A `set` line's net change to the drift is booked to `the crew set a display`, as a ten-second
  event, and a gap's to `new allowed for a gap`. The report has each of those rows, and the `guessed`
  column, only if the log has that kind of line, even one that changed nothing.
- Events under 2 Ah are added up on one line. An event shows the latest note that covers all of it.
- Printed figures are rounded to 0.1 Ah, so they may not quite add up. Percentages, times and
  durations are rounded down.
