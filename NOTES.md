# Notes

## Open questions about the spec
None.

## Rules that must always hold
1. A tiny steady drain is never lost: every fraction of charge is carried forward exactly.
2. A brief voltage rise never resets the new estimate to full, however long its reading stands for.
   Besides the half hour of looking full, a reset takes two readings at least 15 minutes apart that
   looked full, as did all between them.
3. Equipment marked essential is never listed, to switch off or to keep off.
4. If I keep off and switch off what's listed, and otherwise do as the log says, the estimate has
   the reserve at sunrise, or I'm told to charge. That holds where the battery is found full,
   measured and set just as in the log, through sets and gaps too. No saving is counted twice.
5. The events that explain the drift add up to exactly the difference between the two displays,
   through sets and gaps too.
6. A voltage sag under load never shrinks the capacity that the new estimator believes in.
7. Both monitors see the same readings, through the old monitor's calibration.
8. A load is never listed to switch off while an unlisted optional load is already off, or when the
   list so far is enough without it.
9. A gap never raises the new estimate, and never helps to confirm a full battery.
10. The new estimator never measures capacity from a count that includes a gap or a set figure.
11. Each reading's current is counted for exactly its interval, and the clock neither gains nor
    loses time.
12. No report is made from a voltage count outside 1000 to 4000.
13. Every midnight within the log is in a logged night or is named, never both.

## Other rules
- Both monitors begin by assuming a full battery of the rated capacity, unless they're set.
- The new estimate goes below zero if more is drawn than it believes the battery holds. The old one
  stops at zero.
- The new estimator measures the capacity at most once after each confirmed full charge, and only
  when the rested voltage shows that 30% to 100% is gone. Steady means within 20 mV.
- It takes a lower measurement at once, and goes halfway to a higher one. The capacity stays between
  a tenth of the rating and all of it.
- A drain of up to 0.5% of the rating is rest, and not a load, so a low measurement there is
  believed.
- Drift is the difference between the two displays. A made-up passage shows the actual charge too.
- Drift from one cause is one event, until that cause has been quiet for half an hour. But for each
  monitor's reset to full, each one's change of capacity and the crew's setting, an event ends at the
  first ten-second step with nothing to book to that cause.
- Events under 2 Ah are added up on one line. An event shows the latest note that covers all of it.
- Printed figures are rounded to 0.1 Ah, so they may not quite add up. Percentages, times and
  durations are rounded down.
- The reserve is a share of the capacity that each monitor believes in.
- Advice is reviewed every ten seconds from sunset to sunrise, in a gap too, and counts on no
  charging. If it's the last step, or a `set` at sunrise, that leaves a monitor short, nothing more
  is listed, and the crew is told at sunrise to charge.
- One rule chooses the loads for both monitors.
- The forecast budgets for every load that isn't listed, even one that's off, essential or not.
- A list that's too short takes first the optional loads that are off at that moment, in the crew's
  order, and then those that are on, in the crew's order. It stops once that's enough. An earlier
  load isn't taken back because a later one would have been enough alone.
- A load that was off when it was listed prints as `keep off`. A minute has at most one `keep off`
  line and then one `switch off` line, each in the order listed.
- An empty list prints as `leave everything on`, even if the log has a load off.
- A load stays listed until sunrise, with its time and wording, whatever the log says later.
- Advice credits a monitor with what its list has saved so far that night. A listed load earns
  credit only while the log has it on. The credit isn't carried to the next night, and isn't in the
  displays or the drift.
- The credit is what each monitor would itself have counted: 95% while charging, and whole mAh for
  the old one. It never takes a monitor past full.
- The credit takes it that a crew that followed the advice would have seen the log's voltages.
- The credit starts again from nothing when a monitor takes its charge from the voltage: at a reset
  to full, or when the old one takes a sag to mean a fifth. A drain that the old display can't show,
  at empty, uses it up.
- Two loads can't share a name, even in another case, with other spacing or with invisible marks.
  `off` and `on` match names in the same way. Only the plain comma, `,`, is refused in a name.
- A monitor that's set learns no capacity until it next finds the battery full. Being set to full
  isn't finding it full.
- A `set` doesn't interrupt the half hour of looking full, so the very next reading can overrule it.
- A `set` starts that monitor's credit again from nothing. Its listed loads stay listed.
- A `set` comes before that moment's advice, even at sunrise, and shows in that moment's sunset row,
  whichever line comes first.
- Each `set` line's net change to the drift is booked to `the crew set a display`, as a ten-second
  event. The clock doesn't move.
- In a gap, the old monitor stays as it was, with its credit. The new estimator counts each load
  that's logged on at its average, booked to `new allowed for a gap`, and its list earns credit.
- After a gap, the half hour of looking full begins again, and the new estimator measures no
  capacity until it next confirms a full battery.
- `guessed` is what gaps have taken off the new estimate since it was last set or confirmed full.
  Charging doesn't bring it down, even to 100%.
- The report has the `guessed` column, and each of those two causes, only if the log has that kind
  of line, even one that changed nothing.
- The numbers in `set`, `gap` and `every` lines take no sign. Leading zeros are allowed.
- An `every` line changes only the readings after it. It doesn't interrupt the half hour of looking
  full, or a rest.
- The two hours of rest go by the clock, so two readings at `every 60 min` can make them.
- A voltage count below zero is blamed on the sensor too. A reading with any other mistake, such as
  a count that's too large for its converter, is refused for that first.
