# Notes

## Open questions about the spec
- **Whose drift?** "Their drift" is read as the gap between the two displays, since that is all a
  boat can know. A made-up passage also knows the actual charge, which is shown beside them.
- **Does the old monitor choose loads itself?** The spec doesn't say. One rule chooses for both, so
  that any difference in advice comes from the estimates.
- **What would a crew that followed the advice have seen?** The log can't say, so "the estimate" in
  rule 4 is the monitor's own plus a credit for the listed loads (see below). That's too hopeful
  if the crew had already switched a load off, since its saving is then counted twice. The old
  monitor's can be too, after a sag, with a reserve of 20% or less.

## Rules that must always hold
1. A tiny steady drain is never lost: every fraction of charge is carried forward exactly.
2. A brief voltage rise never resets the new estimate to full.
3. Equipment marked essential is never on a list to switch off.
4. If I switch off what's listed, the estimate lasts until sunrise, or else I'm told to charge. I'm
   not asked to go further down the list than that takes.
5. The events that explain the drift add up to exactly the gap between the two displays.
6. A voltage sag under load never shrinks the capacity that the new estimator believes in.
7. Both monitors see the same readings, through the old monitor's calibration.

## Other rules
- Both monitors begin by assuming a full battery of the rated capacity.
- The new estimate goes below zero if more is drawn than it believes the battery holds. The old one
  stops at zero.
- The new estimator measures the capacity at most once after each confirmed full charge, and only
  when the rested voltage shows that 30% to 100% is gone. Steady means within 20 mV.
- It takes a lower measurement at once, and goes halfway to a higher one. The capacity stays between
  a tenth of the rating and all of it.
- Drift from one cause is one event, until that cause has been quiet for half an hour. Events under
  2 Ah are added up on one line. An event shows the latest note that covers all of it.
- Printed figures are rounded to 0.1 Ah, so they may not quite add up. Percentages are rounded down.
- The reserve is a share of the capacity that each monitor believes in.
- Advice is reviewed at every reading from sunset to sunrise, and counts on no charging. A load
  that's switched off stays off until sunrise. If it's the last reading that leaves a monitor short,
  nothing more is listed, and the crew is told at sunrise to charge.
- Advice takes the log to have been recorded with every load on, and credits a monitor with what its
  list has saved so far that night. The credit isn't carried to the next night, and isn't in the
  displays or the drift.
- The credit is what each monitor would itself have counted: 95% while charging, and whole mAh for
  the old one. It never takes a monitor past full.
- The credit starts again from nothing when a monitor takes its charge from the voltage: at a reset
  to full, or when the old one takes a sag to mean a fifth. A drain that the old display can't show,
  at empty, uses it up.
- Two loads can't share a name, even in another case, with other spacing or with invisible marks.
- A log has no gaps: time moves only by its readings.
