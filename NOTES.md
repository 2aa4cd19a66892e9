# Notes

## Open questions about the spec
- **Whose drift?** "Their drift" is read as the gap between the two displays, since that is all a
  boat can know. A made-up passage also knows the actual charge, which is shown beside them.
- **Does the old monitor choose loads itself?** The spec doesn't say. One rule chooses for both, so
  that any difference in advice comes from the estimates.

## Rules that must always hold
1. A tiny steady drain is never lost: every fraction of charge is carried forward exactly.
2. A brief voltage rise never resets the new estimate to full.
3. Equipment marked essential is never on a list to switch off.
4. If I switch off what's listed, the estimate lasts until sunrise, or else I'm told to charge. I'm
   not asked to go further down the list than that takes.
5. The events that explain the drift add up to exactly the gap between the two displays.
6. A voltage sag under load never shrinks the capacity that the new estimator believes in.
7. Both monitors see the same readings, through the old monitor's calibration.
