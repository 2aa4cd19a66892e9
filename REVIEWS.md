# Reviews

## 2027-01-07, after "Logs from a slower logger"
**No bug found.** Some limits could still hurt a user, and are listed below for the owner.

### What was tried
- 2,000 random logs against a separate model of the rules, in Python. They mixed intervals, gaps,
  sets, switches and nights, with ratings from 1 to 65535 Ah and reserves from 0 to 100%. The CHARGE
  table, the total drift and the advice all matched. The model doesn't book drift to causes.
- The 16 examples and the ticket's 8 cases, which all match.
- The made-up crossing at seven intervals from 1 to 60 minutes, each with up to ten choices of which
  reading is kept.
- The edges of `every`, `gap`, `set`, `note`, `sunset`, `--reserve` and `--seed`.
- Names in other scripts, with emoji and with invisible marks. A byte-order mark, CR LF, tabs,
  Latin-1, an empty log, one cut short and the same log twice.
- The log and the program through links, pipes, the program piped into itself, and a full disk.
- Five years of ten-second readings (4 s), and a year with 100 loads (3 s) or a note a minute (2 s).

### For the owner to decide
Worst first. In the logs, `/` separates lines, and `×8` repeats one. `HIGH` is `32900 2850 128`,
which is 14.2 V at 0.7 A.

1. **In a slow log, two brief rises reset the estimate to full.** SPEC.md says that a brief rise
   never does. `battery 400 10:00 / set both 100 of 400 / every 60 min / HIGH ×2` ends at 400.0 Ah,
   though each reading may have caught a surge of seconds. So does `every 15 min`, where one rise of
   15 minutes is enough. At ten seconds, 29 minutes of `HIGH` leaves 100.3. README.md names this.
   Should a reset take more than two readings?
2. **A load whose average is too high hides the word to charge.** README.md didn't name this.
   `battery 100 18:00 / load essential 3000 Pilot / load optional 6000 Fridge / every 60 min /
   sunset 06:00 / 31800 2485 128 ×11 / 26870 2485 128` says only to switch off the fridge. The whole
   boat draws 6 A there until the last hour, so the credit has the pilot running on nothing. If the
   fridge really draws 3 A, a crew that follows the list ends at 34%, for a reserve of 50%. With
   `3000` on its line, they're told to charge at 05:28. Should the report warn when the readings
   don't bear out the averages?
3. **A switch that wasn't logged does the same.** Take that log with `3000` for the fridge, and
   `31964 2485 128 ×12` for its readings. It ends at 40% with no word to charge. With `off Fridge`,
   it says to charge at 01:00. README.md names this.
4. **One low rest cuts the capacity, and two hourly readings make a rest.**
   `battery 400 10:00 / every 60 min / HIGH ×2 / 32457 2465 128 ×2` ends at 36.0 of 40.0 Ah. The
   next good measurement only brings it back to 220. A load that ran between the two readings
   wouldn't be seen, so its sag could do this too. README.md and NOTES.md name both parts.
5. **A slow log is rougher than README.md said.** Its figures hold only if the first reading of each
   interval is kept. Keep the second of every six, and the new estimate at sunset moves by 3.5 Ah at
   `every 1 min`, not 0.3. Other choices gave 10.8 Ah at 5 min, 12.8 at 10 min, 53 at 30 min and
   over 130 at 60 min, where one reading catches the kettle. README.md now has these figures.
6. **Carrying on from a slow log needs its `every` line again,** which README.md's steps left out,
   and now have. Without it, twelve hours of five-minute readings at 10 A count as 24 minutes:
   196.0 Ah for 80.0, with no warning until a second sunset.
7. **The old monitor's advice can fall short after a sag.** With `--reserve 15`,
   `battery 100 17:00 / load essential 1100 Pilot / load optional 4000 Fridge / HIGH / every 60 min /
   26213 2485 128 / sunset 06:00 / 31947 2485 128 ×8 / every 10 s / 22926 2300 128 / every 60 min /
   31947 2485 128 ×4` says only to switch off the fridge. A crew that does (`32604` for `31947`)
   sees 12% at sunrise. README.md names this.
8. **The old monitor's advice misses a gap's drain.** With the battery and loads of 3,
   `gap 720 / sunset 18:00` leaves it at 100% and with no word to charge, while the new one has 28%
   and says to. README.md names this.
9. **A sunset that's logged after its own sunrise makes a night of nearly a day.** That can happen
   in a polar summer, if the night falls within one reading. `battery 100 23:30`, the loads of 3 and
   `every 60 min / 31800 2485 128 / sunset 00:25` says to charge at 94%. The heading shows it, as
   `00:30 to 00:25`.
10. **An optional load can look like an essential one.** Beside an essential `Autopilot`, an optional
    `Auto pilot`, or `Autopilot` with a Cyrillic A, is accepted and listed to switch off. Each is a
    load of its own, so the essential one is never listed.

## 2027-01-07, a second look
**No bug found.** This review looked where the one above didn't, and has six more limits for the
owner.

### What was tried
- 3,000 random logs against a separate model of the drift, in Python. Every event's time, length,
  rounded Ah, cause and note matched, and so did each cause's total. All ten causes came up.
- 203 seeds of the made-up crossing. Each books the calm, the squall and the kettle to the right
  note, learns 318 to 329 Ah for the actual 310, and lists nothing essential.
- Carrying on from the report at noon on days 2, 3 and 4, against the whole log.
- Pairs of logs, in which the second crew follows the first one's advice.
- A year with an `every`, `gap`, `set` or switch at every reading, and ten years of hourly events
  with notes (each under 3 s). A month with 1,000 loads (5 s).
- Suspending the program for 70 s, and four runs at once, which all gave the same report. Killing
  either C process, losing main.foreign and closing standard input or output each gave an error, and
  no report.

### For the owner to decide
Worst first, with the logs written as above.

11. **Following the new estimator's list can leave it short, though rule 4 of NOTES.md says that it
    can't.** README.md names this as taken on trust by the proofs, but not under Limits.
    `battery 100 10:00 / load essential 300 Light / load optional 3000 Fridge / every 60 min /
    HIGH ×2 / 31964 2485 128 ×6 / sunset 06:00 / 32243 2400 128 ×12` says only to switch off the
    fridge. A crew that does (`off Fridge`, and `32736` for `32243`) lets the battery rest, so the
    estimator measures 53.3 Ah and ends at 37%, for a reserve of 50%. Only that crew's own log says
    to charge, at 20:00. A reset to full at night can do the same, if the crew's saving lifts the
    charging current past 2%: 42% in one trial. Should rule 4 name these exceptions?
12. **Carrying on from a report can lose the only chance to learn the capacity.** Cut the made-up
    crossing at noon on day 2, and carry on as README.md says. The calm then measures nothing, and
    the new estimator believes in 400 Ah until landfall. At day 9's sunset it shows 302.4 Ah for an
    actual 210.0, and says to leave everything on, which would leave about 36% at sunrise. The whole
    log says to switch off three loads. README.md gives the rule, but not this cost. A crew that
    starts a log each day would seldom learn any capacity.
13. **A rough gap hides the word to charge from the new estimator too.** `battery 100 18:00`, the
    loads of 3 and `sunset 06:00 / gap 720` says only to switch off the fridge. If the pilot really
    drew 6 A, a crew that does ends at 28%. README.md names this.
14. **A dead sensor is believed.** `battery 400 10:00 / every 5 min / 0 0 0 ×12` is an hour at 0 V,
    and takes 199.4 Ah off both displays. It isn't refused, marked as guessed or shown as drift.
    Should a reading that no battery could give be a mistake in the log?
15. **A night with no `sunset` line gets no advice, and no warning.**
    `battery 100 18:00 / every 60 min / 31800 2485 128 ×12` ends at 28%, with no word to charge. Only
    the count of nights and the missing CHARGE row show it.
16. **Joining events can hide what happened.** `battery 400 10:00 / set both 100 of 400 /
    note 1 Squall / 32900 2900 128 / 31000 2500 128 ×120` books +300.0 Ah to the squall. Add one more
    `32900 2900 128`, and it's a 20-minute event with no note. Two sets that cancel, of 100 Ah and 20
    minutes apart, print as `1 smaller event`. NOTES.md gives these rules.
