# Battery Count at Sea

This program helps a sailor judge how far to trust the battery display, and what to switch off so
that the battery lasts the night. A boat's old monitor adds up the current that flows in and out,
but it loses small drains, and one surge or sag in the voltage can fool it.

You give the program a log of the sensors' readings. It replays that through the old monitor's own C
code and through a new charge estimator. Its report shows what each would display, which events
drove them apart, and which loads each would have you switch off before sunrise.

## Replay a log of your own
Run `stet build`, which needs a C compiler. It writes the program to tmp/main, and a folder,
tmp/main.foreign, that has to stay beside it. Then save these lines as night.log:

```log
battery 100 21:00
load essential 3000 Autopilot
load optional 2000 Fridge
load optional 1000 Cabin lights
set both 70 of 100
every 60 min
31800 2485 128
note 60 Gusts spin up the wind generator
32900 2900 128
off Cabin lights
sunset 03:00 64000
31963 2465 128
31963 2465 128
31963 2465 128
31963 2465 128
```

This boat has a 100 Ah battery and three loads, whose average draws are in mA. The log begins at
21:00, with both displays set to 70 Ah, and has one reading an hour. A reading is the raw counts
from the shunt, the voltage sensor and the thermometer, so the first means a drain of 6 A at 12.4 V.
The second catches a gust, at 14.5 V. The crew then switches the cabin lights off, and the sun sets
until 03:00. Replay the log with this command:

```sh
tmp/main replay night.log
```

It prints this report:

```report
CHARGE at each sunset and at the end, in Ah. Drift is old minus new.
                     old monitor       new estimator  drift  actual
day 1 23:00  100.0 of 100.0 100%  64.7 of 100.0  64%  +35.3    64.0
day 2 03:00   81.3 of 100.0  81%  44.7 of 100.0  44%  +36.6       -

DRIFT by event
              for     Ah  cause                        crew's note
day 1 22:00  10 s  +35.8  old reset on a high voltage  Gusts spin up the wind generator
                    +0.9  3 smaller events
in all             +36.6

DRIFT by cause, in Ah
old lost a tiny drain           0.0
old dropped fractions          +1.5
old sat at full or empty       -0.7
new sat at full                 0.0
old reset on a high voltage   +35.8
new confirmed a full battery    0.0
old changed its capacity        0.0
new measured the capacity       0.0
the crew set a display          0.0

ADVICE to have 50% left at sunrise
day 1 23:00 to 03:00
  old  leave everything on
  new  23:00 keep off Cabin lights
       23:00 switch off Fridge
Both would leave everything on for 0 of 1 night.
```

### How to read the report
**CHARGE** shows each monitor's charge, out of the capacity that it believes the battery has. The
`drift` is the old charge minus the new. The `actual` column repeats the true charge from the
`sunset` line, if you know it, and otherwise has a dash. It's only there to compare with, and neither
monitor uses it. Here the old monitor reads full at sunset, when the battery really holds 64 Ah.

**DRIFT by event** says when the displays moved apart, for how long, by how much and why, with the
crew's note on that time. Here the gust made the old monitor reset to full. **DRIFT by cause** adds
up the same drift for each reason.

**ADVICE** says what each monitor would tell you to do, and when, to have the *reserve* left at
sunrise. That's half of the capacity that it believes in, unless you choose another share, as with
`--reserve 40`. A finished night on which neither has anything to say is only counted, in the last
line.

| The advice | What it means |
|-|-|
| `switch off` | The load was on at that time. Switch it off until sunrise. |
| `keep off` | The log already had the load off at that time. Leave it off until sunrise. |
| `charge the battery` | Switching off isn't enough to keep the reserve. |
| `leave everything on` | The monitor asks for nothing, even if the log has a load off. |

The program exits with 1 for a mistake in the log, with 2 for a wrong option or an unreadable file,
and with 3 if output was lost. A closed pipe, as after `| head`, ends it quietly with 141.

### A longer example
The program can also make up an Atlantic crossing:

    tmp/main replay                                # replay the made-up crossing
    tmp/main passage --seed 7 > crossing.log       # write its log, with other weather
    tmp/main replay crossing.log --reserve 40      # keep 40% at sunrise

On that crossing, the 400 Ah battery has worn down to 310 Ah. A calm, with eight loads logged off,
lets the new estimator measure that. A squall on day 8 then fools the old monitor into reading full,
and a kettle on day 13 halves its capacity.

## The two monitors
Both begin by assuming a full battery of the rated capacity. Both use the old calibration in
firmware/calibration.c, work in steps of ten seconds, and keep 95% of a charging current. Currents
given in percent are shares of the rated capacity, so 2% is 8 A for 400 Ah.

| | Old (firmware/monitor.c) | New (src/estimator.stet) |
|-|-|-|
| Counting | Whole mAh every ten seconds, so under 360 mA is nothing | Exact |
| Full | One reading of 14.2 V or more | Half an hour at 14.1 V or more, taking 0 to 2%, and readings at least 15 minutes apart |
| Capacity | One reading of 11.7 V or less means a fifth is left | Measured after two hours at a steady voltage, drawing at most 0.5% |

One reading may have caught a surge, so it never confirms a full battery for the new estimator,
however long it stands for. At `every 30 min` or more, it waits for the second one that looks full.

### How loads are chosen
One rule serves both monitors, and each begins a night with an empty list. Every ten seconds until
sunrise, it forecasts the charge that will be left then. It counts on no charging, and on every
unlisted load drawing its average, even one that's off, since that may come on again.

If the forecast is short of the reserve, it lists optional loads until there's enough. It takes
first those that are already off, and then those that are on, each in the order of the `load` lines.
It never lists an essential load. If all the optional ones aren't enough, it says to charge.

The log's crew may not have followed that advice, so the forecast adds a *credit*, which is the
charge that the list would have saved so far that night. Each listed load earns it at the average on
its `load` line, and only while the log has it on.

## The log's format
A log is lines of text, with spaces between the fields. Blank lines and those that begin with # are
skipped. `replay -` reads it from standard input.

| Line | Meaning |
|-|-|
| `battery 400 10:00` | The rated Ah, and the time at which the log begins. It comes first. |
| `load essential 2200 Autopilot` | Equipment, with its average mA at night. Loads come before any reading or gap, and a name has no comma. |
| `load optional 1300 Fridge` | The same, for equipment that may be switched off. Put first what you would give up first. |
| `32785 2500 128` | A reading's raw counts: shunt (to 65535), voltage (1000 to 4000) and temperature (to 255). |
| `every 30 s`, `every 5 min` | Each reading from here on stands for this long: a multiple of ten seconds, up to an hour. A log begins at ten seconds. |
| `off Fridge`, `on Fridge` | The crew really switched this load, from now on. |
| `sunset 06:20 306072` | The sun sets now, and rises at 06:20. The actual charge in mAh is optional. |
| `note 4 Kettle on` | The crew's note on the next 4 minutes. |
| `set new 187.7 of 323.4` | Gives `old`, `new` or `both` a charge and a capacity, in Ah with one decimal place or none. The capacity is from a tenth of the rating to all of it, and the charge from 0 to the capacity. |
| `gap 240` | The sensors gave nothing for 240 minutes (1 to 1440). Gaps may follow each other. |

Every load begins on, and stays as logged, also through sunrise. `off` and `on` name a load from an
earlier line, in any case and with any spacing, and it's no mistake if the load is already that way.
Switches never change a display, except by what a gap is taken to draw. Only readings and gaps move
the clock. Other lines at one moment take effect in order, and all before that moment's advice and
its sunset row.

An `every` line can go anywhere after the `battery` line, and holds until the next one, also through
gaps and sets. Both monitors go by a slow reading at each of its ten-second steps, so advice can
change, and a night can end, within one. Other lines, even `sunset`, take effect between readings,
and `gap` and `note` still count in minutes.

Write a `gap` for any time that the logger lost, and split it in two if the sun set or a load was
switched within it. In a gap, the old monitor stays as it was. The new estimator assumes that nothing
charged, and that every load logged on drew its average. CHARGE then has a `guessed` column, with
the Ah that gaps have taken off the new estimate since it was last set or confirmed full.

A voltage count under 1000 or over 4000, about 5 V and 20 V, means a faulty sensor. That's a mistake
in the log, so there's no report. Write a `gap` in place of those readings.

A night gets advice only if the log has its `sunset` line. So ADVICE names each midnight that's in
no logged night, in time order, as in `day 10 00:00 has no advice, as no sunset was logged`. Only
midnights after the log's start and before its end count, in a gap too, and a night includes the
moments of its sunset and sunrise. That line doesn't count as a night, or change the exit code.

### Carrying on from the last report
Keep adding to one log where you can, for a reason that's under Limits. If you have to begin another,
say that the last report's CHARGE table ended with this row:

    day 9 12:00  325.9 of 400.0  81%  187.7 of 323.4  58%  +138.3       -

Begin the next log at that time, with the same rating and loads, and give each monitor its figures:

    battery 400 12:00
    set old 325.9 of 400.0
    set new 187.7 of 323.4
    load essential 2200 Autopilot

Write 0 for a charge below zero. Add the `every` line again for a slower logger, an `off` line for
each load that's still off, and a `sunset` line if it's night. Only the rounded figures carry over:
the days, the lists, the credit and `guessed` start again. A monitor that's set learns no capacity
until it next finds the battery full.

## Limits
- **The count gets rougher as the readings get further apart.** A kettle that runs between two
  readings is missed, and one that a reading catches is counted for the whole interval. On the
  made-up crossing, it depends on which readings are kept. In the worst trials, the new estimate at
  sunset moved by 3.5 Ah at `every 1 min`, 11 Ah at `every 5 min`, 13 Ah at `every 10 min` and over
  130 Ah at `every 60 min`. A full battery and a rest are judged on fewer readings too, so a rise of
  15 minutes, or surges that catch successive readings, can pass for full.
- **A gap's guess misses charging, and draws above the averages.** So the new estimate is too low
  after a sunny gap, and too high after a rough one, when its advice can fall short. The old monitor
  misses all of a gap's drain, and its advice does too.
- **Carrying on from a report can lose the worn capacity.** Nothing is measured from a set figure, so
  a rest before the next full charge teaches nothing, and may be the passage's only one. Cut the
  made-up crossing at noon on day 2, and at day 9's sunset the new estimate is 302.4 Ah for an actual
  210.0, with the advice to leave everything on. The whole log gives 225.8 Ah, and lists three loads.
  A gap can cost the same, even if it's only a minute long.
- **A forgotten sunset is found by the log's clock.** So its line also appears where midnight isn't
  dark, as in a polar summer or with a clock that's far from local time. A forgotten night isn't
  named unless the log runs through a midnight of it.
- **A sunset that's logged after its own sunrise makes a night of nearly a day.** That can happen in
  a polar summer, if the night falls within one reading. The advice then budgets for all those hours,
  and can say to charge at 94%. The night's heading shows it, as in `00:30 to 00:25`.
- **An optional load's name can look like an essential one's.** Beside an essential `Autopilot`, an
  optional `Auto pilot`, or `Autopilot` with a Cyrillic A, is accepted and can be listed to switch
  off. Each is a load of its own, so the essential one is never listed.
- **A switch that wasn't logged is still credited twice.** If a listed load was really off and the
  log doesn't say so, the advice may fail to say to charge.
- **The reserve is only promised where the battery is found full, measured and set just as in the
  log.** Following the advice can change that, and no log can show it beforehand. A crew that switches
  off the fridge as told can let the battery rest, so that the new estimator measures a lower
  capacity. In one trial, they ended at 37% for a reserve of 50%.
- **The old monitor's advice can fall short after a sag.** A crew that followed it would have taught
  it a smaller capacity than the log did. With a reserve of 20% or less, it can then end short with
  no word to charge: 12% for 15%, in one trial.
- **One low rest can cut the capacity to a tenth.** The new estimator believes the measurement, so
  2 A at a steady 12.3 V, for two hours after a full charge, takes 400 Ah down to 40.

## What's proved
`stet prove` shows that these hold for every log that's accepted, whatever the C returns.

**The displays**
- No reading has a voltage count outside 1000 to 4000.
- Every reading is calibrated once, and both monitors go by that result for its whole interval.
- Every reading, gap and set is replayed in the log's order. A reading or a gap lasts exactly as
  long as the log says, and a set takes no time.
- No sunset is skipped. Each one, and the end, has both monitors' figures for that moment, after
  any `set` lines. The old monitor's are the firmware's latest answer, unless it has been set since.
- The new estimator counts every drain exactly, down to 1 mA, even past empty. It counts exactly 95%
  of a charge, until the battery is full. Only a reset to full, a change of capacity, a gap or a
  `set` moves it in any other way.
- In a gap, it takes off exactly the averages of the loads that are logged on, so a gap never raises
  it. `guessed` is the total of that since it was last set or reset to full.
- It resets to full exactly when a run of readings, with no gap, has looked full for at least half
  an hour, and its first and latest were taken at least 15 minutes apart. So a single rise of under
  15 minutes never resets it. In a ten-second log, nor does one of under half an hour.
- It measures the capacity only after two hours in which no reading drew more than 0.5%, and the
  readings stayed within 40 mV of each other. After a gap, or being set, it measures nothing until
  it has been reset to full. NOTES.md has the rest of this rule, which is proved too.
- The drift events add up to exactly the difference between the two estimates, before rounding.

**The advice**
- Neither monitor's list ever holds a load that's marked essential, or the same load twice. A load
  is only optional if its line says so. No two names are spelled exactly alike, and none has a comma.
- A list takes the optional loads that are off first, and then those that are on, each in the log's
  order. A load is marked to keep off exactly if it was off. So nothing is listed to switch off
  while an unlisted optional load is off.
- Every ten seconds of a night, even in a gap, each monitor has either said to charge, or expects to
  have the reserve at sunrise. It goes by its estimate and its credit, with every unlisted load
  drawing its average.
- By that same forecast, it adds a load only if the list so far isn't enough. It says to charge only
  if listing every optional load isn't enough, or if it's short at sunrise.
- If the log reaches sunrise and the new estimator hasn't said to charge, a crew that followed its
  list would have had the reserve then, by its count. That crew has each listed load off from the
  time given, and otherwise does as the log says.
- The midnights to name are exactly those after the log's start and before its end that are in no
  logged night. Printing them, once each and in time order, is only tested.

**What the proofs take on trust.** They say nothing of how near an estimate is to the actual charge.
- They know only the readings. In a slow log, two surges can pass for a full battery, and two quiet
  readings an hour apart for a rest, whatever happened in between.
- They take it that every switch was logged, and that each listed load really drew its average. If
  one drew less, the credit is too high, and the advice may fail to say to charge.
- They take it that a crew that followed the list would have had its battery found full, measured
  and set just as the log's was.

## What's only tested
The proofs begin at the log as it has been read, and end at the figures and lists that the report is
printed from. `stet test --scripts` tests the rest:
- The rest of reading the log. That includes its figures, that no line is dropped, which readings an
  `every` line covers, and which load an `off` or `on` line switches, and when.
- That two names which differ only in case, spacing or invisible marks are refused.
- All of the C, passing a `set` on to it, and what it reports of the stages within a step.
- That the old monitor's credit matches what its display would have shown. It's proved to follow the
  rule in NOTES.md, and tested against the real firmware only on nights with no sag.
- Which cause and event each drift is booked to, printing the report, and the made-up passage.

**Checked on every call.** The C runs in a sandbox, and has to return one result for each reading or
step that it's given, within range. A capacity that the new estimator is set to has to fit the
rating. Arithmetic that overflowed would stop the program, as a count past 2.5 billion Ah would.
