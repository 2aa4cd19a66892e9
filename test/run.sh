#!/bin/sh
# Runs the built program, $PROGRAM, in an empty folder.
set -eu

# A seed always makes the same passage, and another seed makes another.
"$PROGRAM" passage > first.log
"$PROGRAM" passage --seed 1 | cmp - first.log
"$PROGRAM" passage --seed 2 > second.log
test "$(grep -v '^#' first.log | cksum)" != "$(grep -v '^#' second.log | cksum)"

# With no log, it replays that same passage.
"$PROGRAM" replay > report
"$PROGRAM" replay first.log | cmp - report
"$PROGRAM" passage | "$PROGRAM" replay - | cmp - report

# The whole report stays as it is.
cmp report "$(dirname "$0")/crossing.report"

# It has the squall and the kettle that README.md tells of, and both kinds of advice.
grep -q '^day 8 16:40     10 s   +57.6  old reset on a high voltage  A squall' report
grep -q '^day 13 05:30    10 s  -215.2  old changed its capacity     Electric kettle' report
grep -q '^  new  18:10 switch off Satellite link, Cabin fans, Freezer$' report
grep -q '^       22:00 keep off Cabin fans, Freezer, Cabin lights, Fridge$' report

# A log that's cut at noon on day 9 carries on from the report's final row, as README.md shows.
# That row's 187.7 is rounded up, so the new estimate is then a shade higher than in the whole log.
awk '/^[0-9]/ { count++ } { print > (count <= 194 * 360 ? "before.log" : "after.log") }' first.log
"$PROGRAM" replay before.log > before
grep -q '^day 9 12:00  325.9 of 400.0  81%  187.7 of 323.4  58%' before
{
  printf 'battery 400 12:00\nset old 325.9 of 400.0\nset new 187.7 of 323.4\n'
  grep '^load ' first.log
  cat after.log
} | "$PROGRAM" replay - > after
grep -q '^day 9 18:10   363.4 of 400.0  90%  225.8 of 323.4  69%' report
grep -q '^day 1 18:10   363.4 of 400.0  90%  225.9 of 323.4  69%' after
grep -A 2 '^day 1 18:10 to' after |
  grep -q '^  new  18:10 switch off Satellite link, Cabin fans, Freezer$'

# Carrying on from noon on day 2, or a minute's gap then, loses the worn capacity, as README.md warns.
awk '/^[0-9]/ { count++ } { print > (count <= 26 * 360 ? "before.log" : "after.log") }' first.log
"$PROGRAM" replay before.log > before
grep -q '^day 2 12:00  323.6 of 400.0  80%  321.7 of 400.0  80%' before
{
  printf 'battery 400 12:00\nset old 323.6 of 400.0\nset new 321.7 of 400.0\n'
  grep '^load ' first.log
  cat after.log
} | "$PROGRAM" replay - > after
grep -q '^day 8 18:10 .* 302.4 of 400.0  75% .* 210.0$' after
if grep '^day 8 18:10 to' after; then exit 1; fi
{ cat before.log; echo 'gap 1'; tail -n +7 after.log; } | "$PROGRAM" replay - > gapped
grep -q '^day 9 18:10 .* 302.4 of 400.0  75% .* 210.0 ' gapped
if grep '^day 9 18:10 to' gapped; then exit 1; fi

# Without day 9's sunset, that night is named between its neighbors.
awk '!/^sunset/ || ++count != 9' first.log | "$PROGRAM" replay - > forgotten
test "$(grep -c 'no advice' forgotten)" = 1
grep -A 3 '^day 8 18:10 to' forgotten |
  grep -q '^day 10 00:00 has no advice, as no sunset was logged$'

# Keeps one reading in every $1, and writes it $2 times, with an interval that fills the time.
thinned() {
  awk -v keep="$1" -v copies="$2" '
    /^[0-9]/ { if (count++ % keep == 0) for (i = 0; i < copies; i++) print; next }
    { print }
    /^battery/ && keep != copies { print "every", 10 * keep / copies, "s" }
  ' first.log
}

# Read once a minute, the crossing gets the report that six copies of each reading get.
thinned 6 6 | "$PROGRAM" replay - > copied
thinned 6 1 | "$PROGRAM" replay - | cmp - copied

# Read every 40 minutes, one reading catches the squall. It still fools only the old monitor.
thinned 240 1 | grep -v '^sunset' | "$PROGRAM" replay - > slow
grep -q '^day 8 16:40 .* old reset on a high voltage' slow
if grep '^day 8 .* new confirmed a full battery' slow; then exit 1; fi
grep -q '^day 11 15:20 .* new confirmed a full battery' slow

# Even with every optional load off on every night, it names no essential one.
"$PROGRAM" replay --reserve 100 > dire
test "$(grep -c 'switch off Satellite link, Cabin fans, Freezer, Cabin lights, Fridge$' dire)" = 36
if grep ' off ' dire | grep -E 'Autopilot|Instruments|VHF|Masthead|Gas alarm'; then exit 1; fi

# A reader that has seen enough ends it quietly.
{ "$PROGRAM" passage 2> error || echo "$?" > status; } | head -n 1 > /dev/null
test "$(cat status)" = 141
test ! -s error

# Output that's lost is an error.
if [ -c /dev/full ]; then
  status=0
  "$PROGRAM" replay > /dev/full 2> error || status=$?
  test "$status" = 3
  grep -q 'the output is incomplete' error
fi
