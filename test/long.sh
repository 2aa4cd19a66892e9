#!/bin/sh
# Replays a year of readings through the built program, $PROGRAM, at both ends of the shunt's range.
set -eu

year_at() {
  awk -v reading="$1" 'BEGIN {
    print "battery 400 18:00"
    print "load essential 2000 Autopilot"
    print "load optional 1000 Fridge"
    for (day = 0; day < 365; day++) {
      print "sunset 06:00"
      for (i = 0; i < 8640; i++) print reading
    }
  }'
}

# One count below zero is 6 mA, which is 52.56 Ah in a year. The old monitor sees none of it.
year_at '32784 2540 128' | "$PROGRAM" replay - > tiny
grep -q '^day 366 18:00  400.0 of 400.0 100%  347.4 of 400.0  86%  +52.6' tiny
grep -q '^old lost a tiny drain  *+52.6$' tiny

# The heaviest drain is 199.53 A, and is still counted long after empty.
year_at '0 2000 128' | "$PROGRAM" replay - > heavy
grep -q '^day 366 18:00 .* -1747482.8 of 400.0' heavy
if grep -q Autopilot heavy; then exit 1; fi

# The fridge is logged off before every reading of every night, so it never earns any credit.
awk 'BEGIN {
  print "battery 100 18:00"
  print "load essential 3000 Pilot"
  print "load optional 3000 Fridge"
  for (day = 0; day < 365; day++) {
    print "sunset 06:00"
    for (i = 0; i < 4320; i++) print "off Fridge\n31800 2485 128"
    print "on Fridge"
    for (i = 0; i < 4320; i++) print "36000 2700 128"
  }
}' | "$PROGRAM" replay - > switched
test "$(grep -c ' 18:00 keep off Fridge$' switched)" = 730
test "$(grep -c ' 23:04 charge the battery' switched)" = 365
test "$(grep -c ' 22:40 charge the battery' switched)" = 365
