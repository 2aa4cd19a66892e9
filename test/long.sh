#!/bin/sh
# Replays a year of readings through the built program, $PROGRAM, at both ends of the shunt's range.
set -eu

year_at() {
  awk -v reading="$1" 'BEGIN {
    print "battery 400 18:00"
    print "load essential 2000 Autopilot"
    print "load optional 1000 Fridge"
    for (day = 0; day < 365; day++) {
      print "sunset 06:00"
      for (i = 0; i < 8640; i++) print reading
    }
  }'
}

# One count below zero is 6 mA, which is 52.56 Ah in a year. The old monitor sees none of it.
year_at '32784 2540 128' | "$PROGRAM" replay - > tiny
grep -q '^day 366 18:00  400.0 of 400.0 100%  347.4 of 400.0  86%  +52.6' tiny
grep -q '^old lost a tiny drain  *+52.6$' tiny

# Read once an hour, it's the same year.
year_at '32784 2540 128' |
  awk '/^[0-9]/ && count++ % 360 { next } { print } /^battery/ { print "every 60 min" }' |
  "$PROGRAM" replay - | cmp - tiny

# The heaviest drain is 199.53 A, and is still counted long after empty.
year_at '0 2000 128' | "$PROGRAM" replay - > heavy
grep -q '^day 366 18:00 .* -1747482.8 of 400.0' heavy
if grep -q Autopilot heavy; then exit 1; fi

# The fridge is logged off before every reading of every night, so it never earns any credit.
awk 'BEGIN {
  print "battery 100 18:00"
  print "load essential 3000 Pilot"
  print "load optional 3000 Fridge"
  for (day = 0; day < 365; day++) {
    print "sunset 06:00"
    for (i = 0; i < 4320; i++) print "off Fridge\n31800 2485 128"
    print "on Fridge"
    for (i = 0; i < 4320; i++) print "36000 2700 128"
  }
}' | "$PROGRAM" replay - > switched
test "$(grep -c ' 18:00 keep off Fridge$' switched)" = 730
test "$(grep -c ' 23:04 charge the battery' switched)" = 365
test "$(grep -c ' 22:40 charge the battery' switched)" = 365

# A year of the longest gaps, at 3 A, takes off 26,280 Ah. Every night ends within one.
awk 'BEGIN {
  print "battery 400 18:00"
  print "load essential 2000 Autopilot"
  print "load optional 1000 Fridge"
  for (day = 0; day < 365; day++) print "sunset 06:00\ngap 1440"
}' | "$PROGRAM" replay - > lost
grep -q '^day 366 18:00  400.0 of 400.0 100%  -25880.0 of 400.0 .* 26280.0$' lost
grep -q '^new allowed for a gap  *+26280.0$' lost
if grep -q Autopilot lost; then exit 1; fi

# A month in which every reading is followed by a set, and a minute's gap.
awk 'BEGIN {
  print "battery 400 18:00"
  print "load essential 6000 Autopilot"
  for (i = 0; i < 36000; i++) print "32785 2540 128\nset both 200 of 300\ngap 1"
}' | "$PROGRAM" replay - > broken
grep -q '^day 30 22:00  200.0 of 300.0  66%  199.9 of 300.0  66%   +0.1       -      0.1$' broken
grep -q '^the crew set a display  *-3599.9$' broken
grep -q '^new allowed for a gap  *+3600.0$' broken

# A year with a gust every other minute. Each is an event of its own, and half of them have a note.
awk 'BEGIN {
  print "battery 400 18:00\nevery 1 min"
  for (i = 0; i < 262800; i++) print "0 2500 128\n" (i % 2 ? "note 1 Gust\n" : "") "32785 2900 128"
}' | "$PROGRAM" replay - > gusty
test "$(grep -c ' 10 s .* old reset on a high voltage' gusty)" = 262800
test "$(grep -c ' Gust$' gusty)" = 131400
test "$(grep -c ' has no advice' gusty)" = 365
