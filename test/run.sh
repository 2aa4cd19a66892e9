#!/bin/sh
# Runs the built program, $PROGRAM, in an empty folder.
set -eu

# A seed always makes the same passage, and another seed makes another.
"$PROGRAM" passage > first.log
"$PROGRAM" passage --seed 1 | cmp - first.log
"$PROGRAM" passage --seed 2 > second.log
test "$(grep -v '^#' first.log | cksum)" != "$(grep -v '^#' second.log | cksum)"

# With no log, it replays that same passage.
"$PROGRAM" replay > report
"$PROGRAM" replay first.log | cmp - report
"$PROGRAM" passage | "$PROGRAM" replay - | cmp - report
