#!/bin/sh
# Checks that README.md's log and command give just the report that it shows.
set -eu

block() { sed -n "/^\`\`\`$1\$/,/^\`\`\`\$/p" "$(dirname "$0")/../README.md" | sed '1d;$d'; }

block log > night.log
block report > expected
test "$(block sh)" = 'tmp/main replay night.log'
"$PROGRAM" replay night.log > report
cmp report expected
