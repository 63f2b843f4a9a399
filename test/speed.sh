#!/bin/sh
# Tests that the largest jobs are quick.
set -eu

# Expects the list for the open run in the file `job`, with at most 3 s of CPU time.
expect_quick() {
  sections=$(awk '/@/ { n += $1 } /^[LR]$/ { n++ } END { print n }' job)
  (ulimit -t 3; exec "$PROGRAM" job) > out || { echo "$1: too slow, or refused"; exit 1; }
  grep -qF "Total: $((2 * sections + 2)) standards" out || { echo "$1: $(tail -1 out)"; exit 1; }
}

awk 'BEGIN {
  print "width 0.05"
  for (side = 2400; side >= 1; side--) {
    for (leg = 0; leg < 2; leg++) {
      if (side >= 64) print int(side / 64), "x6.4@1"
      if (side % 64) print 1, "x" side % 64 / 10 "@1"
      print "L"
    }
  }
}' | sed '$d' > job
expect_quick "an inward spiral"
