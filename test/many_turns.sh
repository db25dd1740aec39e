#!/bin/sh
# Limits the extensions of thousands of turns, with --total-cap.
set -eu
. "$(dirname "$0")/sound.sh"

# The board talks for 2.5 hours at 50 samples a second, through 3,000 turns that last from 1.5 to
# 4.499 s. Shortening them a millisecond at a time would take six million steps.
bytes_per_second=100
sound board.raw '\040' 600 9000
dd if=/dev/null of=podium.raw bs=$bytes_per_second seek=9600 2> /dev/null
awk 'BEGIN {
  print "speaker,start,end"
  for (n = 0; n < 3000; n++) {
    start = 600000 + 1500 * n + n * (n - 1) / 2
    printf "speaker%d,%.3f,%.3f\n", n, start / 1000, (start + 1500 + n) / 1000
  }
}' > turns.csv
"$PROGRAM" turns.csv podium.raw board.raw --rate 50 --round-up 1ms --total-cap 3001s > out
test "$(head -n 2001 out | grep -c ' 1.000s$')" = 2000
test "$(tail -n +2002 out | grep -c ' 1.001s$')" = 1000
