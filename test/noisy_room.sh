#!/bin/sh
# Audits one short turn of a long meeting in a noisy room, which has to be quick.
set -eu
. "$(dirname "$0")/sound.sh"

# Thirteen microphones hear noise at -42.1 dB for four hours, and someone talks at one of them until
# the last 20 s. Reading every sample takes under a second, however few turns are listed.
bytes_per_second=200
for track in $(seq 10 22); do sound "noisy$track.raw" '\001' 0 14400; done
sound noisy10.raw '\040' 600 13780
sound noisy22.raw '\040' 0 600
printf 'speaker,start,end\nAnn,590,770\n' > turns.csv
timeout 20 "$PROGRAM" turns.csv noisy*.raw --rate 100 > out
tr -s ' ' < out > rows
grep -qx 'Ann 0:09:50.000 180.000s 170.000s 0.000s 10.000s 10.000s' rows
test "$(grep -c ' 4:00:00.000 -42.1 dB$' rows)" = 13
