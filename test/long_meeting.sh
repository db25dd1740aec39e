#!/bin/sh
# Audits a seven-hour meeting at 48 kHz, with 140 turns. Each track is 2.4 GB, but mostly holes.
set -eu
. "$(dirname "$0")/sound.sh"

bytes_per_second=96000
turn_seconds=180
turns=140

echo speaker,start,end > turns.csv
for turn in $(seq $turns); do
  echo "speaker$turn,$(((turn - 1) * turn_seconds)),$((turn * turn_seconds))" >> turns.csv
done

# The last speaker talks throughout, leaks in at -24 dB, and is talked over for 12 seconds.
last=$(((turns - 1) * turn_seconds))
sound podium.raw '\040' $last $turn_seconds
sound board.raw '\002' $last $turn_seconds
sound board.raw '\040' $((last + 55)) 12

"$PROGRAM" turns.csv podium.raw board.raw --rate 48000 --round-up 5s > out
tr -s ' ' < out > rows
test "$(grep -c ' 180.000s 0.000s 180.000s 0.000s 0.000s$' rows)" = $((turns - 1))
grep -qx 'speaker140 6:57:00.000 180.000s 168.000s 0.000s 12.000s 15.000s' rows

# Every second of the meeting has a span, which excuses a quarter of it.
seconds=$((turns * turn_seconds))
{ echo start,end,reason; seq 0 $((seconds - 1)) | sed 's/.*/&.25,&.5,Gavel/'; } > spans.csv
"$PROGRAM" turns.csv podium.raw board.raw --rate 48000 --details --excuse spans.csv > out
tr -s ' ' < out > rows
grep -qx 'speaker140 6:57:00.000 180.000s 168.000s 0.000s 9.000s 3.000s 9.000s' rows
grep -qx 'speaker140 6:57:55.000 6:58:07.000 9.000s 3.000s board.raw' rows
test "$(grep -c ' 0.250s Gavel$' rows)" = 12
test "$(grep -c '^Warning: nothing was excused' rows)" = $((seconds - 12))

# A quiet second is read from past 2 GB. The podium is muted in it, so only the board's background
# changes. At this gain, the board's echo hides the speaker for 61 blocks after its talk.
sound board.raw '\001' $((last - 5)) 1
"$PROGRAM" turns.csv podium.raw board.raw --rate 48000 --quiet-at $((last - 5)) --gains=-40 > out
tr -s ' ' < out > rows
grep -qx 'podium podium.raw 7:00:00.000 -90.3 dB' rows
grep -qx 'board board.raw 7:00:00.000 -42.1 dB' rows
grep -qx 'speaker140 6:57:00.000 180.000s 166.780s 1.220s 12.000s 12.000s' rows
