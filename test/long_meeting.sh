#!/bin/sh
# Audits a seven-hour meeting at 48 kHz, with 140 turns. Each track is 2.4 GB, but mostly holes.
set -eu

bytes_per_second=96000
turn_seconds=180
turns=140

# Fills a track with one byte: sound FILE BYTE START_SECOND SECONDS
sound() {
  head -c $(($4 * bytes_per_second)) /dev/zero | tr '\0' "$2" > part
  dd if=part of="$1" bs=$bytes_per_second seek="$3" conv=notrunc 2> /dev/null
}

echo speaker,start,end > turns.csv
for turn in $(seq $turns); do
  echo "speaker$turn,$(((turn - 1) * turn_seconds)),$((turn * turn_seconds))" >> turns.csv
done

# The last speaker talks throughout, leaks in at -24 dB, and is talked over for 12 seconds.
last=$(((turns - 1) * turn_seconds))
sound podium.raw '\040' $last $turn_seconds
sound board.raw '\002' $last $turn_seconds
sound board.raw '\040' $((last + 55)) 12

"$PROGRAM" turns.csv podium.raw board.raw --rate 48000 --round-up 5s > out
tr -s ' ' < out > rows
test "$(grep -c ' 180.000s 0.000s 180.000s 0.000s 0.000s$' rows)" = $((turns - 1))
grep -qx 'speaker140 6:57:00.000 180.000s 168.000s 0.000s 12.000s 15.000s' rows

# Every second of the meeting has a span, which excuses a quarter of it.
seconds=$((turns * turn_seconds))
{ echo start,end,reason; seq 0 $((seconds - 1)) | sed 's/.*/&.25,&.5,Gavel/'; } > spans.csv
"$PROGRAM" turns.csv podium.raw board.raw --rate 48000 --details --excuse spans.csv > out
tr -s ' ' < out > rows
grep -qx 'speaker140 6:57:00.000 180.000s 168.000s 0.000s 9.000s 3.000s 9.000s' rows
grep -qx 'speaker140 6:57:55.000 6:58:07.000 9.000s 3.000s board.raw' rows
test "$(grep -c ' 0.250s Gavel$' rows)" = 12
test "$(grep -c '^Warning: nothing was excused' rows)" = $((seconds - 12))

# A quiet second is read from past 2 GB. The podium is muted in it, so only the board's background
# changes. At this gain, the board's echo hides the speaker for 61 blocks after its talk.
sound board.raw '\001' $((last - 5)) 1
"$PROGRAM" turns.csv podium.raw board.raw --rate 48000 --quiet-at $((last - 5)) --gains=-40 > out
tr -s ' ' < out > rows
grep -qx 'podium podium.raw 7:00:00.000 -90.3 dB' rows
grep -qx 'board board.raw 7:00:00.000 -42.1 dB' rows
grep -qx 'speaker140 6:57:00.000 180.000s 166.780s 1.220s 12.000s 12.000s' rows

# The board talks for 2.5 hours at 50 samples a second, through 3,000 turns that last from 1.5 to
# 4.499 s. Shortening them a millisecond at a time would take six million steps.
bytes_per_second=100
sound board50.raw '\040' 600 9000
dd if=/dev/null of=podium50.raw bs=$bytes_per_second seek=9600 2> /dev/null
awk 'BEGIN {
  print "speaker,start,end"
  for (n = 0; n < 3000; n++) {
    start = 600000 + 1500 * n + n * (n - 1) / 2
    printf "speaker%d,%.3f,%.3f\n", n, start / 1000, (start + 1500 + n) / 1000
  }
}' > turns.csv
"$PROGRAM" turns.csv podium50.raw board50.raw --rate 50 --round-up 1ms --total-cap 3001s > out
test "$(head -n 2001 out | grep -c ' 1.000s$')" = 2000
test "$(tail -n +2002 out | grep -c ' 1.001s$')" = 1000

# Thirteen microphones hear noise at -42.1 dB for four hours, and someone talks at one of them until
# the last 20 s. Reading every sample takes under a second, however few turns are listed.
bytes_per_second=200
for track in $(seq 10 22); do sound "noisy$track.raw" '\001' 0 14400; done
sound noisy10.raw '\040' 600 13780
sound noisy22.raw '\040' 0 600
printf 'speaker,start,end\nAnn,590,770\n' > turns.csv
timeout 20 "$PROGRAM" turns.csv noisy*.raw --rate 100 > out
tr -s ' ' < out > rows
grep -qx 'Ann 0:09:50.000 180.000s 170.000s 0.000s 10.000s 10.000s' rows
test "$(grep -c ' 4:00:00.000 -42.1 dB$' rows)" = 13
