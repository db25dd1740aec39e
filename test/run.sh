#!/bin/sh
# Tests the output and exit codes of the built program, $PROGRAM. It runs in an empty folder.
set -eu

# Runs a command, saves what it prints in the files out and err, and checks its exit code.
expect_exit() {
  expected_code=$1
  shift
  code=0
  "$@" > out 2> err || code=$?
  if [ "$code" != "$expected_code" ]; then
    echo "$*: expected exit code $expected_code, but got $code: $(cat err)"
    exit 1
  fi
}

expect_text() {
  grep -qF -- "$2" "$1" || { echo "expected '$2' in $1, but got: $(cat "$1")"; exit 1; }
}

head -c 32000 /dev/zero > quiet.raw
{ head -c 16000 /dev/zero; head -c 16000 /dev/zero | tr '\0' ' '; } > loud.raw
printf 'speaker,start,end\nAnn,0.5,2\n' > turns.csv
expect_exit 0 "$PROGRAM" turns.csv quiet.raw loud.raw --rate 8000
expect_text out 'Ann      0:00:00.500  1.500s    0.000s  0.500s       1.000s     1.000s'

if [ -c /dev/full ]; then
  expect_exit 3 sh -c '"$PROGRAM" turns.csv quiet.raw loud.raw --rate 8000 > /dev/full'
  expect_text err 'the output is incomplete'
fi

expect_exit 2 "$PROGRAM" turns.csv missing quiet.raw
expect_text err 'no such file or folder'

mkfifo pipe
expect_exit 2 "$PROGRAM" turns.csv pipe quiet.raw --rate 8000
expect_text err 'ordinary file'

expect_exit 0 "$PROGRAM" --help
expect_text out usage
