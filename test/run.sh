#!/bin/sh
# Tests the output and exit codes of the built program, $PROGRAM. It runs in an empty folder.
set -eu

# Runs a command, saves what it prints in the files out and err, and checks its exit code.
expect_exit() {
  expected_code=$1
  shift
  code=0
  "$@" > out 2> err || code=$?
  if [ "$code" != "$expected_code" ]; then
    echo "$*: expected exit code $expected_code, but got $code: $(cat err)"
    exit 1
  fi
}

expect_text() {
  grep -qF -- "$2" "$1" || { echo "expected '$2' in $1, but got: $(cat "$1")"; exit 1; }
}

printf 'sensor,position_m,speed_m_s\nA,0,1\nB,10,1\n' > sensors.csv
printf 'sensor,blocked_s,cleared_s\nA,0,0.7\nA,1,1.5\nB,10,11.2\n' > events.csv
expect_exit 0 "$PROGRAM" sensors.csv events.csv --report entries
expect_text out 'A,B,merged,2 3,4,0.000,575'

# A pipe can't be read twice, whether its rows are valid or not.
cat events.csv | expect_exit 0 "$PROGRAM" sensors.csv /dev/stdin --report entries
expect_text out 'A,B,merged,2 3,4,0.000,575'
{ cat events.csv; echo A,x,1; } | expect_exit 1 "$PROGRAM" sensors.csv /dev/stdin
expect_text err 'on line 5'

expect_exit 1 "$PROGRAM" events.csv sensors.csv
expect_text err 'in the sensors file'

expect_exit 2 "$PROGRAM" sensors.csv missing
expect_text err 'no such file or folder'

expect_exit 0 "$PROGRAM" --help
expect_text out usage
