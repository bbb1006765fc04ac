#!/bin/sh
# Tests the output and exit codes of the built program, $PROGRAM. It runs in an empty folder.
set -eu

# Runs a command, saves what it prints in the files out and err, and checks its exit code.
expect_exit() {
  expected_code=$1
  shift
  code=0
  "$@" > out 2> err || code=$?
  if [ "$code" != "$expected_code" ]; then
    echo "$*: expected exit code $expected_code, but got $code: $(cat err)"
    exit 1
  fi
}

expect_text() {
  grep -qF -- "$2" "$1" || { echo "expected '$2' in $1, but got: $(cat "$1")"; exit 1; }
}

cat > exam.json <<'END'
{
  "max_score": 100,
  "boundaries": { "Pass": 50 },
  "minutes_per_reading": 10,
  "spare_minutes": { "Ann": 0, "Bo": 10 },
  "teachers": { "Sam": ["Ann"] },
  "essays": { "e1": { "student": "Sam", "marker": "Ann", "score": 49 } },
  "appeals": ["e1"]
}
END
expect_exit 0 "$PROGRAM" exam.json
expect_text out 'appeal; check 1 of 1 (scores 49-49); 46% risk (+1 gains Pass)'

sed 's/"Bo": 10/"Bo": 9/' exam.json > short.json
expect_exit 1 "$PROGRAM" --json short.json
expect_text out '"obstacle": "no_time"'

expect_exit 2 "$PROGRAM" missing
expect_text err 'no such file or folder'

if [ -e /dev/full ]; then
  expect_exit 3 sh -c '"$PROGRAM" exam.json > /dev/full'
  expect_text err 'the output is incomplete'
fi

expect_exit 0 "$PROGRAM" --help
expect_text out usage
