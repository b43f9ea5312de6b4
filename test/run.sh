#!/bin/sh
# Tests the output and exit codes of the built program, $PROGRAM. It runs in an empty folder.
set -eu

# Runs a command, saves what it prints in the files out and err, and checks its exit code.
expect_exit() {
  expected_code=$1
  shift
  code=0
  "$@" > out 2> err || code=$?
  if [ "$code" != "$expected_code" ]; then
    echo "$*: expected exit code $expected_code, but got $code: $(cat err)"
    exit 1
  fi
}

expect_text() {
  grep -qF -- "$2" "$1" || { echo "expected '$2' in $1, but got: $(cat "$1")"; exit 1; }
}

examples=$(dirname "$0")/../examples
expect_exit 0 "$PROGRAM" "$examples/ridge.json"
expect_text out 'Bottleneck: Trunk (out), Loop (full at 160)'

# A longer tie-in makes a run of short days.
sed '/Trunk tie-in/s/"days": 1/"days": 3/' "$examples/ridge.json" > longer.json
expect_exit 0 "$PROGRAM" longer.json
expect_text out '2027-06-01 to 2027-06-03 is short by 40 a day, 120 in all'

# Four centuries are one run, whose total is close to the largest that a file may have.
cat > centuries.json << 'END'
{"from": "2000-01-01", "to": "2399-12-31", "junctions": ["pad"],
 "equipment": [{"name": "Gate", "kind": "outlet", "from": "pad", "capacity": 1}],
 "commitments": [{"name": "Town", "outlet": "Gate", "volume": 31000000000000}]}
END
expect_exit 0 "$PROGRAM" centuries.json
expect_text out '2000-01-01 to 2399-12-31 is short by 31,000,000,000,000 a day'
expect_text out 'nothing out), 4,529,007,000,000,000,000 in all'
expect_text out 'a day, 4,529,007,000,000,000,000 short in all'

# This is the revision that README.md shows.
expect_exit 0 "$PROGRAM" "$examples/ridge.json" --save calendar.json
sed '/K3 service/s/"days": 2/"days": 4/' "$examples/ridge.json" > overrun.json
expect_exit 0 "$PROGRAM" overrun.json --published calendar.json --today 2027-05-25 --save calendar.json
expect_text out 'K2 valves  2027-05-26  2027-05-28     +2  backup'
expect_text calendar.json '"K2 valves": "2027-05-28"'

cp "$examples/ridge.json" field.json
expect_exit 2 "$PROGRAM" - --save field.json < field.json
expect_text err --save
cmp field.json "$examples/ridge.json"

expect_exit 2 "$PROGRAM" missing
expect_text err 'no such file or folder'

if [ -c /dev/full ]; then
  expect_exit 3 sh -c '"$PROGRAM" "$1" > /dev/full' sh "$examples/ridge.json"
  expect_text err 'the output is incomplete'

  echo '{"old": "2026-06-01"}' > calendar.json
  expect_exit 3 sh -c '"$PROGRAM" "$1" --save calendar.json > /dev/full' sh "$examples/ridge.json"
  expect_text calendar.json old
fi

mkdir folder
for path in folder missing/calendar.json out/calendar.json; do
  expect_exit 3 "$PROGRAM" "$examples/ridge.json" --save "$path"
  expect_text err "the calendar wasn't saved"
done

expect_exit 0 "$PROGRAM" "$examples/ridge.json" --save /dev/null

expect_exit 0 "$PROGRAM" --help
expect_text out usage
