#!/bin/sh
# Tests the output and exit codes of the built program, $PROGRAM. It runs in an empty folder.
set -eu

# Runs a command, saves what it prints in the files out and err, and checks its exit code.
expect_exit() {
  expected_code=$1
  shift
  code=0
  "$@" > out 2> err || code=$?
  if [ "$code" != "$expected_code" ]; then
    echo "$*: expected exit code $expected_code, but got $code: $(cat err)"
    exit 1
  fi
}

expect_text() {
  grep -qF -- "$2" "$1" || { echo "expected '$2' in $1, but got: $(cat "$1")"; exit 1; }
}

example=$(dirname "$0")/../example

expect_exit 0 "$PROGRAM" "$example/plan.json" "$example/reports.csv" --as-of 2026-08-15
diff "$example/statement.txt" out

expect_exit 0 "$PROGRAM" "$example/self_pay_plan.json" "$example/reports.csv" \
  --payments "$example/payments.csv" --as-of 2026-08-15
diff "$example/self_pay_statement.txt" out

# With no --as-of, the day is the local one. These zones are never on the same day.
for zone in EAST-14 WEST+12; do
  before=$(TZ=$zone date +%F)
  expect_exit 0 env TZ=$zone "$PROGRAM" "$example/plan.json" "$example/reports.csv"
  grep -qF "Coverage on $before" out || expect_text out "Coverage on $(TZ=$zone date +%F)"
done

sed 's/2026-02-28/2026-02-29/' "$example/reports.csv" > bad.csv
expect_exit 1 "$PROGRAM" "$example/plan.json" bad.csv
expect_text err "bad.csv:3: the end isn't a real date"

expect_exit 2 "$PROGRAM" "$example/plan.json" missing
expect_text err 'no such file or folder'

expect_exit 0 "$PROGRAM" --help
expect_text out usage
