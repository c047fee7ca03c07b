#!/bin/sh
# Tests the output and exit codes of the built program, $PROGRAM. It runs in an empty folder.
set -eu

# Runs a command, saves what it prints in the files out and err, and checks its exit code.
expect_exit() {
  expected_code=$1
  shift
  code=0
  "$@" > out 2> err || code=$?
  if [ "$code" != "$expected_code" ]; then
    echo "$*: expected exit code $expected_code, but got $code: $(cat err)"
    exit 1
  fi
}

expect_text() {
  grep -qF -- "$2" "$1" || { echo "expected '$2' in $1, but got: $(head -c 2000 "$1")"; exit 1; }
}

examples=$(dirname "$0")/../examples
cp "$examples/bike-a.csv" old.csv
expect_exit 0 "$PROGRAM" old.csv "$examples/bike-b.csv" "$examples/replacements.csv"
diff "$examples/report.txt" out
expect_exit 0 "$PROGRAM" old.csv "$examples/bike-b.csv" "$examples/replacements.csv" \
  --build 50 --stock "$examples/stock.csv"
diff "$examples/plan.csv" out

# A long loop is shown to its end.
awk 'BEGIN { print "assembly,part,quantity"; for (n = 0; n < 100000; n++) print "A" n ",A" (n + 1) % 100000 ",1" }' > loop.csv
expect_exit 1 "$PROGRAM" old.csv loop.csv
expect_text err 'assembly A0 contains itself: A0 -> A1 -> A2'
expect_text err 'A99999 -> A0'
test ! -s out

expect_exit 2 "$PROGRAM" old.csv missing
expect_text err 'no such file or folder'

# A part number in another encoding is refused, and not read as some other number.
printf 'assembly,part,quantity\nT,\351,1\n' > latin1.csv
expect_exit 2 "$PROGRAM" old.csv latin1.csv
test ! -s out

# A report that was lost doesn't pass for one with no changes.
if [ -c /dev/full ]; then
  expect_exit 3 sh -c '"$PROGRAM" old.csv old.csv > /dev/full'
  expect_text err 'the output is incomplete'
fi
