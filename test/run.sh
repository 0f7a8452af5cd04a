#!/bin/sh
# Runs the built program, $PROGRAM, on the examples.
set -eu

examples=$(cd "$(dirname "$0")/../examples" && pwd)
scratch=$(mktemp -d)
trap 'rm -rf "$scratch"' EXIT
cd "$scratch"

# Runs a command, saves what it prints in the files out and err, and checks its exit code.
expect_exit() {
  expected_code=$1
  shift
  code=0
  "$@" > out 2> err || code=$?
  if [ "$code" != "$expected_code" ]; then
    echo "$*: expected exit code $expected_code, but got $code: $(cat err)"
    exit 1
  fi
}

expect_exit 0 "$PROGRAM" "$examples/wheat.json" "$examples/lot.json"
diff "$examples/report.txt" out

expect_exit 0 "$PROGRAM" "$examples/wheat.json" "$examples/lot.json" --prices "$examples/prices.json"
grep -q 'for Grade II and Rs 1647.50 more' out

sed 's/492200/490000/' "$examples/lot.json" > short.json
expect_exit 1 "$PROGRAM" "$examples/wheat.json" - < short.json
grep -q 'no grade issued' err
test ! -s out

expect_exit 2 "$PROGRAM" "$examples/wheat.json" missing
grep -q 'no such file or folder' err

# With standard output closed, the report is lost.
expect_exit 3 sh -c '"$@" >&-' sh "$PROGRAM" "$examples/wheat.json" "$examples/lot.json"
grep -q 'the report is incomplete' err
