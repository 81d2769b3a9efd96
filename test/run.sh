#!/bin/sh
# Judges a real collector, written in C, with and without its mistakes. It's skipped if there's no
# C compiler, so checks that don't need cheney.c go in the other scripts.
set -eu

command -v cc > /dev/null || { echo "there's no C compiler" > "$SKIP_FILE"; exit 0; }
cc -O2 -o cheney "$(dirname "$0")/cheney.c"

# Takes the exit code, a pattern for the report's first line, and the options for check.
expect_verdict() {
  expected_code=$1
  pattern=$2
  shift 2
  code=0
  timeout 60 "$PROGRAM" check before after "$@" > report || code=$?
  if [ "$code" != "$expected_code" ] || ! head -n 1 report | grep -qx -- "$pattern"; then
    echo "expected code $expected_code and '$pattern', but got code $code: $(head -n 5 report)"
    exit 1
  fi
}

expect_mistake() {
  ./cheney before after "$1"
  expect_verdict 1 "FAIL: $2"
}

"$PROGRAM" generate before
expect_mistake skip-seen 'stale reference'
expect_mistake copy-leaves-again 'split sharing'
expect_mistake skip-last-field 'stale reference, lost object (never copied), lost object (behind another)'
expect_mistake short-copy 'changed data'
expect_mistake leave-marks 'mark left set'
expect_mistake lose-a-word 'bytes with no owner'
expect_mistake free-a-word 'live bytes given away'
expect_mistake no-rounding 'misaligned object'

./cheney before after
expect_verdict 0 'PASS: 67 of 100 objects survived, .*' --order breadth-first
expect_verdict 1 'FAIL: wrong order' --order depth-first
