#!/bin/sh
# Generates and judges the largest heaps. It takes minutes and 8 GB, so the gate doesn't run it.
#
#   PROGRAM=./heapjudge slow/largest.sh
set -eu

folder=$(mktemp -d)
trap 'rm -r "$folder"' EXIT

# Takes a shape, a base, and a pattern for the verdict on a collector that does nothing.
expect_verdict() {
  "$PROGRAM" generate "$folder/heap" --shape "$1" --base "$2" --objects 30000000
  timeout 300 "$PROGRAM" check "$folder/heap" "$folder/heap" | head -n 1 | grep -x -- "$3"
}

expect_verdict full 0x100000000 'PASS: 30,000,000 of 30,000,000 objects survived, .*'
expect_verdict mixed 0x100000000 'FAIL: leftover garbage.*'
expect_verdict decoys 0xffffffff80000000 'FAIL: leftover garbage.*'

# An exam's largest heaps have 10 million objects.
"$PROGRAM" exam --max-objects 30000000 --seeds 1 --timeout 120 -- cp > "$folder/result" || [ $? = 1 ]
grep -x 'FAIL: 36 of 110 heaps passed' "$folder/result"
