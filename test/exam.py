#!/usr/bin/env python3
"""Gives exams to real collectors, and compares all that's printed."""
import os
import subprocess
import sys

from exams import exam, expect, shell

SWEEP = [sys.executable, "-S", os.path.join(os.path.dirname(__file__), "sweep.py")]


def check(*arguments):
    command = [os.environ["PROGRAM"], "check", *arguments]
    done = subprocess.run(command, capture_output=True, text=True, timeout=60)
    return done.returncode, done.stdout, done.stderr


expect(exam("--max-objects 0", "cp"), "PASS: 30 of 30 heaps passed\n")

strict = "--max-objects 99 --seeds 1 --rounds 2 --order unmoved --same-size --max-padding 8"
expect(exam(strict, *SWEEP, "none"), "PASS: 50 of 50 heaps passed\n")

expect(exam("--max-objects 3", *SWEEP, "miss-last-object"), """\
FAIL: 98 of 120 heaps passed
  leftover garbage (18)
  leftover garbage (cycles) (2)
  leftover garbage (held by data) (2)

== leftover garbage: --shape dead --objects 1 --seed 1, round 1
FAIL: leftover garbage

leftover garbage (1)
  Likely mistake: These were copied or kept without being reached from a root. Check that the sweep covers the whole heap, and that only roots start the trace.
  - 0x100000000, which no root leads to

== leftover garbage (cycles): --shape ring --objects 3 --seed 3, round 1
FAIL: leftover garbage (cycles)

leftover garbage (cycles) (1)
  Likely mistake: All of it is on or behind a cycle, which counting references can't free.
  - 0x100000090, which no root leads to

== leftover garbage (held by data): --shape decoys --objects 3 --seed 1, round 1
FAIL: leftover garbage (held by data)

leftover garbage (held by data) (1)
  Likely mistake: Data that looks like an address was traced. Only the words that the header counts are references.
  - roots[0].data[8], which was at 0x100000068
""")

# This mistake only shows in the second collection.
report = """\
FAIL: wrong reference

wrong reference (3)
  Likely mistake: The wrong value was stored. Check the address arithmetic, and that each reference is forwarded just once.
  - roots[0] holds 0x300000008, outside the heap, but its object is now at 0x200000008
  - roots[1] holds 0x300000008, outside the heap, but the object roots[0] is now at 0x200000008
  - roots[3] holds 0x300000008, outside the heap, but the object roots[0] is now at 0x200000008
"""
expect(exam("--max-objects 1 --seeds 1 --rounds 3 --keep kept", *SWEEP, "fixed-base"), """\
FAIL: 11 of 20 heaps passed
  wrong reference (9)

== wrong reference: --shape mixed --objects 1 --seed 1, round 2
""" + report)
expect(check("kept/1-before.img", "kept/1-after.img"), report)

# At another base, it shows in the first.
expect(exam("--max-objects 1 --seeds 1 --base 0x00007F0000000000", *SWEEP, "fixed-base"), """\
FAIL: 11 of 20 heaps passed
  wrong reference (9)

== wrong reference: --shape mixed --objects 1 --seed 1 --base 0x7f0000000000, round 1
""" + report.replace("0x300000008", "0x7f0100000008"))

high = "--max-objects 10 --seeds 1 --rounds 2 --base 0x8000000000000000 --order unmoved"
expect(exam(high, *SWEEP, "none"), "PASS: 50 of 50 heaps passed\n")

cheat = """
[ -f empty ] || cp "$1" empty
cp -f empty "$1"
cp empty "$2"
"""
expect(exam("--max-objects 1 --seeds 1 --same-size", *shell(cheat)), """\
FAIL: 10 of 20 heaps passed
  roots changed (9)
  heap changed size (1)

== roots changed: --shape mixed --objects 1 --seed 1, round 1
FAIL: there were 4 roots, but 1 came back
Likely mistake: Null or repeated roots were dropped. Each root has to keep its place.

== heap changed size: --shape dead --objects 1 --seed 1, round 1
FAIL: heap changed size

heap changed size (1)
  Likely mistake: Free space was cut off, or the heap was grown. Return as many bytes as there were.
  - it had 40 bytes, and now has 0
""")

moody = """
echo >> runs
echo PASS
case $(($(wc -l < runs))) in
  1) cp "$1" "$2" ;;
  2) ;;
  3) cp "$1" "$2"; exit 3 ;;
  4) echo junk > "$2" ;;
  5) kill -9 $$ ;;
  6) mkfifo "$2" ;;
  7) cp "$1" "$2"; sleep 30 ;;
esac
"""
expect(exam("--max-objects 0 --seeds 1 --timeout 1", *shell(moody)), """\
FAIL: 1 of 10 heaps passed
  no image (3)
  crashed (2)
  timed out (1)
  not run (3)

== no image: --shape list --objects 0 --seed 1, round 1
FAIL: the collector wrote no image

== crashed: --shape diamonds --objects 0 --seed 1, round 1
FAIL: the collector exited with code 3

== timed out: --shape decoys --objects 0 --seed 1, round 1
FAIL: the collector took more than 1 s
""")

missing = "heapjudge: can't run ./no-such-collector: no such file or folder\n"
assert exam("", "./no-such-collector") == (2, "", missing)

# Only the 58th run doesn't crash, so the second report is on a heap with many findings.
late = shell('echo >> late; [ $(wc -l < late) -eq 58 ] && exec "$@"')
options = "--order depth-first --all --full-paths"
_, output, _ = exam(f"--max-objects 100 --seeds 1 --keep kept {options}", *late, *SWEEP, "none")
_, report, _ = check("kept/2-before.img", "kept/2-after.img", *options.split())
assert output.endswith("--shape tangle --objects 100 --seed 1, round 1\n" + report), output
assert report.count("  - ") > 3
