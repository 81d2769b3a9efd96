"""Helpers for the scripts that build images and give them to the judge."""
import os
import re
import struct
import subprocess

BASE = 0x1000


def words(*values):
    return struct.pack(f"<{len(values)}Q", *values)


def header(fields, data_size, mark=0):
    return struct.pack("<BBHI", 0xB1, mark, fields, data_size)


def image(roots, heap, free=(), base=BASE, padding=()):
    counts = struct.pack("<IIII", len(heap), len(roots), len(free), len(padding))
    ranges = b"".join(struct.pack("<II", *r) for r in [*free, *padding])
    return b"HEAPIMG1" + words(base) + counts + words(*roots) + ranges + heap


def expect(pattern, before, after, options=("--all",)):
    """Checks the exit code, and that the pattern matches the report's whole first line."""
    for name, contents in [("before", before), ("after", after)]:
        with open(name, "wb") as file:
            file.write(contents)
    command = [os.environ["PROGRAM"], "check", "before", "after", *options]
    run = subprocess.run(command, capture_output=True, text=True, timeout=60)
    first_line = run.stdout.partition("\n")[0]
    assert run.returncode == (0 if pattern.startswith("PASS") else 1), (run.returncode, run.stderr)
    assert re.fullmatch(pattern, first_line), first_line
