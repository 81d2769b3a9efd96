#!/usr/bin/env python3
"""Gives the judge images that would take quadratic time if it repeated its work."""
import os
import struct
import subprocess

BASE = 0x1000
MANY = 300_000


def words(*values):
    return struct.pack(f"<{len(values)}Q", *values)


def header(fields, data_size, mark=0):
    return struct.pack("<BBHI", 0xB1, mark, fields, data_size)


def image(roots, heap, free=()):
    preamble = b"HEAPIMG1" + struct.pack("<QIIII", BASE, len(heap), len(roots), len(free), 0)
    return preamble + words(*roots) + b"".join(struct.pack("<II", *r) for r in free) + heap


def expect(verdict, before, after):
    for name, contents in [("before", before), ("after", after)]:
        with open(name, "wb") as file:
            file.write(contents)
    command = [os.environ["PROGRAM"], "check", "before", "after", "--all"]
    run = subprocess.run(command, capture_output=True, text=True, timeout=60)
    first_line = run.stdout.partition("\n")[0]
    assert (run.returncode, first_line) == (1, f"FAIL: {verdict}"), (run.returncode, first_line)


# Every root leads to one huge object, which differs only in its last byte.
size = 1 << 25
huge = header(0, size) + bytes(size)
roots = [BASE] * MANY
expect("changed data", image(roots, huge), image(roots, huge[:-1] + b"x"))

# Every root but the first leads to a second copy of it.
copies = [BASE] + [BASE + len(huge)] * (MANY - 1)
expect("split sharing", image(roots, huge), image(copies, huge + huge))

# Every word looks like the header of a huge object, and a root points at each of the first many.
headers = header(0, size) * (size // 8 + 1)
inside = [BASE + 8 * i for i in range(MANY)]
expect("wrong reference", image(roots, headers), image(inside, headers))

# The whole heap is freed over and over.
expect("bytes declared twice", image([], b""), image([], bytes(size), [(0, size)] * MANY))


# There's a finding at every object of a chain that turns at every step.
def zigzag(mark):
    nodes = []
    for i in range(MANY):
        following = BASE + 24 * (i + 1) if i + 1 < MANY else 0
        nodes.append(header(2, 0, mark) + (words(following, 0) if i % 2 else words(0, following)))
    return image([BASE], b"".join(nodes))


expect("mark left set", zigzag(0), zigzag(1))
