#!/usr/bin/env python3
"""Judges large generated heaps. At these sizes, anything quadratic would run out of time, and any
recursion out of stack."""
import array
import os
import struct
import subprocess

from images import expect, image

NEW_BASE = 0x200000000


def generate(shape, objects):
    options = ["--shape", shape, "--objects", str(objects)]
    subprocess.run([os.environ["PROGRAM"], "generate", "exercise", *options], check=True, timeout=60)
    with open("exercise", "rb") as file:
        return file.read()


def collect(before, mistake=None):
    """Does what cheney.c does, with two of its mistakes, so that no C compiler is needed."""
    base, size, root_count = struct.unpack_from("<QII", before, 8)
    old, new = array.array("Q", before[len(before) - size:]), array.array("Q")
    fields = []  # The positions in `new` of the references that have been copied.

    def forward(address):
        if address == 0:
            return 0
        at = (address - base) // 8
        word = old[at]
        if word & 0xFF != 0xB1:  # The header has been replaced by a forwarding address.
            return address if mistake == "skip-seen" else word
        start, field_count, data_size = len(new), word >> 16 & 0xFFFF, word >> 32
        new.extend(old[at:at + 1 + field_count + (data_size + 7) // 8])
        if mistake == "short-copy" and data_size % 8:
            new[-1] = 0
        fields.extend(range(start + 1, start + 1 + field_count))
        old[at] = NEW_BASE + 8 * start
        return old[at]

    roots = [forward(root) for root in struct.unpack_from(f"<{root_count}Q", before, 32)]
    for position in fields:  # The list grows as it's read.
        new[position] = forward(new[position])
    used = 8 * len(new)
    return image(roots, new.tobytes() + bytes(size - used), [(used, size - used)], NEW_BASE)


for shape in "mixed list diamonds ring twins wide decoys tangle".split():
    before = generate(shape, 300_000)
    survived = "PASS: 200,000 of 300,000 objects survived, .*"
    expect(survived, before, collect(before), ["--order", "breadth-first"])
    expect("FAIL: stale reference", before, collect(before, "skip-seen"), [])
    expect("FAIL: leftover garbage.*", before, before)

before = generate("list", 3_000_000)
after = collect(before)
expect("PASS: 2,000,000 of 3,000,000 objects survived, .*", before, after, [])
expect("FAIL: changed data", before, collect(before, "short-copy"), [])
for order in ["unmoved", "sliding", "depth-first"]:  # A second root leads into the list.
    expect("FAIL: wrong order", before, after, ["--order", order])
