#!/usr/bin/env python3
"""Gives the judge files and streams that a simulated disk can't stand in for."""
import os
import subprocess

from images import BASE, header, image

GOOD = image([BASE], header(0, 0))
TERABYTE = 1 << 40


def write(name, contents, size=None):
    """A larger size adds a hole, which takes up no disk."""
    with open(name, "wb") as file:
        file.write(contents)
        file.truncate(size)


def run(*arguments):
    command = [os.environ["PROGRAM"], *arguments]
    done = subprocess.run(command, capture_output=True, text=True, timeout=60)
    return done.returncode, done.stdout, done.stderr


write("good", GOOD)

# A collector that seeks to an address, and not to an offset, leaves a file larger than any memory.
write("vast", GOOD, TERABYTE)
why = f"isn't a heap image: its counts add up to 48 bytes, but it has {TERABYTE}\n"
result = run("check", "good", "vast")
assert result == (1, f"FAIL: the returned file {why}", ""), result
os.remove("vast")
