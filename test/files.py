#!/usr/bin/env python3
"""Gives the judge files and streams that a simulated disk can't stand in for."""
import os
import subprocess
import sys

from images import BASE, header, image

GOOD = image([BASE], header(0, 0))
TERABYTE = 1 << 40


def write(name, contents, size=None):
    """A larger size adds a hole, which takes up no disk."""
    with open(name, "wb") as file:
        file.write(contents)
        file.truncate(size)


def run(*arguments):
    command = [os.environ["PROGRAM"], *arguments]
    done = subprocess.run(command, capture_output=True, text=True, timeout=60)
    return done.returncode, done.stdout, done.stderr


def run_on_endless_pipe(start, *arguments):
    """Fails unless the judge stops reading. The pipe ends at 64 MB, in case it doesn't."""
    pipes = dict(stdin=subprocess.PIPE, stdout=subprocess.PIPE, stderr=subprocess.PIPE)
    with subprocess.Popen([os.environ["PROGRAM"], *arguments], bufsize=0, **pipes) as judge:
        try:
            for piece in [start] + [bytes(1 << 16)] * 1024:
                judge.stdin.write(piece)
        except BrokenPipeError:
            return judge.wait(60), judge.stdout.read().decode(), judge.stderr.read().decode()
    raise AssertionError(f"{arguments} read to the end")


def expect_refused(run_with, name, why):
    """Tries the file in each place where the judge takes one."""
    trouble = (2, "", f"heapjudge: {name} isn't a heap image: {why}\n")
    for arguments, expected in [
        (["check", "good", name], (1, f"FAIL: the returned file isn't a heap image: {why}\n", "")),
        (["check", name, "good"], trouble),
        (["show", name], trouble),
    ]:
        result = run_with(*arguments)
        assert result == expected, (arguments, result)


write("good", GOOD)

# A collector that seeks to an address, and not to an offset, leaves a file larger than any memory.
# One that loops may write forever. Neither is read further than its preamble says that it goes.
NO_PREAMBLE = "it doesn't begin with a HEAPIMG1 preamble"
LARGEST = GOOD[:16] + b"\xff" * 16
for start, why in [
    (GOOD, f"its counts add up to 48 bytes, but it has {TERABYTE}"),
    (LARGEST, f"its counts add up to {32 + 25 * (2**32 - 1)} bytes, but it has {TERABYTE}"),
    (b"", NO_PREAMBLE),
]:
    write("vast", start, TERABYTE)
    expect_refused(run, "vast", why)
    os.remove("vast")

for start, why in [(GOOD, "its counts add up to 48 bytes, but it has more"), (b"", NO_PREAMBLE)]:
    expect_refused(lambda *arguments: run_on_endless_pipe(start, *arguments), "/dev/stdin", why)

# A pipe that ends is read like a file.
for piped, line in [(GOOD, b"PASS: 1 of 1 object"), (GOOD[:-1], b"48 bytes, but it has 47")]:
    command = [os.environ["PROGRAM"], "check", "good", "/dev/stdin"]
    assert line in subprocess.run(command, input=piped, capture_output=True, timeout=60).stdout

# Output that's lost is trouble, whatever the verdict was.
write("failing", image([], header(0, 0)))
write("junk", b"?")
checks = [["check", "good", after] for after in ["good", "failing", "junk"]]
for arguments in checks + [["show", "good"]]:
    with open("/dev/full", "w") as full:
        command = [os.environ["PROGRAM"], *arguments]
        done = subprocess.run(command, stdout=full, stderr=subprocess.PIPE, text=True, timeout=60)
    assert done.returncode == 2 and done.stderr.startswith("heapjudge: "), done

# A link that the user names is followed, even out of the folder that an exam works in.
os.mkdir("temporary")
os.symlink(sys.executable, "temporary/link")
os.environ["TMPDIR"] = os.path.abspath("temporary")
expect_refused(run, "temporary/link", NO_PREAMBLE)
