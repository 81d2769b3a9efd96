#!/usr/bin/env python3
"""Gives exams to collectors that do what only a real process can."""
import os
import signal
import sys
import time

from exams import WORK, exam, expect, finish, shell, start

SMALL = "--max-objects 0 --seeds 1"
PASSED = "PASS: 10 of 10 heaps passed\n"


def failure(mistake, report):
    counts = "(1)\n  not run (9)" if mistake == "timed out" else "(10)"
    return (
        f"FAIL: 0 of 10 heaps passed\n  {mistake} {counts}\n\n"
        f"== {mistake}: --shape mixed --objects 0 --seed 1, round 1\nFAIL: {report}\n"
    )


def wait_until(condition):
    deadline = time.monotonic() + 20
    while not condition():
        assert time.monotonic() < deadline
        time.sleep(0.01)


# A helper holds this pipe open for as long as it lives.
os.mkfifo("alive")
ALIVE = os.open("alive", os.O_RDONLY | os.O_NONBLOCK)
HELPER = "trap '' TERM INT HUP; exec 3> alive; sleep 60 & "


def helpers_are_dead():
    try:
        return os.read(ALIVE, 1) == b""
    except BlockingIOError:
        return False


# It gets its arguments as they were given, the user's folder and variables, and no input.
inspect = '[ "$1|$2|$3|$4|$PLAIN|$STET_MINE|$(cat)" = "--||--help|* x|1|2|" ] && [ -p alive ]'
collector = shell(inspect + ' && echo noise >&2 && cp "$5" "$6"')
expect(exam(SMALL, *collector, "--", "", "--help", "* x", PLAIN="1", STET_MINE="2"), PASSED)

expect(exam(SMALL, *shell(HELPER + 'mv "$1" "$2"')), PASSED)
wait_until(helpers_are_dead)

for script in [HELPER + "wait", "yes & yes >&2", "kill -STOP $$"]:
    result = exam(SMALL + " --timeout 1", *shell(script))
    expect(result, failure("timed out", "the collector took more than 1 s"))
    wait_until(helpers_are_dead)

result = exam(SMALL, *shell('cp "$1" "$2"; ulimit -c 0; kill -SEGV $$'))
expect(result, failure("crashed", "the collector was killed by signal 11"))

for script in [
    'mkfifo "$2"',
    'ln -s "$1" "$2"',
    'ln -s /dev/zero "$2"',
    'rm "$1"; mkfifo "$1"; mkdir -p "$2/inner"',
    'rm -r "${1%/*}"; ln -s "$PWD" "${1%/*}"',
]:
    result = exam(SMALL + " --keep kept", *shell(script))
    expect(result, failure("no image", "the collector wrote no image"))
    assert os.listdir("kept") == ["1-before.img"]

# A vast file is kept without filling the disk, even one with a second name, which has to be copied.
SEEK = "import os, sys; file = open(sys.argv[2], 'wb'); file.seek({}); file.write(b'x'); {}"
LINK = "os.link(sys.argv[2], sys.argv[1] + '2'); os.path.exists('once') and file.truncate(0)"
for size, then in [(1 << 40, ""), (1 << 28, LINK + "; open('once', 'w')")]:
    result = exam(SMALL + " --keep kept", sys.executable, "-Sc", SEEK.format(size, then))
    why = "the returned file isn't a heap image: it doesn't begin with a HEAPIMG1 preamble"
    expect(result, failure("no image", why))
    with open("kept/1-after.img", "rb") as file:
        file.seek(size - 1)
        assert file.read() == b"\0x" and os.fstat(file.fileno()).st_blocks < 1 << 14
    os.remove("kept/1-after.img")

# An interrupted exam leaves nothing behind.
signal.signal(signal.SIGINT, signal.default_int_handler)  # The judge mustn't inherit SIG_IGN.
for number in [signal.SIGINT, signal.SIGTERM]:
    judge = start("--timeout 60", *shell(HELPER + "touch started; wait"))
    wait_until(lambda: os.path.exists("started"))
    judge.send_signal(number)
    assert finish(judge)[:2] == (-number, "") and os.listdir(WORK) == []
    wait_until(helpers_are_dead)
    os.remove("started")
