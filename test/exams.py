"""Helpers for the scripts that give exams to real processes."""
import os
import subprocess

WORK = os.path.abspath("working files")
os.mkdir(WORK)


def start(options, *collector, **variables):
    command = [os.environ["PROGRAM"], "exam", *options.split(), "--", *collector]
    pipes = dict(stdin=subprocess.PIPE, stdout=subprocess.PIPE, stderr=subprocess.PIPE)
    return subprocess.Popen(command, env=dict(os.environ, TMPDIR=WORK, **variables), text=True, **pipes)


def finish(judge):
    output, errors = judge.communicate("This isn't for the collector.", timeout=120)
    return judge.returncode, output, errors


def exam(options, *collector, **variables):
    """Returns the exit code, the output and the errors, and checks that no working file is left."""
    result = finish(start(options, *collector, **variables))
    assert os.listdir(WORK) == [], collector
    return result


def shell(script):
    return ["sh", "-c", script, "sh"]


def expect(result, output):
    assert result == (0 if output.startswith("PASS") else 1, output, ""), result
