#!/usr/bin/env python3
"""Leads each of the built program's outputs back into its piped log. Every run must end by itself
with 2, and write no record twice."""
import json
import os
import subprocess
from pathlib import Path

COMMAND = [os.environ["PROGRAM"], *"--start false --end false --idle 1m --skew 5s".split()]
LINE_COUNT = 100_000


def line(n):
    return "oops" if n % 10 == 5 else json.dumps({"user": n % 50, "time": n if n % 10 else -99})


def run(script):
    """The script runs the program as `S`, with limits on its time and on the size of its files."""
    prelude = 'ulimit -f 100000; command=("$@"); S() { timeout -s KILL 30 "${command[@]}" "$@"; }; '
    result = subprocess.run(["bash", "-c", prelude + script, "bash", *COMMAND], capture_output=True)
    return result.returncode, result.stderr.decode()


Path("log").write_text("".join(line(n) + "\n" for n in range(1, LINE_COUNT + 1)))
os.mkfifo("pipe")

# The file is read behind the pipe while it's being written.
for options in ["--late out", "--late /dev/null --skipped out"]:
    for script in ["cat log out | S {}", "S {} <(cat log out)", "cat log out > pipe & S {} pipe"]:
        Path("out").write_text("")
        exit_code, messages = run(script.format(options) + " > /dev/null")
        assert exit_code == 2, (script, options, exit_code)
        assert f"line {LINE_COUNT + 1} is one of this tool's own records" in messages
        numbers = [json.loads(record)["line"] for record in Path("out").read_text().splitlines()]
        assert numbers == list(range(5 if "skipped" in options else 10, LINE_COUNT + 1, 10))

# As a regular file, the same records are a log.
assert run("S --late late --user-field reason --time-field line out") == (0, "")
assert run("S --late late --user-field reason --time-field line < out") == (0, "")

# The output is the pipe itself, which could then never end.
for output, message in [
    ("--late {}", "sessionize: --late is the log itself\n"),
    ("--late late --skipped {}", "sessionize: --skipped is the log itself\n"),
    ("--late late > {}", "sessionize: standard output is the log itself\n"),
    ("--late late 2> {}", ""),
]:
    for script in [
        "cat log | S " + output.format("/dev/stdin"),
        "exec 3<> pipe; S pipe " + output.format("pipe"),
    ]:
        assert run(script) == (2, message), script
