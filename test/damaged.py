#!/usr/bin/env python3
"""Pipes a large log with many damaged lines through the built program. --skipped must keep them
all, however long they are, and change no other output."""
import json
import os
import random
import subprocess
from pathlib import Path

LINE_COUNT = 200_000

rng = random.Random(1)
lines = [b'{"time":%d,"user":%d}' % (n - rng.randrange(5), n % 300) for n in range(LINE_COUNT)]
damaged = sorted(rng.sample(range(LINE_COUNT), LINE_COUNT // 10))
for n in damaged:
    size = 5_000_000 if n == damaged[0] else rng.randrange(60)
    lines[n] = b"x" + rng.randbytes(size).replace(b"\n", b"")
log = b"".join(line + b"\r\n" for line in lines)
Path("log").write_bytes(log)


def run(options=""):
    options += " --start false --end false --idle 1s --skew 2s --late late"
    command = [os.environ["PROGRAM"], *options.split()]
    result = subprocess.run(command, input=log, capture_output=True)
    assert result.returncode == 1, result.returncode
    return result.stdout, result.stderr, Path("late").read_bytes()


without = run()
expected = [
    {"line": n + 1, "reason": "it isn't JSON in UTF-8", "text": lines[n].decode(errors="replace")}
    for n in damaged
]

# The second run reads a file, and has to recognize the first one's by its long first line.
for source in ["-", "log"]:
    assert run(f"--skipped skipped {source}") == without
    assert [json.loads(line) for line in Path("skipped").read_bytes().splitlines()] == expected
