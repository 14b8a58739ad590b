#!/usr/bin/env python3
"""Times the built program with a list of one value, and of a thousand. They must take about as long,
and find just the listed values."""
import json
import os
import resource
import subprocess
from pathlib import Path

EVENT_COUNT = 30_000
LIST_SIZE = 1000
MAX_RATIO = 3  # Trying each value in turn takes over 15 times as long.


def run(start):
    """Returns the least CPU time of three runs, and how many events met the condition."""
    options = "--end true --idle 1m --skew 0s --late late log".split()
    times = []
    for _ in range(3):
        before = resource.getrusage(resource.RUSAGE_CHILDREN)
        output = subprocess.check_output([os.environ["PROGRAM"], "--start", start, *options])
        after = resource.getrusage(resource.RUSAGE_CHILDREN)
        times.append(after.ru_utime + after.ru_stime - before.ru_utime - before.ru_stime)

    return min(times), output.count(b'"start_condition"')


events = [{"time": n, "user": 1, "path": f"/item/{n}"} for n in range(EVENT_COUNT)]
Path("log").write_text("".join(json.dumps(event) + "\n" for event in events))
short, _ = run('path in ("/item/0")')
long, count = run("path in (%s)" % ", ".join(f'"/item/{n}"' for n in range(LIST_SIZE)))
assert count == LIST_SIZE, count
assert long < MAX_RATIO * short, (short, long)
