#!/usr/bin/env python3
"""Times the built program with a list of one value, and of a thousand, for each kind of value. They
must take about as long, and find just the listed values."""
import json
import os
import resource
import subprocess
from datetime import datetime, timedelta
from pathlib import Path

EVENT_COUNT = 30_000
LIST_SIZE = 1000
MAX_RATIO = 3  # Trying each value in turn takes over 15 times as long.


def run(start):
    """Returns the least CPU time of three runs, and how many events met the condition."""
    options = "--end true --idle 1m --skew 0s --late late log".split()
    times = []
    for _ in range(3):
        before = resource.getrusage(resource.RUSAGE_CHILDREN)
        output = subprocess.check_output([os.environ["PROGRAM"], "--start", start, *options])
        after = resource.getrusage(resource.RUSAGE_CHILDREN)
        times.append(after.ru_utime + after.ru_stime - before.ru_utime - before.ru_stime)

    return min(times), output.count(b'"start_condition"')


def moment(n):
    return (datetime(2027, 1, 7) + timedelta(seconds=n)).isoformat() + "Z"


# The nth value of each kind, as it's logged and as a condition has it.
KINDS = {
    "text": lambda n: (f'"/item/{n}"', f'"/item/{n}"'),
    "whole": lambda n: (f"{n}", f"{n}.0"),
    "fraction": lambda n: (f"{n}.50", f"{n}.5"),
    "huge": lambda n: (f"{n + 1}e30", f"{n + 1}0e29"),
    "time": lambda n: (f'"{moment(n)}"', moment(n)),
}
KINDS["mixed"] = lambda n: list(KINDS.values())[n % 5](n)


def check(kind, start, expected_count):
    written = [KINDS[kind](n)[1] for n in range(LIST_SIZE)]
    short, _ = run(start.format(written[0]))
    long, count = run(start.format(", ".join(written)))
    assert count == expected_count, (kind, start, count)
    assert long < MAX_RATIO * short, (kind, start, short, long)


for kind, value in KINDS.items():
    line = '{"time":0,"user":1,"a":%s,"items":[{"b":%s}]}\n'
    Path("log").write_text("".join(line % (value(n)[0], value(n)[0]) for n in range(EVENT_COUNT)))
    check(kind, "a in ({})", LIST_SIZE)

# Wherever the list stands, here on the last of those logs.
check("mixed", "a not in ({})", EVENT_COUNT - LIST_SIZE)
check("mixed", "user = 1 and (false or items.b in ({}))", LIST_SIZE)
check("mixed", "items.any(^a not in ({}))", EVENT_COUNT - LIST_SIZE)
check("mixed", '"/item/995" in ({})', EVENT_COUNT)
