#!/usr/bin/env python3
"""Runs a large, disordered log through the built program, and compares every record with a model
that sorts the whole log. Times here are in milliseconds."""
import json
import os
import random
import subprocess
from collections import defaultdict
from datetime import datetime, timedelta

EVENT_COUNT = 200_000
IDLE = 30_000
SKEW = 2_000


def rfc3339(time):
    moment = datetime(1970, 1, 1) + timedelta(milliseconds=time)
    return moment.isoformat(timespec="milliseconds") + "Z"


def make_log():
    """Times are multiples of 100, so that ties, and gaps of exactly a limit, are common."""
    rng = random.Random(1)
    for n in range(EVENT_COUNT):
        delay = rng.randrange(25 if rng.random() < 0.1 else 5)
        yield {
            "n": n,
            "time": 1_799_312_400_000 + 100 * (n // 2 - delay),
            "user": "robot" if n % 5 == 0 else f"user {rng.randrange(300)}",
            "event": "view" if n % 5 == 0 else rng.choice(["login", "logout"] + ["view"] * 10),
        }


def end_reason(event, following, newest):
    if event["event"] == "logout":
        return "end_condition"
    if (following or newest)["time"] - event["time"] > IDLE:
        return "idle_timeout"
    if following is None:
        return "end_of_input"
    return "restart" if following["event"] == "login" else None


def model(log):
    late, by_user, newest = [], defaultdict(list), log[0]
    for event in log:
        if event["time"] > newest["time"]:
            newest = event
        if newest["time"] - event["time"] <= SKEW:
            by_user[event["user"]].append(event)
            continue
        late.append({
            "line": event["n"] + 1,
            "user": event["user"],
            "time": rfc3339(event["time"]),
            "behind_seconds": (newest["time"] - event["time"]) / 1000,
            "behind_line": newest["n"] + 1,
            "event": event,
        })

    sessions = []
    for user, own in by_user.items():
        own.sort(key=lambda event: event["time"])
        events = []
        for event, following in zip(own, own[1:] + [None]):
            events.append(event)
            if reason := end_reason(event, following, newest):
                first = events[0]
                sessions.append({
                    "user": user,
                    "start": rfc3339(first["time"]),
                    "end": rfc3339(event["time"]),
                    "duration_seconds": (event["time"] - first["time"]) / 1000,
                    "start_reason": "start_condition" if first["event"] == "login" else "activity",
                    "end_reason": reason,
                    "event_count": len(events),
                    "events": events,
                })
                events = []

    return sessions, late


def by_first_event(sessions):
    return sorted(sessions, key=lambda session: session["events"][0]["n"])


log = list(make_log())
command = [os.environ["PROGRAM"], "--start", 'event = "login"', "--end", 'event = "logout"']
command += f"--idle {IDLE}ms --skew {SKEW}ms --late late --epoch-unit milliseconds".split()
text = "".join(json.dumps(event) + "\n" for event in log)
output = subprocess.run(command, input=text, stdout=subprocess.PIPE, text=True, check=True).stdout

sessions, late = model(log)
assert late and len({session["end_reason"] for session in sessions}) == 4, "the log is too plain"
assert by_first_event(map(json.loads, output.splitlines())) == by_first_event(sessions)
with open("late") as report:
    assert [json.loads(line) for line in report] == late
