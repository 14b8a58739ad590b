#!/usr/bin/env python3
"""Runs large, disordered logs through the built program, and compares every record with a model
that sorts the whole log. Times here are in milliseconds."""
import bisect
import json
import os
import random
import subprocess
from collections import defaultdict
from datetime import datetime, timedelta

EVENT_COUNT = 200_000
IDLE = 30_000
SKEW = 2_000
PHONE_COUNT = 5_000
YEAR = 365 * 86_400_000


def rfc3339(time):
    moment = datetime(1970, 1, 1) + timedelta(milliseconds=time)
    return moment.isoformat(timespec="milliseconds") + "Z"


def make_log():
    """Times are multiples of 100, so that ties, and gaps of exactly a limit, are common."""
    rng = random.Random(1)
    for n in range(EVENT_COUNT):
        delay = rng.randrange(25 if rng.random() < 0.1 else 5)
        yield {
            "n": n,
            "time": 1_799_312_400_000 + 100 * (n // 2 - delay),
            "user": "robot" if n % 5 == 0 else f"user {rng.randrange(300)}",
            "event": "view" if n % 5 == 0 else rng.choice(["login", "logout"] + ["view"] * 10),
        }


def with_phones(log, errors):
    """Gives each event a phone for its clock, and adds that phone's error to its time."""
    rng = random.Random(2)
    for event in log:
        phone = rng.randrange(PHONE_COUNT)
        yield {**event, "phone": phone, "time": event["time"] + errors.get(phone, 0)}


def end_reason(event, following, log_time):
    if event["event"] == "logout":
        return "end_condition"
    if (following or log_time or event)["time"] - event["time"] > IDLE:
        return "idle_timeout"
    if following is None:
        return "end_of_input"
    return "restart" if following["event"] == "login" else None


def model(log, clock_field, quorum):
    """`ranking` has every clock's newest event, and `log_time` is the one at the quorum's place."""
    late, by_user, ranks, ranking, log_time = [], defaultdict(list), {}, [], None
    for event in log:
        clock, rank = event[clock_field], (-event["time"], event["n"])
        if clock in ranks:
            del ranking[bisect.bisect_left(ranking, ranks[clock])]
        ranks[clock] = min(rank, ranks.get(clock, rank))
        bisect.insort(ranking, ranks[clock])
        if len(ranking) >= quorum:
            log_time = log[ranking[quorum - 1][1]]
        if log_time is None or log_time["time"] - event["time"] <= SKEW:
            by_user[event["user"]].append(event)
            continue
        late.append({
            "line": event["n"] + 1,
            "user": event["user"],
            "time": rfc3339(event["time"]),
            "behind_seconds": (log_time["time"] - event["time"]) / 1000,
            "behind_line": log_time["n"] + 1,
            "event": event,
        })

    sessions = []
    for user, own in by_user.items():
        own.sort(key=lambda event: event["time"])
        events = []
        for event, following in zip(own, own[1:] + [None]):
            events.append(event)
            if reason := end_reason(event, following, log_time):
                first = events[0]
                sessions.append({
                    "user": user,
                    "start": rfc3339(first["time"]),
                    "end": rfc3339(event["time"]),
                    "duration_seconds": (event["time"] - first["time"]) / 1000,
                    "start_reason": "start_condition" if first["event"] == "login" else "activity",
                    "end_reason": reason,
                    "event_count": len(events),
                    "events": events,
                })
                events = []

    return sessions, late


def by_first_event(sessions):
    return sorted(sessions, key=lambda session: session["events"][0]["n"])


def run(log, options=""):
    command = [os.environ["PROGRAM"], "--start", 'event = "login"', "--end", 'event = "logout"']
    command += f"--idle {IDLE}ms --skew {SKEW}ms --late late --epoch-unit milliseconds".split()
    text = "".join(json.dumps(event) + "\n" for event in log)
    output = subprocess.check_output(command + options.split(), input=text, text=True)
    with open("late") as report:
        late = [json.loads(line) for line in report]
    return by_first_event(map(json.loads, output.splitlines())), late


def check(log, options="", clock_field="user", quorum=1):
    sessions, late = model(log, clock_field, quorum)
    assert len({session["end_reason"] for session in sessions}) == 4, "the log is too plain"
    assert run(log, options) == (by_first_event(sessions), late)
    return late


log = list(make_log())
assert check(log), "the log is too plain"

# A few phones are fast, a year ahead or slow, and the quorum is in the thousands.
errors = {phone: [90_000, YEAR, -600_000][phone % 3] for phone in range(60)}
wrong = list(with_phones(log, errors))
late = check(wrong, "--clock-field phone --quorum 2000", "phone", 2000)
assert {record["event"]["phone"] for record in late} == set(range(2, 60, 3))

# Shifting each of them back gives the records of the true log, apart from the times as logged.
shifts = "".join(f" --shift {phone}={-error}ms" for phone, error in errors.items())
sessions, late = run(wrong, "--clock-field phone" + shifts)
for event in [record["event"] for record in late] + [e for s in sessions for e in s["events"]]:
    event["time"] -= errors.get(event["phone"], 0)
assert (sessions, late) == run(list(with_phones(log, {})))
