#!/usr/bin/env python3
"""Stops the built program while it's waiting for a slow reader. The events that it had read must
all come out, each once."""
import json
import os
import signal
import subprocess
import time

EVENT_COUNT = 50_000

# The program leaves a signal alone if it starts with it ignored, as under nohup.
for kind in (signal.SIGINT, signal.SIGHUP):
    signal.signal(kind, signal.SIG_DFL)


def stop_partway(stop):
    with open("log", "w") as log:
        for n in range(EVENT_COUNT):
            log.write(json.dumps({"time": n, "user": n % 50, "last": n % 7 == 0}) + "\n")

    options = "--start false --end last --idle 1h --skew 100s --late late log".split()
    process = subprocess.Popen(
        [os.environ["PROGRAM"], *options], stdout=subprocess.PIPE, stderr=subprocess.PIPE
    )
    first = process.stdout.readline()
    time.sleep(0.5)  # Let the pipe fill up.
    stop(process)
    sessions = [json.loads(line) for line in [first, *process.stdout]]

    times = sorted(event["time"] for session in sessions for event in session["events"])
    assert 0 < len(times) < EVENT_COUNT, len(times)
    assert times == list(range(len(times))), "an event was lost or repeated"
    assert sessions[-1]["end_reason"] == "end_of_input"
    return process.wait(), process.stderr.read().decode()


outcome = stop_partway(lambda process: process.terminate())
assert outcome == (-signal.SIGTERM, ""), outcome

# This is what happens to a log that's rotated in place.
exit_code, message = stop_partway(lambda process: os.truncate("log", 0))
assert exit_code == 2 and "the log was cut short" in message, (exit_code, message)


def stop_after_the_log(signals, pause=0.1):
    """No session ends until the log has, so the signals come while the open ones are written.
    Returns the exit code, and whether they all were."""
    with open("log", "w") as log:
        for n in range(EVENT_COUNT):
            log.write(json.dumps({"time": 0, "user": n}) + "\n")

    options = "--start false --end false --idle 1h --skew 0s --late late log".split()
    process = subprocess.Popen([os.environ["PROGRAM"], *options], stdout=subprocess.PIPE)
    first = process.stdout.readline()
    for kind in signals:
        process.send_signal(kind)
        time.sleep(pause)

    users = sorted(int(json.loads(line)["user"]) for line in [first, *process.stdout])
    return process.wait(), users == list(range(EVENT_COUNT))


for kind in (signal.SIGINT, signal.SIGTERM, signal.SIGHUP):
    assert stop_after_the_log([kind]) == (-kind, True)

    # After any of them, Ctrl-C doesn't wait for the reader.
    assert stop_after_the_log([kind, signal.SIGINT], pause=1) == (-signal.SIGINT, False)

outcome = stop_after_the_log([signal.SIGTERM, signal.SIGHUP, signal.SIGTERM])
assert outcome == (-signal.SIGTERM, True), outcome


def stop_piped(data):
    """Returns the bytes that the program took from its input, and the times that it wrote."""
    read_end, write_end = os.pipe()
    os.write(write_end, data)
    options = "--start false --end true --idle 1h --skew 0s --late late".split()
    process = subprocess.Popen(
        [os.environ["PROGRAM"], *options], stdin=read_end, stdout=subprocess.PIPE
    )
    first = process.stdout.readline()
    time.sleep(0.5)  # Let the pipe fill up.
    process.terminate()
    times = [json.loads(line)["events"][0]["time"] for line in [first, *process.stdout]]
    assert process.wait() == -signal.SIGTERM

    os.close(write_end)
    with open(read_end, "rb") as rest:
        return data[: len(data) - len(rest.read())], times


# What has been taken from a pipe can't be read again, so every whole event in it must come out.
taken, times = stop_piped(b"".join(b'{"time":%d,"user":1}\n' % n for n in range(1000)))
taken_count = taken.count(b"}")
assert times == list(range(taken_count)), f"{len(times)} of {taken_count} events were written"
