#!/usr/bin/env python3
"""Points the built program's outputs at every choice of files, among them the log and each
other's. The log must never change, and a run that isn't refused must leave every record whole."""
import itertools
import os
import subprocess
from pathlib import Path

LOG = '{"time":9,"user":"ann"}\n{"time":1,"user":"bob"}\noops\n{"time":2,"user":"cy"}\n'
OPTIONS = "--start false --end true --idle 1m --skew 0s".split()


def run(late, sessions, messages, flags, skipped=None):
    """Returns the exit code. Two streams with one file share it as after 2>&1."""
    Path("log").write_text(LOG)
    for name in "abcd":
        Path(name).write_text("")

    streams = {name: os.open(name, os.O_WRONLY | flags) for name in {sessions, messages}}
    command = [os.environ["PROGRAM"], *OPTIONS, "--late", late, "log"]
    command += ["--skipped", skipped] if skipped else []
    result = subprocess.run(command, stdout=streams[sessions], stderr=streams[messages])
    for stream in streams.values():
        os.close(stream)

    return result.returncode


def lines_in(*names):
    return sorted(line for name in set(names) for line in Path(name).read_text().splitlines())


assert run("a", "b", "c", 0) == 1
everything = lines_in("a", "b", "c")
assert len(everything) == 5, "one session, two late events and two messages"

os.symlink("/dev/stderr", "link")
files = ["log", "a", "b", "c"]
for case in itertools.product([*files, "/dev/stderr", "link"], files, files, [0, os.O_APPEND]):
    late, sessions, messages, _ = case
    late_file = late if late in files else messages
    is_refused = "log" in (late_file, sessions, messages) or late_file == sessions
    exit_code = run(*case)
    assert Path("log").read_text() == LOG, f"the log was changed: {case}"
    assert exit_code == (2 if is_refused else 1), (exit_code, case)
    if not is_refused:
        assert lines_in(late_file, sessions, messages) == everything, case

assert run("a", "b", "c", 0, "d") == 1
everything = lines_in("a", "b", "c", "d")
assert len(everything) == 6, "the same, and one skipped line"

skipped_names = [*files, "d", "link"]
for case in itertools.product(["a", "/dev/stderr"], "b", "abcd", [0, os.O_APPEND], skipped_names):
    late, sessions, messages, _, skipped = case
    late_file = late if late in files else messages
    skipped_file = messages if skipped == "link" else skipped
    is_refused = len({"log", late_file, sessions, skipped_file}) < 4
    exit_code = run(*case)
    assert Path("log").read_text() == LOG, f"the log was changed: {case}"
    assert exit_code == (2 if is_refused else 1), (exit_code, case)
    if not is_refused:
        assert lines_in(late_file, sessions, messages, skipped_file) == everything, case
