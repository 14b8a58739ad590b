# Reviews

## 2027-01-07, at 492d78d
Four bugs, all at the edges. None was found in grouping, lateness, quorums or shifts.

### What was tried
- 10,000 random logs against a separate model, with ties, quorums, shifts, bad lines, CRLF and a
  byte-order mark. Sessions, their order, late events, skipped lines and exit codes all agreed.
- About 100 odd times, ids and conditions, such as the years 0 and 9999, huge exponents, half
  characters, keywords as fields and deep nesting.
- Outputs that are links, pipes, sockets, devices, closed, full or each other. A log that's cut
  short, renamed or added to during a run. The tool piped into itself, and each signal in mid-line.
- A million events in one session, all tied, reversed or late, a million names in one line, and a
  200 MB line. Each took under 5 seconds.

### Bugs, worst first
Here `S` is `sessionize --start false --end false --idle 1m --skew 5s`, and `log` has two lines:

    {"time":10,"user":"ann"}
    {"time":1,"user":"bob"}

**1. If `--late` is the pipe that the log comes through, the tool reads its own report and hangs.**
- Input: `cat log | S --late /dev/stdin`. A named pipe does the same, as in `S --late p p`.
- Right: it's refused with 2, as `--skipped /dev/stdin` is. The spec puts each event in exactly one
  session or in the report, and NOTES.md says that SIGTERM ends the log and writes what was read.
- Seen: Bob's record came back as another late event, again and again. A four-line log had over
  300 MB written into its pipe before the tool stuck. No session was written, and nothing said why.
  It was still there ten minutes after a SIGTERM. SIGKILL or a second Ctrl-C ended it.

**2. A long `in (…)` list takes minutes on a log of the size that README.md quotes.**
- Input: three million events from 20,000 users, such as `{"time":0,"user":"u7","path":"/item/7"}`,
  with `--start 'path in ("/landing/0", …, "/landing/999")'`, a list of 1,000 pages.
- Right: about as long as with one page, since it only asks whether a text is in a fixed list.
- Seen: 4 minutes 41 seconds, against 14 seconds with one page.

**3. A `--skipped` device or socket that can't be opened costs the last run's late report.**
- Input: `S --late late log`, and then `S --late late --skipped /dev/tty log` with no terminal, as
  under cron. The path of a Unix socket does the same.
- Right: exit code 3, and `late` as it was. NOTES.md says "If one of them can't be created, the
  other isn't emptied", and that does hold for a folder or a path in a missing one.
- Seen: exit code 3, and `late` went from 125 bytes to none.

**4. An event in a leap second is put after later ones, and can leave its session.**
- Input, with `--start 'event="login"' --end 'event="logout"' --idle 30m --skew 5s`:

      {"user":"a","time":"2016-12-31T23:59:59Z","event":"login"}
      {"user":"a","time":"2016-12-31T23:59:60.700Z","event":"buy"}
      {"user":"a","time":"2017-01-01T00:00:00.200Z","event":"logout"}

- Right: one session of the three events, in that order. README.md accepts RFC 3339, where `:60`
  comes before midnight, and the spec asks for timestamp order.
- Seen: a session of the login and the logout, and a second with the purchase alone, dated
  `2017-01-01T00:00:00.700Z`. The exit code was 0, with no message.

### For the owner to decide
Each of these was seen, and could hurt a user, but is documented or could fairly be wanted.
- **`--skipped` empties a log that isn't the one being read.** `S --late late --skipped mon tue`
  replaces Monday's log, as NOTES.md's open question says. It's easier to hit than that. At a
  terminal, `S --late late --skipped log`, with the option's path forgotten, empties `log` at once
  and waits for typing. With `< /dev/null` it empties it and exits with 0.
- **An earlier output that's piped back in is lost.** `cat late | S --late late` can empty the file
  before it's read, and then exits with 0. So can `--skipped`, in a run of repaired lines.
- **Saved sessions can pass for a report.** After `S … > all 2>&1`, the file may begin with
  `sessionize: `. A later `--late all` then replaces it, sessions and all.
- **Two runs at once with one `--late` file spoil it.** Each had 100,000 late events and exited
  with 0. The file had 109,491 lines that were JSON, and 730 that weren't.
- **`> out 2> out` puts a message on top of a session, and `--late f 2<> f` writes over any `f`.**
- **A message that can't be written doesn't fail the run.** With `2> /dev/full`, the count of late
  events is lost, and the exit code is 0.
- **A log that's rewritten in place during a run is read as one log,** if it's as long as before.
  401 sessions came from the old text and the rest from the new, with exit code 0. One that's only
  cut short does fail with 2, though the reason given is "it's busy".
- **A line that a signal cuts short leaves no trace:** no message, and no `--skipped` record.
- **Two conditions that look right never match, with no message.** `time > 2027-01-07` is false if
  the log's times are numbers. `user.id = 1` is false of `{"user.id":1}`, which needs backticks,
  though `--user-field user.id` finds that field.
