# Reviews
Of the bugs below, 3 and 6 are still open. The others have been mended.

## 2027-01-07, at 492d78d
Four bugs, all at the edges. None was found in grouping, lateness, quorums or shifts.

### What was tried
- 10,000 random logs against a separate model, with ties, quorums, shifts, bad lines, CRLF and a
  byte-order mark. Sessions, their order, late events, skipped lines and exit codes all agreed.
- About 100 odd times, ids and conditions, such as the years 0 and 9999, huge exponents, half
  characters, keywords as fields and deep nesting.
- Outputs that are links, pipes, sockets, devices, closed, full or each other. A log that's cut
  short, renamed or added to during a run. The tool piped into itself, and each signal in mid-line.
- A million events in one session, all tied, reversed or late, a million names in one line, and a
  200 MB line. Each took under 5 seconds.

### Bugs, worst first
Here `S` is `sessionize --start false --end false --idle 1m --skew 5s`, and `log` has two lines:

    {"time":10,"user":"ann"}
    {"time":1,"user":"bob"}

**1. If `--late` is the pipe that the log comes through, the tool reads its own report and hangs.**
- Input: `cat log | S --late /dev/stdin`. A named pipe does the same, as in `S --late p p`.
- Right: it's refused with 2, as `--skipped /dev/stdin` is. The spec puts each event in exactly one
  session or in the report, and NOTES.md says that SIGTERM ends the log and writes what was read.
- Seen: Bob's record came back as another late event, again and again. A four-line log had over
  300 MB written into its pipe before the tool stuck. No session was written, and nothing said why.
  It was still there ten minutes after a SIGTERM. SIGKILL or a second Ctrl-C ended it.

**2. A long `in (…)` list takes minutes on a log of the size that README.md quotes.**
- Input: three million events from 20,000 users, such as `{"time":0,"user":"u7","path":"/item/7"}`,
  with `--start 'path in ("/landing/0", …, "/landing/999")'`, a list of 1,000 pages.
- Right: about as long as with one page, since it only asks whether a text is in a fixed list.
- Seen: 4 minutes 41 seconds, against 14 seconds with one page.

**3. A `--skipped` device or socket that can't be opened costs the last run's late report.**
- Input: `S --late late log`, and then `S --late late --skipped /dev/tty log` with no terminal, as
  under cron. The path of a Unix socket does the same.
- Right: exit code 3, and `late` as it was. NOTES.md says "If one of them can't be created, the
  other isn't emptied", and that does hold for a folder or a path in a missing one.
- Seen: exit code 3, and `late` went from 125 bytes to none.

**4. An event in a leap second is put after later ones, and can leave its session.**
- Input, with `--start 'event="login"' --end 'event="logout"' --idle 30m --skew 5s`:

      {"user":"a","time":"2016-12-31T23:59:59Z","event":"login"}
      {"user":"a","time":"2016-12-31T23:59:60.700Z","event":"buy"}
      {"user":"a","time":"2017-01-01T00:00:00.200Z","event":"logout"}

- Right: one session of the three events, in that order. README.md accepts RFC 3339, where `:60`
  comes before midnight, and the spec asks for timestamp order.
- Seen: a session of the login and the logout, and a second with the purchase alone, dated
  `2017-01-01T00:00:00.700Z`. The exit code was 0, with no message.

### For the owner to decide
Each of these was seen, and could hurt a user, but is documented or could fairly be wanted.
- **`--skipped` empties a log that isn't the one being read.** `S --late late --skipped mon tue`
  replaces Monday's log, as NOTES.md's open question says. It's easier to hit than that. At a
  terminal, `S --late late --skipped log`, with the option's path forgotten, empties `log` at once
  and waits for typing. With `< /dev/null` it empties it and exits with 0.
- **An earlier output that's piped back in is lost.** `cat late | S --late late` can empty the file
  before it's read, and then exits with 0. So can `--skipped`, in a run of repaired lines.
- **Saved sessions can pass for a report.** After `S … > all 2>&1`, the file may begin with
  `sessionize: `. A later `--late all` then replaces it, sessions and all.
- **Two runs at once with one `--late` file spoil it.** Each had 100,000 late events and exited
  with 0. The file had 109,491 lines that were JSON, and 730 that weren't.
- **`> out 2> out` puts a message on top of a session, and `--late f 2<> f` writes over any `f`.**
- **A message that can't be written doesn't fail the run.** With `2> /dev/full`, the count of late
  events is lost, and the exit code is 0.
- **A log that's rewritten in place during a run is read as one log,** if it's as long as before.
  401 sessions came from the old text and the rest from the new, with exit code 0. One that's only
  cut short does fail with 2, though the reason given is "it's busy".
- **A line that a signal cuts short leaves no trace:** no message, and no `--skipped` record.
- **Two conditions that look right never match, with no message.** `time > 2027-01-07` is false if
  the log's times are numbers. `user.id = 1` is false of `{"user.id":1}`, which needs backticks,
  though `--user-field user.id` finds that field.

## 2027-01-07, at d702793
A second review of the same code, in places that the first didn't look. It found two more bugs,
numbered on from the four above, which are still open.

### What was tried
- About 40 spellings and sizes of `--idle`, `--skew` and `--shift`, up to the largest accepted, on a
  log that spans the years 0 to 9999. Odd quorums, repeated options and odd file names.
- 40,000 generated conditions with dots, backticks, `^`, keywords and odd spaces, of which 8,000
  were accepted. None caused a panic. About 90 more were checked by hand for their meaning.
- Logs in UTF-16 or Latin-1, with bare CRs or NULs, and joined logs that each have a byte-order mark.
- A terminal (Ctrl-C, Ctrl-D and a hangup), non-blocking pipes, a socket that's reset, a closed
  standard error, a limit on file size, mixed signals, and a signal under endless input.
- A repeated command whose input takes in its own outputs, and a report removed during a run.
- Time and memory: three million different users or clocks, 20,000 shifts, a million half-character
  ids, and conditions on huge texts, numbers and lists. Each took under 10 seconds. Memory stayed
  at 13 MB when sessions kept ending, and reached 1.5 GB with three million open at once.

### Bugs, worst first
`S` is as above.

**5. Repeating `cat *.jsonl | S --late late.jsonl` can grow the report until the disk is full.**
- Input, in an empty folder. Set a limit first, such as `ulimit -f 1000000` in bash:

      seq 100000 | awk '{ printf "{\"user\":%d,\"time\":%d}\n", $1 % 50, $1 % 10 ? $1 : 0 }' > app.jsonl
      cat *.jsonl | S --late late.jsonl > /dev/null
      cat *.jsonl | S --late late.jsonl > /dev/null    # Now the * takes in late.jsonl too.

- Right: the second run ends, with each of the log's 10,000 late events reported once, or it's
  refused. NOTES.md's first rule is that no event is repeated. README.md warns only that an earlier
  report that's piped in is lost.
- Seen: the first run wrote 10,000 records, in 1.3 MB. The second wrote the same events again and
  again, each inside its previous record. From a 2.4 MB log, the report reached the 1 GB limit in
  6 seconds, with 419,419 records, and only that limit stopped it. It did so five times out of five.
- A smaller log ends with exit code 0 and a wrong report. One of 1,000 lines, with 100 late events,
  gave 200 records and the message "200 late events".
- `--skipped skipped.jsonl` does the same. With 10,000 bad lines in 100,000, it reached 1 GB in
  5 seconds, though its ticket wants each line once, and a command that can be repeated.
- Unlike bug 1, both files here are regular files with ordinary names.

**6. A first Ctrl-C loses the open sessions if a SIGTERM or a SIGHUP came before it.**
- Input: 50,000 users with one event each, all at time 0, and `S --late late log` into a reader
  that pauses after one line. Send SIGTERM, then one SIGINT half a second later, and read the rest.
- Right: 50,000 sessions. NOTES.md says that the tool "waits for a slow reader however many signals
  come, except that a second Ctrl-C ends it at once".
- Seen: 323 sessions, and no message. The same two signals in the other order gave all 50,000.
  An owner may prefer this behavior, and then it's NOTES.md and README.md that need the change.

### For the owner to decide
Each of these was seen, and could hurt a user, but is documented or could fairly be wanted.
- **One Ctrl-C loses every open session if the output is piped.** In
  `tail -f log | S --late late | tee out`, it ends `tee` too. `out` had none of the three sessions,
  and the tool exited with 141 and no message. With `> out`, it had all three. README.md says that
  Ctrl-C writes the open sessions, and doesn't warn of this.
- **`tail -f log | S --late late 2>> log` floods the log.** Each message comes back as a line to
  skip. One bad line became 124,000 lines in 3 seconds.
- **A repeated `--start` drops the earlier one, with no message.** With
  `--start 'event="login"' --start 'event="open"'`, a login doesn't meet the start condition.
- **A condition that's pasted from a document can be accepted and never match.** Curly quotes, as in
  `event = “login”`, are read as part of a field's name. So are a no-break space after `event`, and
  the `≥` in `status≥500`.
- **A list of texts has no test for one item.** `tags = "vip"` and `tags in ("vip")` are false of
  `{"tags":["vip"]}`, and `tags contains "vip"` is true of `{"tags":["not_vip"]}` too.
- **A `--shift` that matches no event has no message.** `--shift web8=-90s` does nothing to that
  host's events if `--clock-field host` is forgotten.
- **Memory grows on a live stream while one user never pauses, or too few clocks are busy.** Three
  million small events (under 80 MB) took 723 MB from one user. They took 935 MB with `--quorum 2`
  after all but one clock went quiet.
- **A report that's removed during a run takes the later records with it.** The run still counts
  them in its message, and exits with 0.
