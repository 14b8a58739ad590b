# Notes

## Rules that must always hold
1. No event is lost or repeated, however wrong the clocks are: each is in exactly one session, or in
   the late report.
2. A session has one user's events, in timestamp order, with no gap longer than the idle timeout. In
   every rule, an event's time is the one that it has after any `--shift`.
3. An event that meets the end condition is the last of its session, and one that meets the start
   condition is the first.
4. An event is late exactly when `--quorum` different clocks have each given an earlier line that's
   more than the skew ahead of it.
5. A sitting is never cut in two without cause, and the reason given for its end is true.
6. `--late` and `--skipped` never empty or overwrite a file that has anything in it, except an
   earlier file of their own kind, and `--skipped` not even that if the log is piped in. A file that
   begins with `sessionize: ` counts as an earlier one, and standard error's file isn't looked into.
   Even those are never overwritten if they're the log, unless it's hidden behind a pipe.
7. Unless a write fails, every line that's skipped is in the `--skipped` file exactly once, and no
   other line is.
8. No record of a late event or a skipped line is placed, reported or skipped when it comes back
   through a pipe, so long as it can be known by its members.
9. Two numeric ids with the same whole value, up to 30 digits, are one user. Two with different
   values never are.
10. In a condition, a missing field is null, however deep it is.
11. A condition's short forms match exactly what its long ones do, whatever the event holds. So
    `a != b` is `not a = b`, and likewise for `not in`, `not like`, `not contains` and
    `not starts_with`. And `a in (x, y)` is `a = x or a = y`.

## Other rules
- An event whose user has no open session opens one, even if it doesn't meet the start condition.
  That session's `start_reason` is `activity`.
- A start event ends its user's open session, with the reason `restart`, and opens the next.
- Clocks are ranked by the newest time that each has given, and a tie goes to the earlier line. The
  `--quorum`th clock's is the log's time. Lateness is measured from that, and the late report names
  the line where that clock first gave it.
- Until that many clocks have been seen, nothing is late and no session is written. If a log with
  events ends that way, a message says so.
- A user's last session times out only if the log's time is more than `--idle` past it. An earlier
  one also does if the user's next event is, even if that's ahead of the log's time.
- A clock is read as a user is. Events with no usable value there share the clock `""`.
- `--shift` names a clock as the messages do, without the quotes and escapes. So `7=1s` shifts the
  number `7.0`, and `7.0=1s` only the text `"7.0"`. A minus sign covers all of the time after it.
- A line is skipped if its time is outside the years 0 to 9999, either as it's logged or once it's
  shifted.
- A line with no user or no time isn't an event. It's reported on standard error, the run goes on,
  and the exit code is 1. Its time makes nothing late and ends no session, and its clock isn't
  counted.
- Events with the same time keep the order of their lines. Times are compared to the microsecond.
- A leap second can only be at 23:59:60 UTC on June 30 or December 31, and any other 60th second
  isn't a time. `--shift` is added to the microsecond that it counts as. A condition reads it as the
  first second of the next day.
- A gap of exactly the idle timeout keeps a session open, and an event that's behind by exactly the
  skew isn't late.
- Only the log's times count, never the clock. So on a live stream, an idle session is written when
  the log's time shows that it has timed out.
- Sessions are written in the order in which they end. A timeout falls `--idle` after the last
  event, and all with `end_of_input` come last. Those that time out together, or end with the input,
  go by the time of their last event, and then by user.
- A session's duration runs from its first event to its last, and leaves out the idle time after it.
- An event that meets both conditions is a session by itself.
- A late event has no effect on any session, even if it meets a condition.
- A user is written as a text, and users are ordered as texts, so `10` comes before `9`. A number's
  sign isn't one of its 30 digits.
- An escape that's half a character, such as `\ud800`, is kept in a user's id, and `=` and `in` tell
  it from any other. For order, `contains`, `starts_with` and `like`, it counts as U+FFFD.
- A log that's a file is read up to the size that it had when the run began.
- Blank lines are ignored. If a line repeats a name, its last value counts.
- In a condition, a comparison with a null or between types is false, apart from `= null`. So
  `a = b` is false if both are missing, and `a != b` is true.
- Only a field's whole name is tried as one member, so `a.b.c` doesn't find `{"a":{"b.c":1}}`. The
  whole name is its steps with dots between them, even if some are in backticks.
- A dotted field is null if a step on the way to it is missing, or is a null, a text, a number, true
  or false.
- A dotted field that goes through a list has a value in each of the list's objects, and its other
  items are ignored, even lists. A comparison holds if it holds for one value, or for one pair if
  both sides have several. `= null` holds only if there's no value other than null.
- A written `any(…)` needs an object that meets its condition, so it's false if there are none.
- In a condition, a text that's compared with a date or a time is read as one, and a list or an
  object is compared as its JSON text. `contains`, `starts_with` and `like` ignore ASCII case.
- In a `like` pattern, `%` matches any run of characters and `_` matches one, with no escape.
- A date is compared with a time as midnight in UTC. Two texts are compared as texts, even if both
  hold times.
- If any events were late, one line on standard error counts them and names the furthest behind.
- If an event that wasn't late was more than the skew behind an earlier line, the last closing
  message names the furthest behind, and the clock that was ahead of it, even if that's its own.
  Only an error that fails the run, such as a read error, is reported after that.
- SIGINT, SIGTERM, SIGHUP or a read error ends the log there. What was read is written, and the tool
  then ends by that signal, or with 2. It waits for a slow reader however many signals come, except
  that a Ctrl-C after any of them ends it at once, and loses what's left.
- A line that a signal or a read error cuts short is dropped, unless all of its object had come.
- One of the tool's own records in a piped log gives exit code 2, even if a signal came too. It's
  known by its members as a report's first line is, so one that repeats a name is an ordinary line.
- If a write fails, the tool stops there with 3, or with 141 if the sessions' reader has gone away,
  even after a signal. Any output may then be incomplete.
- The tool refuses to run if any two of the log, the late report, the `--skipped` file and standard
  output are one regular file, or if one of those outputs is the pipe that the log comes through. It
  also refuses if standard error is the log or its pipe, and then exits with 2 and no message.
- If standard error is the late report's file or the `--skipped` file, the records and the messages
  share it, and it's emptied only if the shell did that.
- A `--late` or `--skipped` file that can't be read is refused even if it's empty.
- A log counts as piped unless it's a regular file or a character device, such as a terminal. So a
  named pipe, `<(…)` and a socket all count.
- A first line that repeats one of a late record's six names isn't a report's. The names may be in
  any order and have any values, and a byte-order mark may come before the object.
- A skipped line's record is written as soon as the line has been read, just after its message. A
  blank line, a late event and a line that's dropped for being cut short have none.
- A skipped line's `text` leaves out a byte-order mark that starts the log, and keeps a CR that no
  LF follows. Its `reason` has a field's name as it is, even where the message escapes a character
  that a terminal would act on.
- A run that's refused, or whose log can't be opened, changes neither the late report nor the
  `--skipped` file. If one of them can't be created, the other isn't emptied, except that a
  `--skipped` device or socket that can't be opened still empties the late report.
- An earlier file of skipped lines is known by its first line, as a report is, but with the three
  names `line`, `reason` and `text`. In either, a first line of 1 GiB or more isn't recognized.
