# Notes
These add to SPEC.md and README.md.

## Rules that must always hold
1. No event is lost or repeated, however wrong the clocks are: each is in exactly one session, or in
   the late report.
2. A session has one user's events, in timestamp order, with no gap longer than the idle timeout. In
   every rule, an event's time is the one that it has after any `--shift`.
3. An event that meets the end condition is the last of its session, and one that meets the start
   condition is the first.
4. An event is late exactly when `--quorum` different clocks have each given an earlier line that's
   more than the skew ahead of it.
5. A sitting is never cut in two without cause, and the reason given for its end is true.
6. `--late` and `--skipped` never empty or overwrite a file that has anything in it, except an
   earlier file of their own kind, and `--skipped` not even that if the log is piped in. A file that
   begins with `sessionize: ` counts as an earlier one, and standard error's file isn't looked into.
   The log is never overwritten, unless it's hidden behind a pipe and this rule allows it.
7. Unless a write fails, every line that's skipped is in the `--skipped` file exactly once, and no
   other line is.
8. No record of a late event or a skipped line is placed, reported or skipped when it comes back
   through a pipe, so long as it can be known by its members.
9. Two numeric ids with the same whole value, up to 30 digits, are one user. Two with different
   values never are.
10. In a condition, a missing field is null, however deep it is.
11. A condition's short forms match exactly what its long ones do, whatever the event holds. So
    `a != b` is `not a = b`, and likewise for `not in`, `not like`, `not contains` and
    `not starts_with`. And `a in (x, y)` is `a = x or a = y`.

## Other rules
### Lines, users and times
- Blank lines are ignored. If a line repeats a name, its last value counts.
- A log that's a file is read up to the size that it had when the run began.
- A line is skipped if its user is missing, null or an empty text, or if it has no time in the years
  0 to 9999, both as it's logged and once it's shifted. Its time and its clock count for nothing.
- A whole number of up to 30 digits, not counting its sign, is the user with those plain digits, so
  `4.2e1` is `"42"` and `-0` is `"0"`. Any other number stays as it's written, and so does every
  text, even `"42.0"` or `" "`.
- An escape that's half a character, such as `\ud800`, is kept in a user's id, and `=` and `in` tell
  it from any other. For order, `contains`, `starts_with` and `like`, it counts as U+FFFD.
- Times are compared to the microsecond.
- A leap second, in any zone, counts as the last microsecond before it, and `--shift` is added to
  that. A condition reads it as the first second of the next day. One can only be at 23:59:60 UTC on
  June 30 or December 31, and any other 60th second isn't a time.
- Conditions, and the events inside records, have each line as it was logged, with its own spelling
  of the id and no shift.

### Sessions and clocks
- A late event has no effect on any session, even if it meets a condition.
- Only the log's times count, never the computer's. So on a live stream, an idle session is written
  when the log's time shows that it has timed out.
- Sessions are written in the order in which they end. A timeout falls `--idle` after the last
  event, and all with `end_of_input` come last. Those that time out together, or end with the input,
  go by the time of their last event, and then by user. Users are texts, so `10` comes before `9`.
- Clocks are ranked by the newest time that each has given, and a tie goes to the earlier line. The
  late report and its summary name the line where the `--quorum`th clock first gave its time.
- Until that many clocks have been seen, nothing is late and sessions wait. If a log with events
  ends that way, a message says so.
- A clock is found and read as a user is. Events with no usable value there share the clock `""`.
- `--shift` may be given once for each clock. The clock is everything before the last `=`, may be
  empty, and is named as in the messages, without the quotes and escapes. So `7=1s` shifts the
  number `7.0`, and `7.0=1s` only the text `"7.0"`. A minus sign covers all of the time after it.

### Fields and conditions
- A dotted field is the member with its whole name, if there is one, even a null. Otherwise its
  steps are followed, so `a.b.c` doesn't find `{"a":{"b.c":1}}`. In a condition, the same goes
  before `.any(…)`, inside it and after `^`. The whole name has dots between its steps even if some
  are in backticks, but a single name in backticks is only that member.
- A dotted field is null if a step on the way to it is a null, a text, a number, true or false.
- Through a list, a field has a value in each of the list's objects, and its other items are
  ignored, even lists. A comparison holds if it holds for one value, or for one pair if both sides
  have several. `= null` holds only if there's no value other than null.
- A written `any(…)` needs an object that meets its condition, so it's false if there are none.
- A comparison with a null or between types is false, apart from `= null`. So `a = b` is false if
  both are missing, and `a != b` is true.
- A text that's compared with a date or a time is read as one, and a date counts as midnight in UTC.
  Two texts are compared as texts, even if both hold times. A list or an object is compared as its
  JSON text.
- `contains`, `starts_with` and `like` ignore ASCII case. In a `like` pattern, `%` matches any run
  of characters and `_` matches one, with no escape.

### Messages and skipped lines
- If any events were late, one line on standard error counts them and names the furthest behind.
- If an event that wasn't late was more than the skew behind an earlier line, the last closing
  message names the furthest behind, and the clock that was ahead of it, even if that's its own.
  Only an error that fails the run, such as a read error, is reported after that.
- No closing message changes the exit code, and nor does a message that can't be written.
- A skipped line's record is written as soon as the line has been read, just after its message.
- Its `text` leaves out the LF or CRLF, and a byte-order mark that starts the log, but keeps a CR
  that no LF follows. Bytes that aren't UTF-8 become U+FFFD. Its `reason` is what the message says,
  except that a field's name isn't escaped for a terminal.

### Stopping early
- After a signal or a read error, the tool writes what was read, and then ends by that signal, or
  with 2. It waits for a slow reader however many SIGTERMs and SIGHUPs come.
- A line that a signal or a read error cuts short is dropped, with no message or record, unless all
  of its object had come.
- If a write fails, the tool stops there with 3, or with 141 if the sessions' reader has gone away,
  even after a signal. Any output may then be incomplete.

### Files and pipes
- A log counts as piped unless it's a regular file or a character device, such as a terminal. So a
  named pipe, `<(…)` and a socket all count.
- Outputs may share a pipe or a terminal, but none may be the log's own pipe. If standard error is
  the log or its pipe, the tool exits with 2 and no message. A link is judged by what it leads to.
- A run that's refused, or whose log can't be opened, creates neither the late report nor the
  `--skipped` file, unless one is a link to the other.
- If standard error is the late report's file or the `--skipped` file, the records and the messages
  share it, and it's emptied only if the shell did that. So `--late f 2<> f` writes over any `f`.
- Nothing keeps standard output or standard error from going to a file that's behind the log's pipe,
  or tells `> out 2> out`, where a message overwrites a session, from `> out 2>&1`.
- A record, in a pipe or on a file's first line, is a JSON object with exactly a late record's six
  members or a skipped line's three, each once. They may have any order and any values, and follow a
  byte-order mark. So another run's records count, and so does an event with just those names.
- A line of 1 GiB or more isn't known as a record, or as the start of an earlier file. Nor is a
  record that has been changed on the way, as by `cat` joining it to a last line with no newline.
  Sessions and messages that come back through a pipe are read as any other line is.
- A record in a piped log ends it as a read error does, with 2 even if a signal came too.
