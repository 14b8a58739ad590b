# Notes

## Open questions
- **Where does an event go if its user has no open session, and it doesn't meet the start
  condition?** The spec has filters define starts, but also puts every event in a session or in the
  late report. So it opens a session, whose `start_reason` is `activity`. These are easy to drop.
- **What does a start event do to an open session?** It ends it, with the reason `restart`, and
  opens the next. So a start condition should be something that happens once in a sitting.
- **What is lateness measured against?** The newest time so far in the whole stream, from any user.
  So one event dated far in the future makes all that follow it late. It can't be told from a quiet
  spell in the log, so it's believed, and the late report names its line.
- **Is a line with no user or no time an event?** No, since it can be neither placed nor called
  late. It's reported on standard error, the run goes on, and the exit code is 1.

## Rules that must always hold
1. No event is lost or repeated: each is in exactly one session, or in the late report.
2. A session has one user's events, in timestamp order.
3. No gap between consecutive events of a session is longer than the idle timeout.
4. An event that meets the end condition is the last of its session, and one that meets the start
   condition is the first.
5. An event is late only if it's further behind than the skew allows, and then it always is.
6. A sitting is never cut in two without cause, and the reason given for its end is true.
7. The log that's being read is never overwritten.
