// Looks for a clock that may be fast. A quorum keeps such a clock from making the others' events
// late, so it shows only in how far they lag behind it. This changes no session or late event.
import ./clocks { Stamp }
import ./event { Event }

// An event that wasn't late, though it was more than the skew behind the newest time before it.
// `newest_line` first gave that time, by the clock that may be fast.
pub data Lag { line: Int, behind: Duration, newest_line: Int, newest_clock: Text }

pub type LagFinder {
  skew: Duration,
  // The greatest time so far, on the first line that had it.
  pub readonly newest: Stamp? = none,
  // That line's clock.
  newest_clock: Text = "",
  // The longest lag so far, or the first of those that tie.
  pub readonly worst: Lag? = none,
}

pub fn LagFinder.new(skew: Duration) -> LagFinder { LagFinder { skew } }

// Call this for each event that isn't late.
pub fn LagFinder.add(edit self, event: Event) {
  claim @newest
    == if old @newest is some(before) and before.time >= event.time {
      before
    } else {
      Stamp { time: event.time, line: event.line }
    }

  if @newest is some(newest) and event.time <= newest.time {
    behind = newest.time - event.time
    if behind <= (@worst?.behind else @skew) { return }
    @worst = Lag { line: event.line, behind, newest_line: newest.line, newest_clock: @newest_clock }
  } else {
    @newest = Stamp { time: event.time, line: event.line }
    @newest_clock = event.clock()
  }
}

// No event of the log is after the stamp's time, and the first to have that time is on its line.
pub spec fn is_newest(log: [Event], newest: Stamp?) -> Bool {
  stamp = newest else return log.is_empty()
  (every event in log { event.time <= stamp.time }) and any at, first in log {
    first.time == stamp.time
      and first.line == stamp.line
      and every i in 0..at { log[i].time < stamp.time }
  }
}
