// One line of the log, with all that's needed to place it.
import ./user { User }

pub data Event {
  line: Int,  // Its line in the input, counted from 1.
  time: Moment,
  user: User,
  is_start: Bool = false,  // Whether it meets the start condition.
  is_end: Bool = false,    // Whether it meets the end condition.
  json: Text = "",         // The event as it was logged.
}

// The order in which events belong: by time, and by line if their times are the same.
pub spec fn Event.precedes(self, other: Event) -> Bool {
  if @time == other.time { @line < other.line } else { @time < other.time }
}
