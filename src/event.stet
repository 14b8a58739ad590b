// One line of the log, with all that's needed to place it.
import ./user { User }

pub data Event {
  line: Int,  // Its line in the input, counted from 1.
  time: Moment,
  user: User,
  is_start: Bool = false,  // Whether it meets the start condition.
  is_end: Bool = false,    // Whether it meets the end condition.
  json: Text = "",         // The event as it was logged.
  // What its clock field says, or none if each user is a clock. Many events are held at once, so
  // it's behind a pointer, which keeps them small.
  named_clock: Frozen<Text>? = none,
}

// Whose clock stamped it. Like a user's `json`, the name is a JSON string.
pub fn Event.clock(self) -> Str {
  if @named_clock is some(name) { name } else { @user.json }
}

// The order in which events belong: by time, and by line if their times are the same.
pub spec fn Event.precedes(self, other: Event) -> Bool {
  if @time == other.time { @line < other.line } else { @time < other.time }
}
