// A correction for one clock, as it's written after --shift.
import cli
import json

// `clock` is a JSON string, as an event's is.
pub data Shift { clock: Text, amount: Duration }

// Reads CLOCK=TIME. The clock's name may be empty, or have an `=` of its own.
pub fn parse(text: Str) -> Shift? {
  (clock, after) = text.cut_last('=')
  time = try after
  amount = if time.strip_prefix("-") is some(length) {
    if length.starts_with("+") or length.starts_with("-") { return none }
    -(try parse_length(length))
  } else {
    try parse_length(time)
  }

  Shift { clock: json.quote(clock), amount }
}

data Length { time: Duration }

Length is cli.Cli

// This goes through `cli`, as --skew does, since `time.parse_duration` accepts more, such as 1ns.
fn parse_length(text: Str) -> Duration? {
  length = cli.parse<Length>("sessionize", ["--time={text}"]) catch _ { return none }
  length.time
}
