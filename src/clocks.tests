import ./user { User }

fn event_of(line: Int, clock: Str, second: Int) -> Event {
  Event { line, time: Moment.from_seconds(second), user: User(clock) }
}

// The log's time after each reading of a clock, as its second and its line.
fn log_times(quorum: Int, readings: [(Str, Int)]) -> List<(Int, Int)?> {
  var clocks = Clocks(quorum), times = List<(Int, Int)?>()
  for index, (clock, second) in readings {
    clocks.add(event_of(index + 1, clock, second))
    times.push(clocks.log_time.map(stamp => (stamp.time.seconds(), stamp.line)))
  }

  times
}

test "one clock isn't a quorum of two, however often it speaks" {
  expect log_times(2, [("a", 10), ("a", 20), ("b", 5), ("a", 30), ("b", 25), ("b", 40)])
    == [none, none, (5, 3), (5, 3), (25, 5), (30, 4)]
}

test "a tie goes to the earlier line, and a clock keeps the line where it first gave its time" {
  expect log_times(2, [("a", 10), ("b", 10), ("a", 10), ("c", 10), ("d", 20)])
    == [none, (10, 2), (10, 2), (10, 2), (10, 1)]
}

test "a clock that goes back keeps its newest time" {
  expect log_times(2, [("a", 30), ("b", 10), ("a", 20), ("b", 0), ("b", 40)])
    == [none, (10, 2), (10, 2), (10, 2), (30, 1)]
}

// Ranks every clock by its newest time in the whole log, and forgets none.
fn model_log_time(log: [Event], quorum: Int) -> Stamp? {
  ranking = log.sorted_by(event => (-event.time.micros(), event.line))
  var clocks = Set<Text>()
  for event in ranking {
    _ = clocks.add(event.clock())
    if clocks.size == quorum { return Stamp { time: event.time, line: event.line } }
  }

  none
}

type Digit = Int where 0 <= it <= 9

test "matches a model that ranks every clock" (readings: List<(Digit, Digit)>) {
  var log = List<Event>()
  for line, (clock, second) in readings { log.push(event_of(line, "{clock}", second + line / 3)) }

  for quorum in 1..=6 {
    var clocks = Clocks(quorum)
    for at, event in log {
      clocks.add(event)
      expect (quorum, at, clocks.log_time) == (quorum, at, model_log_time(log[..at + 1], quorum))
    }
  }
}
