import ./user { User }

fn event_at(line: Int, second: Int) -> Event {
  Event { line, time: Moment.from_seconds(second), user: User("ann") }
}

fn Buffer.settled_lines(edit self) -> List<Int> {
  var lines = List<Int>()
  while @release(@settled_time()) is some(event) { lines.push(event.line) }
  lines
}

test "an event is held until the log is a whole skew past it" {
  var buffer = Buffer(5s, 1)
  expect buffer.add(event_at(1, 10)) is none
  expect buffer.add(event_at(2, 8)) is none
  expect buffer.settled_lines() == []
  expect buffer.add(event_at(3, 14)) is none
  expect buffer.settled_lines() == [2]
  expect buffer.add(event_at(4, 15)) is none
  expect buffer.settled_lines() == [1]
}

test "an event that's behind by exactly the skew is in time" {
  var buffer = Buffer(5s, 1)
  expect buffer.add(event_at(1, 10)) is none
  expect buffer.add(event_at(2, 10)) is none
  expect buffer.add(event_at(3, 5)) is none
  expect buffer.add(event_at(4, 4))
    == Late { event: event_at(4, 4), log_time: Stamp { time: Moment.from_seconds(10), line: 1 } }
}

test "events with the same time keep the order of their lines" {
  var buffer = Buffer(1s, 1)
  for line in 1..=6 { expect buffer.add(event_at(line, 0)) is none }
  expect buffer.add(event_at(7, 1)) is none
  expect buffer.settled_lines() == [1, 2, 3, 4, 5, 6]
}

test "the first event is never late, even before 1970" {
  var buffer = Buffer(0s, 1)
  expect buffer.add(event_at(1, -1_000_000)) is none
  expect buffer.settled_lines() == [1]
}
