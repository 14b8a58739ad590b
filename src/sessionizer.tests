import ./session { EndReason }

type Name = ann | bob | cy
type Seconds = Int where 0 <= it <= 6
type Host = Int where 0 <= it <= 3

// An event's time is the sum of the waits so far, less its own delay, plus its host's error.
data Arrival { wait: Seconds, delay: Seconds, user: Name, is_start: Bool, is_end: Bool, host: Host }

// Sessions and late events, by their lines.
data Lines { sessions: List<(List<Int>, EndReason)> = [], late: List<Int> = [] }

fn events_of(arrivals: [Arrival], errors: [i8; 4] = [0; 4]) -> List<Event> {
  var events = List<Event>(), clock = 0
  for line, Arrival { wait, delay, user, is_start, is_end, host } in arrivals {
    clock += wait
    time = Moment.from_seconds(clock - delay + errors[host])
    named_clock = Frozen.of("{host}")
    events.push(Event { line, time, user: User(user.name), is_start, is_end, named_clock })
  }

  events
}

fn Lines.add(edit self, ended: [Ended]) {
  for each in ended {
    @sessions.push((each.session.events.map(event => event.line), each.reason))
  }
}

fn run(events: [Event], idle_timeout: Duration, skew: Duration, quorum: Int = 1) -> Lines {
  var sessionizer = Sessionizer(idle_timeout, skew, quorum), lines = Lines {}
  for event in events {
    match sessionizer.add(event) {
      :late(late) => lines.late.push(late.event.line)
      :accepted(ended) => lines.add(ended)
    }
  }

  lines.add(sessionizer.finish())
  lines
}

// Where a session goes in the output. It ends at an event, or else when its timeout runs out, which
// is after all the events at that time. A restart comes just before its start event, and those
// that end with the input come last.
data Ending {
  is_last: Bool,
  time: Moment,
  is_after_events: Bool,
  line: Int,
  is_after_line: Bool,
  user: User,
}

Ending is Ordered

fn ending(reason: EndReason, last: Event, next: Event?, idle_timeout: Duration) -> Ending {
  (time, is_after_events, line) = match (reason, next) {
    (:end_condition, _) => (last.time, false, last.line)
    (:restart, some(start)) => (start.time, false, start.line)
    else => (last.time + idle_timeout, true, 0)
  }

  is_last = reason is :end_of_input
  is_after_line = reason is :end_condition
  Ending { is_last, time, is_after_events, line, is_after_line, user: last.user }
}

// How many different clocks gave a time that's more than `limit` ahead of the event's.
fn clocks_ahead(log: [Event], event: Event, limit: Duration) -> Int {
  var clocks = Set<Text>()
  for other in log {
    if other.time - event.time > limit { _ = clocks.add(other.clock()) }
  }

  clocks.size
}

// Works from the whole log at once: sorts each user's events, and cuts between neighbors.
fn model(events: [Event], idle_timeout: Duration, skew: Duration, quorum: Int = 1) -> Lines {
  var lines = Lines {}, in_time = List<Event>()
  for at, event in events {
    is_late = clocks_ahead(events[..at], event, skew) >= quorum
    if is_late { lines.late.push(event.line) } else { in_time.push(event) }
  }

  var endings = List<(Ending, List<Int>, EndReason)>()
  for user in Name.all {
    own = in_time.filter(event => event.user == User(user.name)).sorted_by(event => event.time)
    var current = List<Int>()
    for at, event in own {
      current.push(event.line)
      reason: EndReason = match own.get(at + 1) {
        _ if event.is_end => :end_condition
        some(next) if next.time - event.time > idle_timeout => :idle_timeout
        some(next) if next.is_start => :restart
        some(_) => continue
        none if clocks_ahead(events, event, idle_timeout) >= quorum => :idle_timeout
        none => :end_of_input
      }

      position = ending(reason, event, own.get(at + 1), idle_timeout)
      endings.push((position, replace(edit current, []), reason))
    }
  }

  lines.sessions = endings.sorted_by(each => each.0).map(each => (each.1, each.2))
  lines
}

test "matches a model that sorts the whole log" (
  arrivals: List<Arrival>,
  idle_seconds: Seconds,
  skew_seconds: Seconds,
) {
  events = events_of(arrivals)
  actual = run(events, idle_seconds * 2s, skew_seconds * 1s)
  expected = model(events, idle_seconds * 2s, skew_seconds * 1s)
  expect actual.late == expected.late
  expect actual.sessions == expected.sessions
}

test "matches that model with any quorum, however wrong the clocks are" (
  arrivals: List<Arrival>,
  errors: [i8; 4],
  idle_seconds: Seconds,
  skew_seconds: Seconds,
) {
  for events in [events_of(arrivals), events_of(arrivals, errors)] {
    for quorum in 1..=5 {
      actual = run(events, idle_seconds * 2s, skew_seconds * 1s, quorum)
      expected = model(events, idle_seconds * 2s, skew_seconds * 1s, quorum)
      expect (quorum, actual) == (quorum, expected)
    }
  }
}

// Compares each event that wasn't late with every line before it.
fn model_worst_lag(events: [Event], skew: Duration, quorum: Int) -> Lag? {
  var lags = List<Lag>()
  for at, event in events {
    if clocks_ahead(events[..at], event, skew) >= quorum { continue }
    for earlier in events[..at] {
      behind = earlier.time - event.time
      if behind <= skew { continue }
      lags.push(Lag {
        line: event.line,
        behind,
        newest_line: earlier.line,
        newest_clock: earlier.clock(),
      })
    }
  }

  lags.sorted_by(lag => (-lag.behind, lag.line, lag.newest_line)).first()
}

test "the worst lag matches a model that compares every two lines" (
  arrivals: List<Arrival>,
  errors: [i8; 4],
  skew_seconds: Seconds,
) {
  for events in [events_of(arrivals), events_of(arrivals, errors)] {
    for quorum in 1..=5 {
      var sessionizer = Sessionizer(10s, skew_seconds * 1s, quorum)
      for event in events { _ = sessionizer.add(event) }
      expect (quorum, sessionizer.worst_lag())
        == (quorum, model_worst_lag(events, skew_seconds * 1s, quorum))
    }
  }
}

test "disorder within the skew changes nothing, not even the order of the sessions" (
  arrivals: List<Arrival>,
  idle_seconds: Seconds,
) {
  events = events_of(arrivals)
  in_order = events.sorted_by(event => event.time)
  expect run(events, idle_seconds * 2s, 6s) == run(in_order, idle_seconds * 2s, 0s)
}

fn event_at(line: Int, second: Int, user: Str = "ann") -> Event {
  Event { line, time: Moment.from_seconds(second), user: User(user) }
}

test "a delayed event bridges a gap that looked too long" {
  events = [event_at(1, 0), event_at(2, 15), event_at(3, 10)]
  expect run(events, 10s, 5s) == Lines { sessions: [([1, 3, 2], :end_of_input)] }
  expect run(events, 10s, 4s)
    == Lines { sessions: [([1], :idle_timeout), ([2], :end_of_input)], late: [3] }
}

test "an idle session is given out once the log is past the timeout and the skew" {
  var sessionizer = Sessionizer(10s, 5s, 1)
  expect sessionizer.add(event_at(1, 0)) is :accepted([])
  expect sessionizer.add(event_at(2, 15, "bob")) is :accepted([])
  expect sessionizer.add(event_at(3, 16, "bob")) is :accepted([_])
}

test "an event far in the future makes the rest late, and loses none" {
  events = [event_at(1, 0), event_at(2, 200_000_000_000, "bob"), event_at(3, 1)]
  expect run(events, 10s, 5s)
    == Lines { sessions: [([1], :idle_timeout), ([2], :end_of_input)], late: [3] }
}

test "with a quorum of two, it takes two clocks in the future to make the rest late" {
  events = [event_at(1, 0), event_at(2, 200_000_000_000, "bob"), event_at(3, 1)]
  expect run(events, 10s, 5s, 2)
    == Lines { sessions: [([1, 3], :end_of_input), ([2], :end_of_input)] }
  expect run(events + [event_at(4, 900, "cy"), event_at(5, 2)], 10s, 5s, 2).late == [5]
}

test "sessions wait for the log's time, and not for the newest" {
  var sessionizer = Sessionizer(10s, 5s, 2)
  expect sessionizer.add(event_at(1, 0)) is :accepted([])
  expect sessionizer.add(event_at(2, 900)) is :accepted([])
  expect sessionizer.add(event_at(3, 15, "bob")) is :accepted([])
  expect sessionizer.add(event_at(4, 16, "bob")) is :accepted([_])
}

test "an empty log has no sessions" { expect run([], 10s, 5s) == Lines {} }
