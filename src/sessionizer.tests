import ./session { EndReason }
import ./user { User }

type Name = ann | bob | cy
type Seconds = Int where 0 <= it <= 6

// An event's time is the sum of the waits so far, less its own delay.
data Arrival { wait: Seconds, delay: Seconds, user: Name, is_start: Bool, is_end: Bool }

// Sessions and late events, by their lines.
data Lines { sessions: List<(List<Int>, EndReason)> = [], late: List<Int> = [] }

fn events_of(arrivals: [Arrival]) -> List<Event> {
  var events = List<Event>(), clock = 0
  for line, Arrival { wait, delay, user, is_start, is_end } in arrivals {
    clock += wait
    time = Moment.from_seconds(clock - delay)
    events.push(Event { line, time, user: User(user.name), is_start, is_end })
  }

  events
}

fn Lines.add(edit self, ended: [Ended]) {
  for each in ended {
    @sessions.push((each.session.events.map(event => event.line), each.reason))
  }
}

fn run(events: [Event], idle_timeout: Duration, skew: Duration) -> Lines {
  var sessionizer = Sessionizer(idle_timeout, skew), lines = Lines {}
  for event in events {
    match sessionizer.add(event) {
      :late(late) => lines.late.push(late.event.line)
      :accepted(ended) => lines.add(ended)
    }
  }

  lines.add(sessionizer.finish())
  lines
}

// Where a session goes in the output. It ends at an event, or else when its timeout runs out, which
// is after all the events at that time. A restart comes just before its start event.
data Ending { time: Moment, is_after_events: Bool, line: Int, is_after_line: Bool, user: User }

Ending is Ordered

fn ending(reason: EndReason, last: Event, next: Event?, idle_timeout: Duration) -> Ending {
  (time, is_after_events, line) = match (reason, next) {
    (:end_condition, _) => (last.time, false, last.line)
    (:restart, some(start)) => (start.time, false, start.line)
    else => (last.time + idle_timeout, true, 0)
  }

  Ending { time, is_after_events, line, is_after_line: reason is :end_condition, user: last.user }
}

// Works from the whole log at once: sorts each user's events, and cuts between neighbors.
fn model(events: [Event], idle_timeout: Duration, skew: Duration) -> Lines {
  var lines = Lines {}, in_time = List<Event>()
  for at, event in events {
    is_late = events[..at].any(earlier => earlier.time - event.time > skew)
    if is_late { lines.late.push(event.line) } else { in_time.push(event) }
  }

  var endings = List<(Ending, List<Int>, EndReason)>()
  for user in Name.all {
    own = in_time.filter(event => event.user == User(user.name)).sorted_by(event => event.time)
    var current = List<Int>()
    for at, event in own {
      current.push(event.line)
      reason: EndReason = match own.get(at + 1) {
        _ if event.is_end => :end_condition
        some(next) if next.time - event.time > idle_timeout => :idle_timeout
        some(next) if next.is_start => :restart
        some(_) => continue
        none if events.any(other => other.time - event.time > idle_timeout) => :idle_timeout
        none => :end_of_input
      }

      position = ending(reason, event, own.get(at + 1), idle_timeout)
      endings.push((position, replace(edit current, []), reason))
    }
  }

  lines.sessions = endings.sorted_by(each => each.0).map(each => (each.1, each.2))
  lines
}

test "matches a model that sorts the whole log" (
  arrivals: List<Arrival>,
  idle_seconds: Seconds,
  skew_seconds: Seconds,
) {
  events = events_of(arrivals)
  actual = run(events, idle_seconds * 2s, skew_seconds * 1s)
  expected = model(events, idle_seconds * 2s, skew_seconds * 1s)
  expect actual.late == expected.late
  expect actual.sessions == expected.sessions
}

test "disorder within the skew changes nothing, not even the order of the sessions" (
  arrivals: List<Arrival>,
  idle_seconds: Seconds,
) {
  events = events_of(arrivals)
  in_order = events.sorted_by(event => event.time)
  expect run(events, idle_seconds * 2s, 6s) == run(in_order, idle_seconds * 2s, 0s)
}

fn event_at(line: Int, second: Int, user: Str = "ann") -> Event {
  Event { line, time: Moment.from_seconds(second), user: User(user) }
}

test "a delayed event bridges a gap that looked too long" {
  events = [event_at(1, 0), event_at(2, 15), event_at(3, 10)]
  expect run(events, 10s, 5s) == Lines { sessions: [([1, 3, 2], :end_of_input)] }
  expect run(events, 10s, 4s)
    == Lines { sessions: [([1], :idle_timeout), ([2], :end_of_input)], late: [3] }
}

test "an idle session is given out once the log is past the timeout and the skew" {
  var sessionizer = Sessionizer(10s, 5s)
  expect sessionizer.add(event_at(1, 0)) is :accepted([])
  expect sessionizer.add(event_at(2, 15, "bob")) is :accepted([])
  expect sessionizer.add(event_at(3, 16, "bob")) is :accepted([_])
}

test "an event far in the future makes the rest late, and loses none" {
  events = [event_at(1, 0), event_at(2, 200_000_000_000, "bob"), event_at(3, 1)]
  expect run(events, 10s, 5s)
    == Lines { sessions: [([1], :idle_timeout), ([2], :end_of_input)], late: [3] }
}

test "an empty log has no sessions" { expect run([], 10s, 5s) == Lines {} }
