type Kind = start | end | both | other

// Groups events, each given as (second, user, kind), with a timeout of 10 seconds. Describes each
// session by its user, its events' seconds and its reason.
fn group(events: [(Int, Str, Kind)]) -> List<Text> {
  var grouper = Grouper(10s, Moment.epoch()), ended = List<Ended>()
  for line, (second, user, kind) in events {
    time = Moment.from_seconds(second)
    ended.append(grouper.advance(time))
    is_start = kind is :start | :both
    is_end = kind is :end | :both
    ended.append(grouper.place(Event { line, time, user: User(user), is_start, is_end }))
  }

  ended.append(grouper.finish())
  ended.map(each => {
    seconds = each.session.events.map(event => event.time.seconds())
    "{each.session.first().user.text} {seconds} {each.reason.name}"
  })
}

test "each user's events run from a start to an end" {
  expect group([(0, "a", :start), (1, "b", :start), (2, "a", :other), (3, "a", :end)])
    == ["a [0, 2, 3] end_condition", "b [1] end_of_input"]
}

test "a gap of exactly the timeout keeps a session, and a longer one splits it" {
  expect group([(0, "a", :start), (10, "a", :other), (21, "a", :other)])
    == ["a [0, 10] idle_timeout", "a [21] end_of_input"]
}

test "another user's event shows that a session has timed out" {
  expect group([(0, "a", :start), (1, "b", :start), (2, "a", :other), (13, "c", :end)])
    == ["b [1] idle_timeout", "a [0, 2] idle_timeout", "c [13] end_condition"]
}

test "a second start ends the open session, unless that has timed out" {
  expect group([(0, "a", :start), (1, "a", :start), (12, "a", :start)])
    == ["a [0] restart", "a [1] idle_timeout", "a [12] end_of_input"]
}

test "an event that both starts and ends is a session by itself" {
  expect group([(0, "a", :other), (1, "a", :both)]) == ["a [0] restart", "a [1] end_condition"]
}

test "nothing follows an end in its session, even at the same time" {
  expect group([(0, "a", :end), (0, "a", :other)]) == ["a [0] end_condition", "a [0] end_of_input"]
}
