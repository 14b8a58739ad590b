// Groups events that are already in timestamp order into each user's sessions.
import sorted { SortedMap }
import ./event { Event }
import ./session { Ended, Session }
import ./sitting { is_sitting, is_up_to_date }
import ./user { User }

pub type Grouper {
  pub readonly idle_timeout: Duration,
  // How far the log has got. No event before this time is still to come.
  pub readonly now: Moment,
  pub readonly open: Map<User, Session> = Map(),
  // The time of each open session's last event, and its user. The first is the next to time out.
  by_last_event: SortedMap<(Moment, User), ()> = SortedMap.new(),
  // Every event that has been put in a session, whether or not that's still open.
  pub readonly placed: ProofOnly<List<Event>> = proof_only([]),
}
  claim @idle_timeout >= 0s
  claim every user, session in @open {
    session.first().user == user and session.idle_timeout == @idle_timeout
  }
  // No session stays open once it should have ended.
  claim every _, session in @open {
    not session.last().is_end and session.last().time <= @now and not session.is_idle_at(@now)
  }
  claim every event in @placed { event.time <= @now }
  claim every _, session in @open { is_up_to_date(@placed, session) }
  claim @by_last_event.is_valid()
  claim every user, session in @open { @by_last_event.has((session.last().time, user)) }
  claim every entry in @by_last_event.entries() {
    @open.get(entry.key.1) is some(session) and session.last().time == entry.key.0
  }

// How many times the event is in an open session.
pub spec fn Grouper.copies(self, event: Event) -> Int {
  @open.values().sum(session => session.events.count_of(event))
}

// How many times the event is in one of these sessions.
pub spec fn copies_in(ended: [Ended], event: Event) -> Int {
  ended.sum(each => each.session.events.count_of(event))
}

pub fn Grouper.new(idle_timeout: Duration, now: Moment) -> Grouper {
  require idle_timeout >= 0s
  claim result.open.is_empty() and result.idle_timeout == idle_timeout and result.now == now
  claim result.placed.size == 0

  Grouper { idle_timeout, now }
}

// Removes the session that has been quiet for longest, if it has timed out by `time`.
fn Grouper.remove_idle(edit self, time: Moment) -> Session? {
  claim if result is none {
    every _, session in @open { not session.is_idle_at(time) }
  }

  claim if result is some(session) { session.is_idle_at(time) and is_up_to_date(@placed, session) }

  (last_time, user) = (try @by_last_event.first()).key
  if time - last_time <= @idle_timeout { return none }
  @remove(user)
}

fn Grouper.remove(edit self, user: User) -> Session? {
  claim every event: Event {
    @copies(event) + (if result is some(session) { session.events.count_of(event) } else { 0 })
      == (old self).copies(event)
  }

  session = try @open.swap_remove(user)
  _ = @by_last_event.remove((session.last().time, user))
  session
}

// Moves the log on to `time`, and returns the sessions that have timed out, the quietest first.
pub fn Grouper.advance(edit self, time: Moment) -> List<Ended> {
  proved require time >= @now
  claim @now == time
  claim every each in result { is_sitting(@placed, time, each) }
  claim every event: Event {
    copies_in(result, event) + @copies(event) == (old self).copies(event)
  }

  claim every each in result {
    each.reason is :idle_timeout
      and each.session.is_idle_at(time)
      and each.session.idle_timeout == @idle_timeout
  }

  var ended = List<Ended>()
  while @remove_idle(time) is some(session) {
    invariant every event: Event {
      copies_in(ended, event) + @copies(event) == (old self).copies(event)
    }

    ended.push(session.end(:idle_timeout))
  }

  @now = time
  ended
}

// Puts the event in its user's session, and returns the sessions that it ends. Advance to its time
// first.
pub fn Grouper.place(edit self, take event: Event) -> List<Ended> {
  proved require event.time == @now
  proved require every earlier in @placed { earlier.precedes(event) }
  claim @placed == old @placed + [old event]
  claim every each in result { is_sitting(@placed, @now, each) }
  claim every other: Event {
    copies_in(result, other) + @copies(other)
      == (old self).copies(other) + [old event].count_of(other)
  }

  claim every each in result { each.session.idle_timeout == @idle_timeout }
  claim every each in result {
    match each.reason {
      :end_condition => each.session.last() == old event
      :restart => (old event).is_start and (old @open).get((old event).user) == each.session
      :idle_timeout | :end_of_input => false
    }
  }

  // Unless the event is a start, it continues its user's open session.
  claim if not (old event).is_start and (old @open).get((old event).user) is some(before) {
    if (old event).is_end {
      result.size == 1 and result[0].session.events == before.events + [old event]
    } else {
      @open.get((old event).user) is some(after) and after.events == before.events + [old event]
    }
  }

  var ended = List<Ended>()
  session = match @remove(event.user) {
    none => Session(event, @idle_timeout)
    some(previous) if event.is_start => {
      ended.push(previous.end(:restart))
      Session(event, @idle_timeout)
    }
    some(previous) => {
      var continued = previous
      continued.add(event)
      continued
    }
  }

  prove is_up_to_date(@placed + [old event], session) by {
    if (old event).is_start or not (old @open).has((old event).user) {
      sitting.starts(@placed, old event, session)
    } else {
      sitting.goes_on(@placed, old event, (old @open)[(old event).user], session)
    }
  }

  prove every _, other in @open { is_up_to_date(@placed + [old event], other) } by {
    sitting.is_unaffected(@placed, old event, other)
  }

  prove every each in ended { is_sitting(@placed + [old event], @now, each) } by {
    sitting.restarts(@placed, old event, each)
  }

  @placed = proof_only(@placed + [old event])
  if session.last().is_end {
    ended.push(session.end(:end_condition))
  } else {
    user = copy session.first().user
    _ = @by_last_event.put((session.last().time, user), ())
    @open[user] = session
  }

  ended
}

// Ends the sessions that are still open, the quietest first.
pub fn Grouper.finish(edit self) -> List<Ended> {
  claim @open.is_empty()
  claim every each in result { is_sitting(@placed, @now, each) }
  claim every event: Event { copies_in(result, event) == (old self).copies(event) }
  claim every each in result {
    each.reason is :end_of_input
      and not each.session.is_idle_at(@now)
      and each.session.idle_timeout == @idle_timeout
  }

  var ended = List<Ended>()
  while @by_last_event.first() is some(entry) {
    invariant every event: Event {
      copies_in(ended, event) + @copies(event) == (old self).copies(event)
    }

    session = @remove(entry.key.1) else panic("each indexed session is open")
    ended.push(session.end(:end_of_input))
  }

  ended
}
