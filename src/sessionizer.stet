// Takes events as they arrive, and gives out each session as soon as no later line could change it.
import ./clocks { is_log_time, quorum_has_passed }
import ./event { Event }
import ./grouper { Grouper, copies_in }
import ./lags { Lag, LagFinder, is_newest }
import ./reorder { Buffer, Late }
import ./session { Ended }
import ./sitting { is_cut_needlessly, is_final_sitting, is_sitting }
import ./user { User }

pub type Sessionizer {
  buffer: Buffer,
  grouper: Grouper,
  lag_finder: LagFinder,
  // The events so far that weren't late, and the sessions that have been given out.
  pub readonly on_time: ProofOnly<List<Event>> = proof_only([]),
  pub readonly given: ProofOnly<List<Ended>> = proof_only([]),
}
  // Whatever is settled has been grouped, and nothing that's held belongs before it.
  claim @grouper.now == @buffer.settled_time()
  claim every event in @buffer.held.items() { event.time > @grouper.now }
  claim every event in @grouper.placed { @buffer.arrived().has(event) }
  // Each event that wasn't late is held or placed, and a placed one is in exactly one session.
  claim every event: Event {
    @on_time.count_of(event) == placed_or_held(@buffer, @grouper, event)
  }
  claim every event: Event {
    copies_in(@given, event) + @grouper.copies(event) == @grouper.placed.count_of(event)
  }
  // No line since has shown that a session was given out too soon, or with a false reason.
  claim every each in @given {
    is_sitting(@on_time, @grouper.now, each) and each.reason is not :end_of_input
  }
  // Lags are measured from the newest event of all, though late ones are left out of the search.
  claim is_newest(@buffer.arrived(), @lag_finder.newest)
  claim if @buffer.clocks.log_time is some(stamp) {
    @lag_finder.newest is some(newest) and stamp.time <= newest.time
  }

// An event is late, or else it's accepted, and some sessions may end as the log moves on.
pub type Outcome = late(Late) | accepted(List<Ended>)

// Every event so far, in the order in which they arrived.
pub spec fn Sessionizer.arrived(self) -> [Event] { @buffer.arrived() }

pub spec fn Sessionizer.log_time(self) -> Moment { @buffer.log_time() }

pub spec fn Sessionizer.quorum(self) -> Int { @buffer.clocks.quorum }

// How many times the event is in the sessionizer, still to be given out.
pub spec fn Sessionizer.copies(self, event: Event) -> Int {
  @buffer.held.items().count_of(event) + @grouper.copies(event)
}

pub spec fn Outcome.copies(self, event: Event) -> Int {
  match self {
    :late(late) => [late.event].count_of(event)
    :accepted(ended) => copies_in(ended, event)
  }
}

pub fn Sessionizer.new(idle_timeout: Duration, skew: Duration, quorum: Int) -> Sessionizer {
  require idle_timeout >= 0s and skew >= 0s and quorum >= 1
  claim result.arrived().size == 0 and result.on_time.size == 0 and result.given.size == 0
  claim every event: Event { result.copies(event) == 0 }
  claim result.grouper.idle_timeout == idle_timeout and result.buffer.skew == skew
  claim result.quorum() == quorum

  // Nothing can be late until an event has been read.
  claim every time: Moment { result.log_time() <= time }

  buffer = Buffer(skew, quorum)
  grouper = Grouper(idle_timeout, buffer.settled_time())
  Sessionizer { buffer, grouper, lag_finder: LagFinder(skew) }
}

// The log's time, which decides the timeouts, is past just those times that a quorum has passed.
pub proof fn Sessionizer.follows_quorum(self, time: Moment) {
  claim (@log_time() > time) == quorum_has_passed(@arrived(), @quorum(), time.micros())

  @buffer.clocks.has_passed(time.micros())
}

// Whether the log has events, but too few clocks to have a time.
pub fn Sessionizer.lacks_quorum(self) -> Bool {
  @buffer.clocks.log_time is none and not @buffer.held.is_empty()
}

pub fn Sessionizer.worst_lag(self) -> Lag? { @lag_finder.worst }

// What has been placed came from the log, and belongs before all that's still held.
spec fn is_held_in_order(buffer: Buffer, grouper: Grouper) -> Bool {
  every placed in grouper.placed {
    buffer.arrived().has(placed) and every held in buffer.held.items() { placed.precedes(held) }
  }
}

// How many times the event has been placed or is held.
spec fn placed_or_held(buffer: Buffer, grouper: Grouper, event: Event) -> Int {
  grouper.placed.count_of(event) + buffer.held.items().count_of(event)
}

proof fn held_events_continue(on_time: [Event], buffer: Buffer, grouper: Grouper) {
  require every event: Event {
    on_time.count_of(event) == placed_or_held(buffer, grouper, event)
  }

  require every event in buffer.held.items() { event.time > grouper.now }
  claim sitting.continues(on_time, grouper.placed, grouper.now)
}

// Moves the held events up to `limit` into their sessions, and returns the sessions that end.
fn group_until(edit buffer: Buffer, edit grouper: Grouper, limit: Moment) -> List<Ended> {
  proved require limit >= grouper.now
  proved require every event in buffer.held.items() { event.time >= grouper.now }
  proved require is_held_in_order(buffer, grouper)
  claim grouper.now == limit
  claim every event in grouper.placed { buffer.arrived().has(event) }
  claim every event: Event {
    placed_or_held(buffer, grouper, event) == placed_or_held(old buffer, old grouper, event)
  }

  claim every each in result { is_sitting(grouper.placed, limit, each) }
  claim every event in buffer.held.items() { event.time > limit }
  claim every event: Event {
    copies_in(result, event) + buffer.held.items().count_of(event) + grouper.copies(event)
      == (old buffer).held.items().count_of(event) + (old grouper).copies(event)
  }

  claim every each in result {
    each.session.idle_timeout == grouper.idle_timeout and each.reason is not :end_of_input
  }

  var ended = List<Ended>()
  while buffer.release(limit) is some(next) {
    // The buffer releases its earliest event, so the grouper never has to go back in time.
    invariant every event in buffer.held.items() { event.time >= grouper.now }
    invariant is_held_in_order(buffer, grouper)
    invariant every each in ended { is_sitting(grouper.placed, grouper.now, each) }
    invariant every event: Event {
      placed_or_held(buffer, grouper, event) == placed_or_held(old buffer, old grouper, event)
    }

    invariant every each in ended {
      each.session.idle_timeout == grouper.idle_timeout and each.reason is not :end_of_input
    }

    ended.append(grouper.advance(next.time))
    proof sitting.all_stay(grouper.placed, grouper.placed + [next], next.time, next.time, ended)
    ended.append(grouper.place(next))
  }

  ended.append(grouper.advance(limit))
  ended
}

pub fn Sessionizer.add(edit self, take event: Event) -> Outcome {
  proved require every earlier in @arrived() { earlier.line < event.line }

  // No event is lost or repeated.
  claim every other: Event {
    result.copies(other) + @copies(other) == (old self).copies(other) + [old event].count_of(other)
  }

  // It's late exactly when it's more than the skew behind the log's time.
  claim (result is :late(_))
    == ((old self).log_time().micros() - (old event).time.micros() > @buffer.skew.micros())

  // The same, in terms of the log alone: a quorum of clocks have each given an earlier line that's
  // more than the skew ahead of it.
  claim @arrived() == (old self).arrived() + [old event] and @quorum() == (old self).quorum()
  claim (result is :late(_)) == quorum_has_passed(
    (old self).arrived(),
    @quorum(),
    (old event).time.micros() + @buffer.skew.micros(),
  )

  // A late event names the newest time of the clock at the quorum's place, and its first line.
  claim if result is :late(late) {
    late.event == old event and is_log_time((old self).arrived(), @quorum(), late.log_time)
  }

  claim @buffer.skew == old @buffer.skew and @grouper.idle_timeout == old @grouper.idle_timeout
  claim if result is :accepted(ended) {
    every each in ended {
      each.session.idle_timeout == @grouper.idle_timeout and each.reason is not :end_of_input
    }
  }

  // Every session so far is a whole sitting of the events that weren't late, with a true reason.
  claim match result {
    :late(_) => @on_time == old @on_time and @given == old @given
    :accepted(ended) => @on_time == old @on_time + [old event] and @given == old @given + ended
  }

  claim every each in @given { is_sitting(@on_time, @log_time(), each) }

  proof @buffer.clocks.has_true_time()
  proof @buffer.clocks.has_passed(event.time.micros() + @buffer.skew.micros())
  if not @buffer.is_late(event) { @lag_finder.add(event) }
  if @buffer.add(event) is some(late) { return :late(late) }
  limit = @buffer.settled_time()
  @on_time = proof_only(@on_time + [old event])

  // An event that isn't late belongs after all that was settled, so it spoils no earlier session.
  proof sitting.all_stay(old @on_time, @on_time, @grouper.now, limit, @given)
  ended = group_until(edit @buffer, edit @grouper, limit)

  // The new sessions are sittings of the placed events, and the held ones all belong after those.
  proof held_events_continue(@on_time, @buffer, @grouper)
  proof sitting.all_stay(@grouper.placed, @on_time, limit, limit, ended)
  @given = proof_only(@given + ended)
  :accepted(ended)
}

// Each time is that of one of its user's events, and none of theirs is after it and the log's time.
spec fn are_newest_ahead(log: [Event], log_time: Moment, times: Map<User, Moment>) -> Bool {
  (every user, time in times {
    any event in log { event.user == user and event.time == time }
  })
    and every event in log {
      event.time <= log_time or (times.get(event.user) is some(time) and time >= event.time)
    }
}

// The time of each user's newest event, for the users who have one that's ahead of the log's time.
fn newest_ahead(buffer: Buffer) -> Map<User, Moment> {
  claim are_newest_ahead(buffer.held.items(), buffer.log_time(), result)

  var times = Map<User, Moment>()
  held = buffer.held.unordered()
  for at, event in held {
    invariant are_newest_ahead(held[..at], buffer.log_time(), times)

    if event.time <= buffer.log_time() { continue }
    edit newest = times.get_or_insert(event.user, event.time)
    newest = max(newest, event.time)
  }

  times
}

// Whether the session timed out only because some other user's event is ahead of the log's time.
fn is_false_timeout(ended: Ended, log_time: Moment, ahead: Map<User, Moment>) -> Bool {
  last = ended.session.last()
  comes_back = ahead.get(last.user) is some(time) and time > last.time
  ended.reason is :idle_timeout and not ended.session.is_idle_at(log_time) and not comes_back
}

// The next two say that a session is a final sitting, whichever way that test goes.
proof fn is_kept(
  log: [Event],
  now: Moment,
  log_time: Moment,
  ahead: Map<User, Moment>,
  ended: Ended,
) {
  require is_sitting(log, now, ended), ended.reason is not :end_of_input
  require are_newest_ahead(log, log_time, ahead), not is_false_timeout(ended, log_time, ahead)
  claim is_final_sitting(log, log_time, ended)
}

proof fn is_left_open(
  log: [Event],
  now: Moment,
  log_time: Moment,
  ahead: Map<User, Moment>,
  ended: Ended,
  after: Ended,
) {
  require is_sitting(log, now, ended), ended.session.idle_timeout >= 0s
  require are_newest_ahead(log, log_time, ahead), is_false_timeout(ended, log_time, ahead)
  require after.session == ended.session, after.reason is :end_of_input
  claim is_final_sitting(log, log_time, after)
}

// Call this at the end of the input. It returns every session that hasn't been given out.
//
// With a quorum above one, some held events may be ahead of the log's time. The grouper has one
// time for all users, so moving on to place such an event times out everyone who's idle by then,
// though its clock may just be fast. Those false timeouts are taken back afterwards. Preventing
// them would need a second way to group, with a time for each user, and then a merge to put the
// true timeouts in order among the other endings. This way the grouper's rules and order serve to
// the end.
pub fn Sessionizer.finish(take self) -> List<Ended> {
  claim every event: Event { copies_in(result, event) == (old self).copies(event) }
  claim every each in result { each.session.idle_timeout == old @grouper.idle_timeout }

  // The run's sessions, whenever they were given out, are the sittings of the whole log.
  claim every event: Event {
    copies_in(old @given + result, event) == (old @on_time).count_of(event)
  }

  claim every each in old @given + result {
    is_final_sitting(old @on_time, (old self).log_time(), each)
  }

  claim every each in old @given + result { not is_cut_needlessly(old @on_time, each.session) } by {
    // Each reason, if it's true, rules that out.
    sitting.has_cause(old @on_time, (old self).log_time(), each)
  }

  spec on_time = @on_time
  log_time = @buffer.log_time()
  ahead = newest_ahead(@buffer)

  // Whatever is ahead of the log's time is still held, so `ahead` is true of the whole log.
  prove every event in @buffer.held.items() { on_time.has(event) }
  prove every each in @given { is_final_sitting(on_time, log_time, each) }

  var buffer = take @buffer, grouper = take @grouper
  limit = buffer.end_time()
  grouped = group_until(edit buffer, edit grouper, limit)
  still_open = grouper.finish()
  prove every each in grouped { is_sitting(on_time, limit, each) } by {
    sitting.order_is_ignored(grouper.placed, on_time, limit, each)
  }

  prove every each in still_open { is_final_sitting(on_time, log_time, each) } by {
    sitting.order_is_ignored(grouper.placed, on_time, limit, each)
  }

  spec all = grouped
  var ended = List<Ended>(), left_open = List<Ended>()
  for at, each in take grouped {
    invariant every event: Event {
      copies_in(ended, event) + copies_in(left_open, event) == copies_in(all[..at], event)
    }

    if is_false_timeout(each, log_time, ahead) {
      left_open.push(each.at_end_of_input())
      proof is_left_open(on_time, limit, log_time, ahead, all[at], left_open[left_open.size - 1])
    } else {
      proof is_kept(on_time, limit, log_time, ahead, each)
      ended.push(each)
    }
  }

  // Those were quieter than any that the grouper still had, so they come first.
  ended.append(left_open)
  ended.append(still_open)
  ended
}
