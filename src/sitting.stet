// What makes a session a whole sitting of a log. These terms are only for claims, and look at
// nothing but the log's events, so they don't share a slip with the code that groups them.
import ./event { Event }
import ./session { Ended, Session }

// The event is by the same user as `earlier`, and belongs after it.
pub spec fn follows(event: Event, earlier: Event) -> Bool {
  event.user == earlier.user and earlier.precedes(event)
}

// `next` is what the user of `event` did next.
pub spec fn is_next(log: [Event], event: Event, next: Event) -> Bool {
  log.has(next)
    and follows(next, event)
    and every other in log { not (follows(other, event) and other.precedes(next)) }
}

// The session is a run of its user's events, and skips none of them.
pub spec fn is_unbroken(log: [Event], session: Session) -> Bool {
  events = session.events
  (every event in events { log.has(event) })
    and every i in 1..events.size { is_next(log, events[i - 1], events[i]) }
}

pub spec fn has_timed_out(session: Session, time: Moment) -> Bool {
  time.micros() - session.last().time.micros() > session.idle_timeout.micros()
}

// The reason is true of a log that has reached `now`, and each reason is a cause to end there.
pub spec fn has_true_reason(log: [Event], now: Moment, ended: Ended) -> Bool {
  session = ended.session
  last = session.last()
  match ended.reason {
    :end_condition => last.is_end
    :idle_timeout => has_timed_out(session, now) and every event in log {
      if follows(event, last) { has_timed_out(session, event.time) }
    }
    :restart => any next in log {
      is_next(log, last, next)
        and next.is_start
        and next.time <= now
        and not has_timed_out(session, next.time)
    }
    :end_of_input => not has_timed_out(session, now)
      and every event in log { not follows(event, last) }
  }
}

// An open session has all of its user's events since it started.
pub spec fn is_up_to_date(log: [Event], session: Session) -> Bool {
  opaque
  is_unbroken(log, session) and every event in log { not follows(event, session.last()) }
}

// The session skips none of its user's events, and had the cause to end that its reason gives.
pub spec fn is_sitting(log: [Event], now: Moment, ended: Ended) -> Bool {
  opaque
  is_unbroken(log, ended.session)
    and ended.session.last().time <= now
    and has_true_reason(log, now, ended)
}

// The same, once the whole log has been read and its time has stopped at `log_time`. Events may be
// ahead of that time, and then they can only end their own user's sessions.
pub spec fn is_final_sitting(log: [Event], log_time: Moment, ended: Ended) -> Bool {
  opaque
  session = ended.session
  last = session.last()
  comes_back = any event in log { follows(event, last) }
  is_unbroken(log, session) and match ended.reason {
    :end_condition => last.is_end
    :idle_timeout => (comes_back or has_timed_out(session, log_time)) and every event in log {
      if follows(event, last) { has_timed_out(session, event.time) }
    }
    :restart => any next in log {
      is_next(log, last, next) and next.is_start and not has_timed_out(session, next.time)
    }
    :end_of_input => not comes_back and not has_timed_out(session, log_time)
  }
}

// The harm, whatever reason is given: the user came back in time, and nothing had ended the sitting
// or started another, yet the session stopped short of that event.
pub spec fn is_cut_needlessly(log: [Event], session: Session) -> Bool {
  opaque
  last = session.last()
  not last.is_end and any event in log {
    follows(event, last) and not has_timed_out(session, event.time) and every other in log {
      if follows(other, last) and other.is_start { event.precedes(other) }
    }
  }
}

// ## Lemmas

pub proof fn has_cause(log: [Event], log_time: Moment, ended: Ended) {
  require is_final_sitting(log, log_time, ended)
  claim not is_cut_needlessly(log, ended.session)
}

// `longer` has the log's events, and any others belong after all that happened up to `now`.
pub spec fn continues(longer: [Event], log: [Event], now: Moment) -> Bool {
  (every event in log { longer.has(event) }) and every added in longer {
    log.has(added)
      or (added.time >= now and every event in log { event.time > now or event.precedes(added) })
  }
}

proof fn stays_unbroken(log: [Event], longer: [Event], now: Moment, session: Session) {
  require is_unbroken(log, session), session.last().time <= now, continues(longer, log, now)
  claim is_unbroken(longer, session)

  prove every event in session.events { event.time <= session.last().time }
}

// Nothing that's still to come can show that a sitting ended too soon, or for another reason.
proof fn stays_sitting(log: [Event], longer: [Event], now: Moment, later: Moment, ended: Ended) {
  require is_sitting(log, now, ended), ended.reason is not :end_of_input
  require continues(longer, log, now), later >= now
  claim is_sitting(longer, later, ended)

  stays_unbroken(log, longer, now, ended.session)
}

pub proof fn all_stay(log: [Event], longer: [Event], now: Moment, later: Moment, ended: [Ended]) {
  require every each in ended {
    is_sitting(log, now, each) and each.reason is not :end_of_input
  }

  require continues(longer, log, now), later >= now
  claim every each in ended { is_sitting(longer, later, each) } by {
    stays_sitting(log, longer, now, later, each)
  }
}

pub proof fn order_is_ignored(log: [Event], reordered: [Event], now: Moment, ended: Ended) {
  require every event: Event { log.has(event) == reordered.has(event) }
  require is_sitting(log, now, ended)
  claim is_sitting(reordered, now, ended)
}

// The next four say what becomes of an open session when the log grows by one event.
pub proof fn starts(log: [Event], event: Event, session: Session) {
  require every earlier in log { earlier.precedes(event) }
  require session.events == [event]
  claim is_up_to_date(log + [event], session)
}

pub proof fn goes_on(log: [Event], event: Event, before: Session, after: Session) {
  require every earlier in log { earlier.precedes(event) }
  require is_up_to_date(log, before), after.events == before.events + [event]
  claim is_up_to_date(log + [event], after)
}

pub proof fn is_unaffected(log: [Event], event: Event, session: Session) {
  require every earlier in log { earlier.precedes(event) }
  require is_up_to_date(log, session), event.user != session.first().user
  claim is_up_to_date(log + [event], session)
}

pub proof fn restarts(log: [Event], event: Event, ended: Ended) {
  require every earlier in log { earlier.precedes(event) }
  require is_up_to_date(log, ended.session), not has_timed_out(ended.session, event.time)
  require ended.reason is :restart, event.is_start, event.user == ended.session.first().user
  claim is_sitting(log + [event], event.time, ended)
}
