// A session, and the rules that every session keeps.
import ./event { Event }

pub type Session { pub readonly idle_timeout: Duration, pub readonly events: List<Event> }
  where events.size > 0
  claim every event in @events { event.user == @events[0].user }
  claim every i in 1..@events.size { @events[i - 1].time <= @events[i].time }
  claim every i in 1..@events.size { @events[i - 1].precedes(@events[i]) }
  claim every i in 1..@events.size { @events[i].time - @events[i - 1].time <= @idle_timeout }
  // Only the last event may meet the end condition, and only the first the start condition.
  claim every i in 1..@events.size { not @events[i - 1].is_end and not @events[i].is_start }

pub type EndReason =
  | end_condition  // Its last event met the end condition.
  | idle_timeout   // The log's time, or the user's next event, is more than the timeout later.
  | restart        // The user's next event met the start condition.
  | end_of_input   // The log ended first.

pub type Ended { pub readonly session: Session, pub readonly reason: EndReason }
  claim (@reason is :end_condition) == @session.last().is_end

pub fn Session.new(take first: Event, idle_timeout: Duration) -> Session {
  claim result.events == [old first] and result.idle_timeout == idle_timeout

  Session { idle_timeout, events: [first] }
}

pub fn Session.first(self) -> read Event { @events[0] }
pub fn Session.last(self) -> read Event { @events[@events.size - 1] }

pub fn Session.duration(self) -> Duration {
  claim result.micros() == @events[@events.size - 1].time.micros() - @events[0].time.micros()

  @last().time - @first().time
}

// A gap of exactly the timeout doesn't exceed it, so the session may still go on then.
pub fn Session.is_idle_at(self, time: Moment) -> Bool {
  claim result == (time.micros() - @last().time.micros() > @idle_timeout.micros())

  time - @last().time > @idle_timeout
}

pub fn Session.add(edit self, take event: Event) {
  proved require event.user == @first().user and not event.is_start and not @last().is_end
  proved require @last().precedes(event) and not @is_idle_at(event.time)
  claim @events == old @events + [old event]

  @events.push(event)
}

pub fn Session.end(take self, reason: EndReason) -> Ended {
  proved require (reason is :end_condition) == @last().is_end
  claim result.session == old self and result.reason == reason

  Ended { session: self, reason }
}

// Takes back a timeout that only a clock that's ahead of the log's time had shown.
pub fn Ended.at_end_of_input(take self) -> Ended {
  proved require @reason is :idle_timeout
  claim result.session == old @session and result.reason is :end_of_input

  Ended { session: take @session, reason: :end_of_input }
}
