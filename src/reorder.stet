// Holds each event until the log's time is a whole skew past it, so that they can be released in
// timestamp order.
import ./clocks { Clocks, Stamp }
import ./event { Event }

// An event that arrived too far behind the log's time.
pub data Late { event: Event, log_time: Stamp }

pub fn Late.behind(self) -> Duration {
  claim result.micros() == @log_time.time.micros() - @event.time.micros()

  @log_time.time - @event.time
}

pub type Buffer {
  pub readonly skew: Duration,
  pub readonly clocks: Clocks,
  pub readonly held: Heap<Event> = Heap(),
}
  claim @skew >= 0s
  claim is_heap(@held.items(), comes_before)
  claim every event in @held.items() { @arrived().has(event) }
  claim every line: Int { @held.items().count(event => event.line == line) <= 1 }

// No time is before this one, so nothing is late or times out until the log has a time.
const earliest = Moment.checked_from_micros(-(1 << 59)) else panic("not a Moment")

// Events with the same time keep the order of their lines.
fn comes_before(a: Event, b: Event) -> Bool {
  a.time < b.time or (a.time == b.time and a.line < b.line)
}

pub fn Buffer.new(skew: Duration, quorum: Int) -> Buffer {
  require skew >= 0s and quorum >= 1
  claim result.skew == skew and result.held.is_empty() and result.arrived().size == 0
  claim result.clocks.quorum == quorum and result.clocks.log_time is none

  Buffer { skew, clocks: Clocks(quorum) }
}

pub spec fn Buffer.arrived(self) -> [Event] { @clocks.arrived }

pub fn Buffer.log_time(self) -> Moment { @clocks.log_time?.time else earliest }

// From now on, an event before this time is late. So the order up to here is settled.
pub fn Buffer.settled_time(self) -> Moment { @log_time() - @skew }

pub fn Buffer.is_late(self, event: Event) -> Bool {
  @clocks.log_time is some(log_time) and log_time.time - event.time > @skew
}

// The time of the last event that's held, or the log's time if that's later.
pub fn Buffer.end_time(self) -> Moment {
  claim result >= @log_time() and every event in @held.items() { event.time <= result }

  var end = @log_time()
  for event in @held.unordered() { end = max(end, event.time) }
  end
}

// Holds the event, or hands it back if it's late.
pub fn Buffer.add(edit self, take event: Event) -> Late? {
  proved require every earlier in @arrived() { earlier.line < event.line }
  claim (result is not none) == ((old self).log_time() - (old event).time > @skew)
  claim @arrived() == (old self).arrived() + [old event]
  claim if result is some(late) {
    late.event == old event and late.log_time == old @clocks.log_time
  }

  claim if result is not none { identical(self, Buffer { ..old self, clocks: @clocks }) }

  claim if result is none {
    is_permutation(@held.items(), (old @held).items() + [old event])
  }

  claim @clocks.quorum == old @clocks.quorum and @log_time() >= (old self).log_time()
  claim if result is not none { @clocks.log_time == old @clocks.log_time }

  // An event that's late doesn't move the log's time.
  @clocks.add(event)
  if @is_late(event) and @clocks.log_time is some(log_time) { return Late { event, log_time } }
  @held.push(event, comes_before)
  none
}

// Releases the earliest event, unless it's after `limit`.
pub fn Buffer.release(edit self, limit: Moment) -> Event? {
  claim if result is some(event) {
    is_permutation(@held.items() + [event], (old @held).items()) and event.time <= limit
  }

  claim if result is some(event) {
    every other in @held.items() { event.precedes(other) }
  }

  claim if result is none { identical(self, old self) }
  claim if result is none {
    every event in @held.items() { event.time > limit }
  }

  first = try @held.peek()
  if first.time > limit { return none }
  released = try @held.pop(comes_before)

  // No other event has its line, so the heap's order leaves no tie.
  prove (old @held).items().count(event => event.line == released.line) <= 1
  released
}
