// Ranks the clocks by the newest time that each has given, to find the log's time.
import sorted { SortedMap }
import ./event { Event }

// A time, and the line that gave it.
pub data Stamp { time: Moment, line: Int }

// The newer time has the higher rank, and a tie goes to the earlier line.
fn Stamp.rank(self) -> (Moment, Int) { (@time, ~@line) }

pub type Clocks {
  pub readonly quorum: Int,
  // The newest time of the clock whose place is `quorum`, or none until that many have been seen.
  pub readonly log_time: Stamp? = none,
  // The clocks that rank above that one. The others can be forgotten, since they only rise by
  // giving a time that's after the log's, and so after all of their own.
  ahead: Map<Text, Stamp> = Map(),
  // The same clocks, the lowest first.
  by_rank: SortedMap<(Moment, Int), Text> = SortedMap.new(),
  // Every event so far, late or not, in the order in which they arrived.
  pub readonly arrived: ProofOnly<List<Event>> = proof_only([]),
  // The clock that gave the log's time.
  log_clock: ProofOnly<Text> = proof_only(""),
}
  claim @ahead.size < @quorum
  claim is_index(@by_rank, @ahead)
  claim every clock, stamp in @ahead { was_given(@arrived, clock, stamp) }
  // The log's time is the next in rank after those.
  claim if @log_time is some(lowest) {
    @ahead.size == @quorum - 1
      and was_given(@arrived, @log_clock, lowest)
      and not @ahead.has(@log_clock)
      and every _, stamp in @ahead { is_above(stamp.time, stamp.line, lowest) }
  }
  // No event that has been forgotten could change the ranking.
  claim every event in @arrived {
    is_at_most(event, @ahead.get(event.clock())) or is_at_most(event, @log_time)
  }

pub fn Clocks.new(quorum: Int) -> Clocks {
  require quorum >= 1
  claim result.quorum == quorum and result.arrived.size == 0 and result.log_time is none

  Clocks { quorum }
}

pub fn Clocks.add(edit self, event: Event) {
  proved require every earlier in @arrived { earlier.line < event.line }
  claim @arrived == old @arrived + [event] and @quorum == old @quorum

  // The log's time never goes back, and an event that's behind it doesn't move it.
  claim if old @log_time is some(before) { @log_time is some(after) and after.time >= before.time }

  claim @log_time == old @log_time or (@log_time is some(after) and after.time <= event.time)

  @arrived = proof_only(@arrived + [event])
  if @log_time is some(log_time) and event.time <= log_time.time { return }
  stamp = Stamp { time: event.time, line: event.line }

  // No clock can be ahead of a quorum of one, so the usual run is spared the ranking.
  if @quorum == 1 {
    @log_time = stamp
    @log_clock = proof_only(event.clock())
    return
  }

  if @ahead.get(event.clock()) is some(newest) {
    if event.time <= newest.time { return }
    _ = @by_rank.remove(newest.rank())
  }

  @ahead[event.clock()] = stamp
  _ = @by_rank.put(stamp.rank(), event.clock())
  prove is_index(@by_rank, @ahead)
  if @ahead.size == @quorum {
    lowest = @by_rank.pop_first() else panic("each clock that's ahead has a rank")
    @log_time = @ahead.swap_remove(lowest.value)
    @log_clock = proof_only(lowest.value)
  }
}

// ## Terms for claims

spec fn is_index(by_rank: SortedMap<(Moment, Int), Text>, ahead: Map<Text, Stamp>) -> Bool {
  by_rank.is_valid()
    and (every clock, stamp in ahead { by_rank.get(stamp.rank()) == clock })
    and every entry in by_rank.entries() {
      ahead.get(entry.value) is some(stamp) and entry.key == stamp.rank()
    }
}

spec fn was_given(log: [Event], clock: Str, stamp: Stamp) -> Bool {
  any event in log {
    event.clock() == clock and event.time == stamp.time and event.line == stamp.line
  }
}

spec fn is_at_most(event: Event, limit: Stamp?) -> Bool {
  limit is some(stamp) and not is_above(event.time, event.line, stamp)
}

// The rest look at nothing but the log's events, so they don't share a slip with the ranking.

spec data Names { clocks: List<Text> }

spec fn is_above(time: Moment, line: Int, stamp: Stamp) -> Bool {
  time > stamp.time or (time == stamp.time and line < stamp.line)
}

// These are the clocks that rank above the stamp, each of them once.
spec fn are_above(log: [Event], clocks: [Text], stamp: Stamp) -> Bool {
  clocks.all_distinct(clock => clock)
    and (every clock in clocks {
      any event in log {
        event.clock() == clock and is_above(event.time, event.line, stamp)
      }
    })
    and every event in log {
      if is_above(event.time, event.line, stamp) { clocks.has(event.clock()) }
    }
}

// The stamp is some clock's highest, and exactly `quorum - 1` other clocks rank above it.
pub spec fn is_log_time(log: [Event], quorum: Int, stamp: Stamp) -> Bool {
  opaque
  any above: Names {
    above.clocks.size == quorum - 1 and are_above(log, above.clocks, stamp) and any event in log {
      event.time == stamp.time and event.line == stamp.line and not above.clocks.has(event.clock())
    }
  }
}

// These are different clocks, and each has given a time after `micros`.
spec fn have_passed(log: [Event], clocks: [Text], micros: Int) -> Bool {
  clocks.all_distinct(clock => clock) and every clock in clocks {
    any event in log { event.clock() == clock and event.time.micros() > micros }
  }
}

// At least `quorum` different clocks have each given a time after `micros`.
pub spec fn quorum_has_passed(log: [Event], quorum: Int, micros: Int) -> Bool {
  opaque
  any names: Names {
    names.clocks.size == quorum and have_passed(log, names.clocks, micros)
  }
}

// ## Lemmas

pub proof fn Clocks.has_true_time(self) {
  claim if @log_time is some(stamp) { is_log_time(@arrived, @quorum, stamp) }

  if @log_time is some(stamp) {
    spec above = Names { clocks: @ahead.keys() }
    prove are_above(@arrived, above.clocks, stamp)
  }
}

pub proof fn Clocks.has_passed(self, micros: Int) {
  claim quorum_has_passed(@arrived, @quorum, micros)
    == (@log_time is some(stamp) and stamp.time.micros() > micros)

  if @log_time is some(stamp) and stamp.time.micros() > micros {
    spec names = Names { clocks: @ahead.keys() + [@log_clock] }
    prove have_passed(@arrived, names.clocks, micros)
  } else {
    prove every names: Names {
      if have_passed(@arrived, names.clocks, micros) { names.clocks.size < @quorum }
    } by {
      pigeonhole(names.clocks, clock => clock, @ahead.keys())
    }
  }
}
