// Ranks the clocks by the newest time that each has given, to find the log's time.
import sorted { SortedMap }
import ./event { Event }

// A time, and the line that gave it.
pub data Stamp { time: Moment, line: Int }

// The newer time has the higher rank, and a tie goes to the earlier line.
fn Stamp.rank(self) -> (Moment, Int) { (@time, -@line) }

pub type Clocks {
  pub readonly quorum: Int,
  // The newest time of the clock whose place is `quorum`, or none until that many have been seen.
  pub readonly log_time: Stamp? = none,
  // The clocks that rank above that one. The others can be forgotten, since they only rise by
  // giving a time that's after the log's, and so after all of their own.
  ahead: Map<Text, Stamp> = Map(),
  // The same clocks, the lowest first.
  by_rank: SortedMap<(Moment, Int), Text> = SortedMap.new(),
}

pub fn Clocks.new(quorum: Int) -> Clocks {
  require quorum >= 1

  Clocks { quorum }
}

pub fn Clocks.add(edit self, event: Event) {
  if @log_time is some(log_time) and event.time <= log_time.time { return }
  stamp = Stamp { time: event.time, line: event.line }

  // No clock can be ahead of a quorum of one, so the usual run is spared the ranking.
  if @quorum == 1 {
    @log_time = stamp
    return
  }

  if @ahead.get(event.clock()) is some(newest) {
    if event.time <= newest.time { return }
    _ = @by_rank.remove(newest.rank())
  }

  @ahead[event.clock()] = stamp
  _ = @by_rank.put(stamp.rank(), event.clock())
  if @ahead.size == @quorum {
    lowest = @by_rank.pop_first() else panic("each clock that's ahead has a rank")
    @log_time = @ahead.swap_remove(lowest.value)
  }
}
