part of drift

proof fn reach_grows(start: Point, ticks: Int, pace: Int) {
  require ticks > 0
  claim every other: Pace {
    gain = reach(start, ticks, other) - reach(start, ticks, pace)
    if other >= pace { gain >= 0 } else { gain <= 0 }
  }
}

pub proof fn steered_is_close(tracker: Tracker, line: Line, reading: Reading, slack: Size) {
  require line.origin.tick <= tracker.tick and tracker.is_steered(line, slack)
  require tracker.has_seen(reading)
  claim every truth: Line {
    if tracker.allows(truth.pace) and accuracy.was_read(truth, tracker.tick, reading) {
      accuracy.is_close(line, truth, tracker.tick, reading, slack)
    }
  } by {
    steered_is_close_to(tracker, line, truth, reading, slack)
  }
}

proof fn steered_is_close_to(
  tracker: Tracker,
  line: Line,
  truth: Line,
  reading: Reading,
  slack: Size,
) {
  require line.origin.tick <= tracker.tick and tracker.is_steered(line, slack)
  require tracker.has_seen(reading) and tracker.allows(truth.pace)
  require accuracy.was_read(truth, tracker.tick, reading)
  claim accuracy.is_close(line, truth, tracker.tick, reading, slack)

  ticks = tracker.tick - line.origin.tick
  elapsed = truth.exact_time_at(tracker.tick) - truth.exact_time_at(line.origin.tick)
  prove 0 <= elapsed - (ticks * truth.pace).floor_div(pace_unit) <= 1
  prove 2 * (ticks * (tracker.shortest / 2))
    <= ticks * tracker.shortest
    <= ticks * truth.pace
    <= ticks * tracker.longest
}

spec fn Tracker.is_fewest(self, ticks: Int, reading: Reading) -> Bool {
  soonest = reading.before - @longest / pace_unit - 1
  end = @latest + (ticks * @longest).floor_div(pace_unit) + 1
  ticks >= 0
    and (@tick + ticks).floor_mod(ticks_per_wrap) == reading.counter
    and end >= soonest
    and (ticks < ticks_per_wrap or end - @longest < soonest)
}

// Either the fewest wraps are the true ones, or both they and the true ones have a neighbor that
// fits.
spec fn Tracker.is_settled(self, ticks: Int, tick: Int, reading: Reading) -> Bool {
  tick == @tick + ticks
    or (@fits(ticks + ticks_per_wrap, reading) and @fits(tick - @tick - ticks_per_wrap, reading))
}

proof fn wraps_are_settled(tracker: Tracker, ticks: Int, reading: Reading) {
  require tracker.is_fewest(ticks, reading)
  claim every truth: Line, tick: Int {
    if tracker.leads_to(truth, tick, reading) { tracker.is_settled(ticks, tick, reading) }
  } by {
    wraps_are_settled_for(tracker, ticks, reading, truth, tick)
  }
}

proof fn wraps_are_settled_for(
  tracker: Tracker,
  ticks: Int,
  reading: Reading,
  truth: Line,
  tick: Int,
) {
  require tracker.is_fewest(ticks, reading) and tracker.leads_to(truth, tick, reading)
  claim tracker.is_settled(ticks, tick, reading)

  passed = tick - tracker.tick
  prove passed * tracker.shortest <= passed * truth.pace <= passed * tracker.longest

  // `ticks` is the fewest that fill the time, so one wrap less is too few.
  prove passed > ticks - ticks_per_wrap
  prove passed == ticks or passed >= ticks + ticks_per_wrap
}
