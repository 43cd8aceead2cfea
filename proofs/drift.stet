part of drift

proof fn reach_grows(start: Point, ticks: Int, pace: Int) {
  require ticks > 0
  claim every other: Pace {
    gain = reach(start, ticks, other) - reach(start, ticks, pace)
    if other >= pace { gain >= 0 } else { gain <= 0 }
  }
}

pub proof fn steered_is_close(tracker: Tracker, line: Line, reading: Reading, slack: Size) {
  require line.origin.tick <= tracker.tick and tracker.is_steered(line, slack)
  require tracker.has_seen(reading)
  claim every truth: Line {
    if tracker.allows(truth.pace) and accuracy.was_read(truth, tracker.tick, reading) {
      accuracy.is_close(line, truth, tracker.tick, reading, slack)
    }
  } by {
    steered_is_close_to(tracker, line, truth, reading, slack)
  }
}

proof fn steered_is_close_to(
  tracker: Tracker,
  line: Line,
  truth: Line,
  reading: Reading,
  slack: Size,
) {
  require line.origin.tick <= tracker.tick and tracker.is_steered(line, slack)
  require tracker.has_seen(reading) and tracker.allows(truth.pace)
  require accuracy.was_read(truth, tracker.tick, reading)
  claim accuracy.is_close(line, truth, tracker.tick, reading, slack)

  ticks = tracker.tick - line.origin.tick
  elapsed = truth.exact_time_at(tracker.tick) - truth.exact_time_at(line.origin.tick)
  prove 0 <= elapsed - (ticks * truth.pace).floor_div(pace_unit) <= 1
  prove 2 * (ticks * (tracker.shortest / 2))
    <= ticks * tracker.shortest
    <= ticks * truth.pace
    <= ticks * tracker.longest
}
