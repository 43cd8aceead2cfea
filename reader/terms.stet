// The terms that the reader's claims are stated in. None of this runs.

part of sampleclock

internal spec fn Reader.ring(self, sensor: Sensor) -> ring.Ring { @timeline.ring(sensor) }

// The level that the chip can be taken to have, or none if it may have another.
spec fn Reader.trusted_level(self) -> Int? {
  if @is_level_stale { none } else { @level }
}

// The level that a call has last given the chip, or else the one that it had before.
spec fn level_in_force(earlier: Int?) -> Int? {
  if last Chip.set_wakeup_level(level) returned _ { level } else { earlier }
}

// Whether this is `earlier` with a burst entered, under its lags and on a line that goes on from
// its last mark.
spec fn Reader.has_entered(self, burst: [u8], earlier: Reader, is_whole: Bool) -> Bool {
  line = @timeline.line else return false
  dating = Dating { last_tick: @tracker.tick, line, lags: earlier.timeline.lags }
  line.origin == earlier.timeline.last_mark
    and earlier.timeline.ledger().with_burst(burst, dating, true)
      == Outcome { ledger: @timeline.ledger(), is_whole }
}

spec fn Reader.has_entered_nothing(self, earlier: Reader) -> Bool {
  was = earlier.timeline.ledger()
  current = @timeline.ledger()
  current == was or current == was.restarted(current.tick, current.rates)
}

// Whether the reader still expects a rate that the application chose: the one that it last asked
// for, or the one before if that call failed.
spec fn Reader.has_kept_rate(self, sensor: Sensor, earlier: Reader) -> Bool {
  i = Int(sensor)
  @requested[i] == earlier.requested[i] or @requested[i] == earlier.timeline.rates[i]
}

// Whether the last burst's line is close to every steady clock within the tolerance that could have
// given the reading, and the next line will go on from it.
spec fn Reader.is_on_time(self, reading: Reading) -> Bool {
  line = @timeline.line else return false
  tick = @tracker.tick
  tick.floor_mod(1 << 32) == reading.counter
    and @timeline.last_mark.time == line.exact_time_at(@timeline.last_mark.tick)
    and every truth: Line {
      if accuracy.is_within(truth.pace, @settings.tolerance_ppm)
          and accuracy.was_read(truth, tick, reading) {
        slack = 1_000 * (@settings.reading_limit.micros() + @settings.clock_step.micros()) + 58_595
        accuracy.is_close(line, truth, tick, reading, slack)
      }
    }
}
