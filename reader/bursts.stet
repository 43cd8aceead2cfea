// Takes in each burst that's read, unless the chip has been reset.

part of sampleclock

// Dates the burst that's in the buffer, and puts its samples in the rings.
fn Reader.take_in(edit self, fetched: Fetched) fails Problem {
  proved require fetched.describes(@buffer)
  claim if succeeds {
    @requested == fetched.closing.rates
      and @requested == @timeline.rates
      and (@requested == old @requested or @requested == old @timeline.rates)
  }

  spec burst = (old @buffer)[..fetched.size]
  claim @has_entered(burst, old self, is_whole: succeeds)
    or (fails and @has_entered_nothing(old self))
  claim if fails :clock_lost { @has_entered_nothing(old self) } else { succeeds or fails :garbled }
  claim if succeeds {
    @is_on_time(fetched.reading) and @is_on_time(fetched.widened)
  }

  claim if fails :garbled { @requested == old @requested }

  Fetched { size, closing, reading, widened, started } = fetched
  was_reset = @suggests_reset(closing.rates) or @was_reset_before_change(@buffer[..size])
  if was_reset or not @tracker.observe(widened) {
    @restart_clock(fetched)
    fail :clock_lost
  }

  // The chip was only too fast during the burst, or the burst was held up for most of a day. A
  // damaged mark looks the same, so the clock isn't restarted from it.
  if not @tracker.can_place_burst(closing.counter, started, widened) { fail :clock_lost }

  pace = @tracker.steer_by(reading, @timeline.last_mark, @slack_for(fetched))
  spec line = Line { origin: @timeline.last_mark, pace }
  proof drift.steered_is_close(@tracker.narrowed_to(reading), line, reading, @settings.slack())
  proof drift.steered_is_close(@tracker.narrowed_to(reading), line, widened, @settings.slack())
  if closing.rates != chip.all_off { @note_sensor_on(fetched) }
  if not @timeline.unpack(@buffer[..size], @tracker, pace) { fail :garbled }
  @requested = closing.rates
}

// A reset can leave the counter looking right, but it also turns the sensors off. If they were all
// off before a change, a reset can't be told from a change that failed, and the worse is assumed.
fn Reader.suggests_reset(self, rates: Rates) -> Bool {
  rates != @requested and (rates != @timeline.rates or rates == chip.all_off)
}

// A reset just before a change of rate can leave the very rates that were asked for. Then only the
// first of the change's marks shows that the sensors were off.
fn Reader.was_reset_before_change(self, burst: [u8]) -> Bool {
  if @requested == @timeline.rates or @timeline.rates == chip.all_off { return false }
  first = records.first_run(burst) else return false
  second = records.first_run(burst[first.size..]) else return false
  are_its_marks =
    first.mark.counter == second.mark.counter and first.size + second.size < burst.size
  first.mark.rates == chip.all_off and (are_its_marks or @requested != chip.all_off)
}

// Gives up on the burst, which can't be dated, and starts again from its closing mark.
fn Reader.restart_clock(edit self, fetched: Fetched) {
  Fetched { closing, widened, .. } = fetched
  tracker = Tracker(@settings.tolerance_ppm, widened)
  var start = tracker.first_point(closing.counter)

  // After an idle reset, drains that pass on the old clock could keep timestamps a little ahead for
  // good. So it goes on from where they are, which adds nothing to their error.
  if @may_have_missed_reset(fetched)
      and @timeline.last_mark.time <= widened.after + @settings.slack() {
    start.time = max(start.time, @timeline.last_mark.time)
  }

  // Timestamps mustn't go back, so a later drain has to do it if they've run ahead of the clock.
  if start.time < @timeline.last_mark.time { return }
  @tracker = tracker
  @timeline.restart(start, closing.rates)
  @requested = closing.rates
}

// With every sensor off, a reset that hardly moves the counter passes for drift.
fn Reader.may_have_missed_reset(self, fetched: Fetched) -> Bool {
  @timeline.rates == chip.all_off and @tracker.could_precede(0, @last_seen_on, fetched.widened)
}

// The readings from before such a reset could contradict a much later one, and cost its burst.
// They're only dropped when they must be, since it can take many to show a chip's drift.
fn Reader.note_sensor_on(edit self, fetched: Fetched) {
  proved require @tracker.has_seen(fetched.widened)
    and fetched.widened.before <= fetched.widened.after
  claim @tracker.has_seen(fetched.widened) and @tracker.tick == old @tracker.tick

  if @may_have_missed_reset(fetched) { @tracker.forget_all_but(fetched.widened) }
  @last_seen_on = fetched.started
}

// The error that a burst may leave for later. One with no samples can make up at once for a reset.
// It leaves half a reading's window alone, since a healthy chip's first mark can be that far off.
fn Reader.slack_for(self, fetched: Fetched) -> Size {
  claim result <= @settings.slack()

  slack = @settings.slack()
  if fetched.closing.rates != chip.all_off or not @may_have_missed_reset(fetched) { return slack }
  min(slack, (fetched.reading.width() + drift.tick_limit) / 2)
}

// The largest error that prompt readings can leave.
fn Settings.slack(self) -> Size { bus.prompt_width(self) + drift.tick_limit }

// Reads the counter again, to show that the chip hasn't been reset since the burst was asked for.
fn Reader.rules_out_reset(self, fetched: Fetched) -> Bool fails Problem {
  claim if succeeds and result {
    last bus.take_reading returned reading and every truth: Line {
      if accuracy.is_within(truth.pace, @settings.tolerance_ppm) {
        not accuracy.was_reset(truth, fetched.started, reading)
      }
    }
  }

  @tracker.rules_out_reset(fetched.started, fetched.reading, bus.take_reading(@settings))
}
