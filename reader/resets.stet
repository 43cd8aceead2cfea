// How the reader keeps hold of the chip's clock, and what it does when the chip is reset.
//
// A reset empties the queue, turns every sensor off, and puts the counter at 0 and the level at 1.
// So the chip signals at its first mark, and the reader meets one of two cases.
// - The marks or the counter show the reset. The burst is given up with `:clock_lost`, and the
//   clock restarts. Drift beyond the tolerance looks the same, and is treated the same.
// - Every sensor was off already and the counter was near 0, so the reset passes for drift. The
//   reader can't tell whether there was such an *idle reset*, and makes an `Allowance` for one.

part of sampleclock

// Brings the clock up to a burst's reading, and returns the pace that dates its samples.
fn Reader.follow_clock(edit self, fetched: Fetched) -> Pace fails Problem {
  proved require fetched.describes(@buffer)

  Fetched { closing, reading, widened, started, .. } = fetched
  allowance = @allowance_for(fetched)
  if @marks_suggest_reset(fetched) or not @tracker.observe(widened) {
    if @restart_for(fetched, allowance) is some(restart) { @restart_clock(restart) }
    fail :clock_lost
  }

  // The chip was only too fast during the burst, or the burst was held up for most of a day. A
  // damaged mark looks the same, so the clock isn't restarted from it.
  if not @tracker.can_place_burst(closing.counter, started, widened) { fail :clock_lost }

  pace = @tracker.steer_by(reading, @timeline.last_mark, allowance.slack)
  spec line = Line { origin: @timeline.last_mark, pace }
  proof drift.steered_is_close(@tracker.narrowed_to(reading), line, reading, @settings.slack())
  proof drift.steered_is_close(@tracker.narrowed_to(reading), line, widened, @settings.slack())
  if allowance.drops_earlier_readings { @tracker.forget_all_but(widened) }
  if closing.rates != chip.all_off { @resets_known_until = started }
  pace
}

// How one burst allows for an idle reset. Most need no allowance, and get the usual slack.
data Allowance {
  // The error that the burst may leave for later ones to mend.
  slack: Size,
  drops_earlier_readings: Bool = false,

  // Whether a restart may go on from timestamps that are ahead of the processor's clock.
  may_restart_ahead: Bool = false,
}

fn Reader.allowance_for(self, fetched: Fetched) -> Allowance {
  claim result.slack <= @settings.slack()

  slack = @settings.slack()
  may_have_missed_reset = @timeline.rates == chip.all_off
    and @tracker.could_precede(0, @resets_known_until, fetched.widened)
  if not may_have_missed_reset { return Allowance { slack } }

  is_still_idle = fetched.closing.rates == chip.all_off
  half_window = (fetched.reading.width() + drift.tick_limit) / 2
  Allowance {
    // A burst with no samples can make up at once for the time that the reset took. It leaves half
    // a reading's window alone, since a healthy chip's first mark can be that far off.
    slack: if is_still_idle { min(slack, half_window) } else { slack },

    // The readings from before the reset could contradict a much later one, and cost its burst.
    // They're kept until there are samples to lose, since it can take many to show a chip's drift.
    drops_earlier_readings: not is_still_idle,

    // Drains that pass on the old clock could keep timestamps a little ahead for good, and so keep
    // putting a restart off. Going on from where they are adds nothing to their error.
    may_restart_ahead: @timeline.last_mark.time <= fetched.widened.after + slack,
  }
}

// The largest error that prompt readings can leave.
fn Settings.slack(self) -> Size { bus.prompt_width(self) + drift.tick_limit }

// A reset can leave the counter looking right, but it also turns the sensors off.
fn Reader.marks_suggest_reset(self, fetched: Fetched) -> Bool {
  // A change that failed leaves the old rates. If those were all off, it can't be told from a
  // reset, and the worse is assumed.
  rates = fetched.closing.rates
  is_expected = rates == @requested or (rates == @timeline.rates and rates != chip.all_off)
  not is_expected or @was_off_before_change(@buffer[..fetched.size])
}

// A reset just before a change of rate can leave the very rates that were asked for. Then only the
// burst's first mark shows that the sensors were off, when one should have been on.
fn Reader.was_off_before_change(self, burst: [u8]) -> Bool {
  if @requested == @timeline.rates or @timeline.rates == chip.all_off { return false }
  first = records.first_run(burst) else return false
  second = records.first_run(burst[first.size..]) else return false
  if first.mark.rates != chip.all_off { return false }

  // A sensor should be on at both the old rates and the new, so only a reset explains that mark.
  if @requested != chip.all_off { return true }

  // Turning the last sensor off gives such marks too, from the second of the change's pair on, and
  // an overflow or a failed read can leave one of them first. So this has to be the first of the
  // pair: the next mark is on the same tick, and isn't just the one that closes the burst.
  first.mark.counter == second.mark.counter and first.size + second.size < burst.size
}

// Reads the counter again, to show that the chip hasn't been reset since the burst was asked for.
// This follows the sending of a level, which would put off the wakeup that reports a reset.
fn Reader.rules_out_reset(self, fetched: Fetched) -> Bool fails Problem {
  claim if succeeds and result {
    last bus.take_reading returned reading and every truth: Line {
      if accuracy.is_within(truth.pace, @settings.tolerance_ppm) {
        not accuracy.was_reset(truth, fetched.started, reading)
      }
    }
  }

  @tracker.rules_out_reset(fetched.started, fetched.reading, bus.take_reading(@settings))
}

// A new clock, which starts from a burst's closing mark and knows only that burst's reading.
data Restart { tracker: Tracker, start: Point, rates: Rates }

// Returns none if timestamps would go back. The old clock then stays, until a later drain finds it
// lost again.
fn Reader.restart_for(self, fetched: Fetched, allowance: Allowance) -> Restart? {
  tracker = Tracker(@settings.tolerance_ppm, fetched.widened)
  var start = tracker.first_point(fetched.closing.counter)
  if start.time < @timeline.last_mark.time {
    if not allowance.may_restart_ahead { return none }
    start.time = @timeline.last_mark.time
  }

  Restart { tracker, start, rates: fetched.closing.rates }
}

// Gives every sensor an uncounted gap, and accepts the rates that the chip has now.
fn Reader.restart_clock(edit self, restart: Restart) {
  proved require restart.start.time >= @timeline.last_mark.time
  proved require restart.tracker.covers(@settings.tolerance_ppm)
  proved require restart.start.tick <= restart.tracker.tick

  @tracker = restart.tracker
  @timeline.restart(restart.start, restart.rates)
  @requested = restart.rates
}
