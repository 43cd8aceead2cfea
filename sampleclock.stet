// Drains a motion sensor's queue into one ring for each sensor, works out when each sample was
// taken, and chooses how full the queue may get before the next wakeup.
//
// The calls that reach the chip need a provider of `chip.Chip`, such as `simulator.SimulatedChip`.
// This file has the public types and calls, and their helpers are in reader/.

pub module

import ./accuracy
import ./bus { Fetched, fetch }
import ./chip { Chip, Rate, Rates, Sensor, with_rate }
import ./drift { Line, Pace, Point, Reading, Tracker }
import ./ledger { Dating, Outcome }
import ./records
import ./ring
import ./timeline { Timeline }
import ./wakeup { Budget, Limits, no_limits }

part reader/bursts, reader/level, reader/resets, reader/terms

pub type Sample = ring.Sample
pub type Gap = ring.Gap
pub type Batch = ring.Batch
pub type QueueCapacity = wakeup.QueueCapacity
pub type Delay = wakeup.Delay
pub type Tolerance = wakeup.Tolerance
pub type SleepBounds = wakeup.SleepBounds
pub type Lag = timeline.Lag
pub type ClockStep = Duration where 1us <= it <= 1s
pub type ReadingLimit = Duration where 0s <= it <= 1s
pub type RingCapacity = Size where it > 0

pub data Settings {
  // The number of records that the chip's queue holds.
  queue_capacity: QueueCapacity,

  // The longest time from the chip's wakeup signal until `drain` begins to read the queue. The chip
  // can signal while the previous drain is still on the bus. To allow for that, add the time that
  // it takes to drain a full queue.
  worst_delay: Delay,

  // How much longer or shorter than nominal the chip's ticks may be, in parts per million.
  tolerance_ppm: Tolerance = 30_000,

  // The resolution of `Chip.now`. The default is enough for a 32,768 Hz crystal.
  clock_step: ClockStep = 31us,

  // A reading of the chip's counter that takes longer than this was held up, and is tried again.
  // The default is enough for a 400 kHz bus.
  reading_limit: ReadingLimit = 250us,

  // The number of samples that each sensor's ring holds. The default is three full queues, which is
  // the most that one call brings, unless it has to look for a reset.
  ring_capacity: RingCapacity? = none,
}

// The reader can go on after any of these, and shows any samples that it cost as a gap.
pub type Problem =
  // A call on the bus failed, or the chip ignored a new rate.
  | bus_fault

  // A burst had records that the chip couldn't have written.
  | garbled

  // The chip was reset, drifted beyond the tolerance, or went unread for too long to count the
  // wraps of its counter. Or no two readings of that counter agreed, or the processor's clock went
  // back. The sensors may now be off.
  | clock_lost

  // At these rates, no level leaves room for `worst_delay`.
  | no_room

  // A wait limit was shorter than `worst_delay`.
  | too_soon

Problem is Shown {
  fn text(self) -> Text {
    match self {
      :bus_fault => "a call on the bus failed"
      :garbled => "the chip's records were damaged"
      :clock_lost => "the chip's clock jumped, or drifted by more than tolerance_ppm"
      :no_room => "the queue could overflow within worst_delay at these rates"
      :too_soon => "a wait limit can't be shorter than worst_delay"
    }
  }
}

// A copy would miss what the original drained, so there's only one for each chip.
pub unique type Reader {
  settings: Settings,
  buffer: List<u8>,
  tracker: Tracker,
  timeline: Timeline,

  // The rates that were last asked for. They differ from the timeline's until a drain shows whether
  // the chip took them.
  requested: Rates = chip.all_off,

  // The wakeup level that was last sent to the chip, or none if that call failed.
  level: Int?,

  // Whether a rate has been sent since that level was.
  is_level_stale: Bool = false,
  limits: Limits = no_limits,

  // A reset that went unnoticed can only have come after this time. It's when the reader last asked
  // for a burst that showed a sensor on, or else for its first burst.
  resets_known_until: Int,
}
  claim every method { @settings == old @settings }
  claim every method except [set_wait_limit] { @limits == old @limits }
  claim every method except [set_lag] { @timeline.lags == old @timeline.lags }
  claim @tracker.covers(@settings.tolerance_ppm) and @timeline.last_mark.tick <= @tracker.tick

  // No call changes a sample's fate once it's logged, and only `read` uses any up.
  claim every method {
    every sensor: Sensor { (old self).ring(sensor).log.is_prefix_of(@ring(sensor).log) }
  }

  claim every method except [read] {
    every sensor: Sensor { @ring(sensor).reported == (old self).ring(sensor).reported }
  }

// Turns every sensor off, and discards what the chip had queued. This is the only call that
// allocates.
pub fn Reader.start(settings: Settings) -> Reader fails Problem uses Chip {
  // The only level that it sets is the best one, for a chip that has reported its sensors off.
  spec budget = settings.budget()
  claim before Chip.set_wakeup_level(level) {
    last fetch returned fetched
      and fetched.closing.rates == chip.all_off
      and budget.is_best(level, chip.all_off, no_limits)
  }

  claim if succeeds {
    last Chip.set_wakeup_level returned _
      and result.settings == settings
      and result.limits == no_limits
  }

  claim if succeeds {
    every sensor: Sensor { result.ring(sensor).log == [] and result.lag(sensor) == 0s }
  }

  claim (fails :no_room) == not budget.is_safe(1, chip.all_off)

  level = settings.budget().level_for(chip.all_off, no_limits) else fail :no_room
  var buffer = List.filled((settings.queue_capacity + 1) * chip.record_size, u8(0))
  for sensor in Sensor.all { bus.send_rate(sensor, :off) }

  Fetched { closing, widened, started, .. } = fetch(edit buffer, settings)
  tracker = Tracker(settings.tolerance_ppm, widened)
  if not tracker.can_place_burst(closing.counter, started, widened) { fail :clock_lost }
  if closing.rates != chip.all_off { fail :garbled }
  bus.send_level(level)

  ring_capacity = settings.ring_capacity else (3 * settings.queue_capacity)
  timeline = Timeline(tracker.first_point(closing.counter), ring_capacity)
  Reader { settings, buffer, tracker, timeline, level, resets_known_until: started }
}

// Empties the chip's queue into the rings, and sets the level for the next wakeup. Call it whenever
// the chip signals, and at any other time that you want the latest samples.
pub fn Reader.drain(edit self) fails Problem uses Chip {
  // The only level that it sets is the best one for the rates that the chip has just reported.
  claim before Chip.set_wakeup_level(level) {
    last fetch returned fetched
      and (old @settings).budget().is_best(level, fetched.closing.rates, old @limits)
  }

  claim if succeeds {
    last fetch returned fetched
      and @requested == fetched.closing.rates
      and @requested == @timeline.rates
      and @trusted_level() == level_in_force((old self).trusted_level())
      and @trusted_level() is some(level)
      and @settings.budget().is_best(level, @requested, @limits)
  }

  // It sets the level again if the queue was full, or fuller than waking in time leaves it.
  claim if succeeds and not Chip.set_wakeup_level returned _ {
    last fetch returned fetched
      and fetched.size < (@settings.queue_capacity + 1) * 7
      and @trusted_level() is some(level)
      and not @settings.budget().is_overfull(fetched.size / 7 - 1, level, @requested)
  }

  // With a sensor on and a sound burst, that's its only reason to repeat a level.
  claim before Chip.set_wakeup_level(level) {
    last fetch returned fetched
      and if (old self).trusted_level() == level and fetched.closing.rates != chip.all_off {
        Reader.take_in failed
          or (old @settings).budget()
            .is_overfull(fetched.size / 7 - 1, level, fetched.closing.rates)
      }
  }

  // Each burst that it reads is taken in. There's only a second if a reset couldn't be ruled out.
  claim 1 <= Chip.read_queue.calls.size <= 2
  claim Chip.read_queue.calls.size == 1 or Reader.rules_out_reset returned false
  claim if succeeds {
    Chip.read_queue.calls.size == Reader.take_in.calls.size and Reader.take_in never failed
  }

  claim never uses Timeline.unpack except [Reader.take_in]

  // It logs just what the bytes say. A failure may leave some or all of them out, for the next
  // drain to count as lost, or leave an uncounted gap.
  claim if succeeds and Chip.read_queue.calls.size == 1 {
    any Chip.read_queue(burst) returned size {
      0 <= size <= burst.size and @has_entered(burst[..size], old self, is_whole: true)
    }
  }

  claim if fails and Chip.read_queue.calls.size == 1 {
    @has_entered_nothing(old self)
      or any Chip.read_queue(burst) returned size {
        0 <= size <= burst.size
          and @has_entered(burst[..size], old self, is_whole: not fails :garbled)
      }
  }

  claim never fails :no_room

  // The application only sets its rates again if it's told to.
  claim fails :clock_lost or every sensor: Sensor { @has_kept_rate(sensor, old self) }

  // With a sensor on, a reset is ruled out after the level is set, by the counter or by the marks.
  claim if succeeds and @requested != chip.all_off {
    after Chip.set_wakeup_level(_) returned _ {
      Reader.rules_out_reset returned true or Reader.take_in returned _
    }
  }

  // The line that dated them is close to the truth.
  claim if succeeds {
    last fetch returned fetched and @is_on_time(fetched.reading) and @is_on_time(fetched.widened)
  }

  fetched = fetch(edit @buffer, @settings)
  level = @settings.budget().level_for(fetched.closing.rates, @limits) else fail :garbled
  @take_in(fetched) catch :clock_lost {
    // This may be the only report of a reset, so a fault mustn't hide it. The next drain sets the
    // level anyway.
    @set_level(level) catch :bus_fault {}
    fail :clock_lost
  }

  if not @needs_level(level, fetched) { return }
  @set_level(level)

  // A chip that's reset signals at its first mark, unless a level reaches it first. So with a
  // sensor on, a level has to be followed by a look for a reset.
  if @requested != chip.all_off and not @rules_out_reset(fetched) {
    @take_in(fetch(edit @buffer, @settings))
  }
}

// Gives `visit` each batch and gap that's waiting for a sensor, oldest first, and removes them. The
// samples aren't copied. If `visit` fails, that batch stays for the next call.
pub fn Reader.read<E>(edit self, sensor: Sensor, visit: fn(Batch) fails E) fails E {
  // proved.stet says what `visit` is given.
  claim @ring(sensor).is_read_from((old self).ring(sensor))
  claim if succeeds { @ring(sensor).reported == @ring(sensor).log.size }
  claim every other: Sensor {
    other == sensor or identical(@ring(other), (old self).ring(other))
  }

  while @timeline.peek(sensor) is some(batch) {
    visit(batch)
    @timeline.release(sensor)
  }
}

// Drains the queue, and changes one sensor's rate. After `:no_room`, the rate is as it was. After
// any other failure it may or may not have changed, so call this again.
pub fn Reader.set_rate(edit self, sensor: Sensor, rate: Rate) fails Problem uses Chip {
  // When the chip is asked for the new rate, it already has the highest level that's safe and keeps
  // every limit, whenever the change is made and even if it isn't.
  spec budget = (old @settings).budget()
  claim before Chip.set_rate(changed, new_rate) {
    last fetch returned fetched
      and level_in_force((old self).trusted_level()) is some(in_force)
      and budget.is_best_for_change(
        in_force,
        fetched.closing.rates,
        with_rate(fetched.closing.rates, changed, new_rate),
        old @limits,
      )
  }

  // It leaves the best level for the rates that it ends with.
  claim if succeeds or fails :no_room {
    level_in_force((old self).trusted_level()) is some(in_force)
      and budget.is_best(in_force, @timeline.rates, @limits)
  }

  // A sensor is only sped up once the queue has been emptied under that level.
  claim before Chip.set_rate(changed, new_rate) {
    last fetch returned fetched
      and if Int(new_rate) > Int(fetched.closing.rates[Int(changed)]) {
        after Chip.set_wakeup_level(_) returned _ { Chip.read_queue returned _ }
      }
  }

  // It asks for just this change, and only when no earlier one is unread.
  claim Chip.set_rate.calls.size <= 1
  claim before Chip.set_rate(changed, new_rate) {
    changed == sensor and new_rate == rate and last Reader.take_in returned _
  }

  // It only succeeds once the chip itself has reported the rate.
  claim if succeeds {
    last fetch returned fetched
      and fetched.closing.rates[Int(sensor)] == rate
      and @rate(sensor) == rate
  }

  claim if fails :no_room {
    Chip.set_rate never called and not budget.is_safe(1, with_rate(@requested, sensor, rate))
  }

  // As with a drain, no other sensor's rate is given up without a report.
  claim fails :clock_lost
    or every other: Sensor { other == sensor or @has_kept_rate(other, old self) }

  // Each burst that it reads is taken in, as a drain's is.
  claim if succeeds {
    Chip.read_queue.calls.size == Reader.take_in.calls.size and Reader.take_in never failed
  }

  claim never uses Timeline.unpack except [Reader.take_in]

  // Starting from a drain means that no earlier change is still unread, which Timeline relies on.
  @drain()
  current = @requested[Int(sensor)]
  if rate == current { return }
  rates = with_rate(@requested, sensor, rate)

  // Until the change is seen to be made, the level has to suit both rates.
  level = @settings.budget().level_for_change(@requested, rates, @limits) else fail :no_room
  if Int(rate) > Int(current) {
    @set_level(level)

    // The queue may be past the lower level already, and so have used up the room above it.
    @take_in(fetch(edit @buffer, @settings))
  } else if @level != level {
    @set_level(level)
  }

  @requested = rates
  @is_level_stale = true
  bus.send_rate(sensor, rate)

  // This reads the change's marks before an overflow can take them.
  @drain()
  if @rate(sensor) != rate { fail :bus_fault }  // The chip acknowledged the call and ignored it.
}

// A sensor's rate, as of the last drain.
pub fn Reader.rate(self, sensor: Sensor) -> Rate { @timeline.rates[Int(sensor)] }

// Drains the queue, and limits how long each of a sensor's later samples may wait until the read of
// the queue that takes it begins. `none` removes the limit. `:too_soon` changes nothing. After any
// other failure only the looser of the old and new limits is promised, so call this again.
pub fn Reader.set_wait_limit(edit self, sensor: Sensor, limit: Duration?) fails Problem uses Chip {
  claim (fails :too_soon) == (limit is some(time) and time < (old @settings).worst_delay)
  claim if fails :too_soon {
    identical(self, old self)
      and Chip.read_queue never called
      and Chip.read_counter never called
      and Chip.set_wakeup_level never called
  }

  claim Chip.set_rate never called and not fails :no_room
  claim every other: Sensor {
    @wait_limit(other)
      == if succeeds and other == sensor { limit } else { (old self).wait_limit(other) }
  }

  // It never gives up the room for the delay, and it leaves the best level.
  claim before Chip.set_wakeup_level(level) {
    last fetch returned fetched and (old @settings).budget().is_safe(level, fetched.closing.rates)
  }

  claim if succeeds {
    level_in_force((old self).trusted_level()) is some(level)
      and @settings.budget().is_best(level, @timeline.rates, @limits)
  }

  // As with a drain, no rate is given up without a report, and each burst is taken in.
  claim fails :clock_lost or every other: Sensor { @has_kept_rate(other, old self) }
  claim if succeeds {
    1 <= Chip.read_queue.calls.size == Reader.take_in.calls.size and Reader.take_in never failed
  }

  claim never uses Timeline.unpack except [Reader.take_in]

  if limit is some(time) and time < @settings.worst_delay { fail :too_soon }

  // The old limit still governs what's queued, and only a drain shows which rates the chip has.
  @drain()
  var limits = @limits
  limits[Int(sensor)] = limit
  level = @settings.budget().level_for(@requested, limits) else panic("the drain found room")
  if @level != level {
    @set_level(level)

    // This rules out a reset, and makes the next sleep begin under the new level.
    @take_in(fetch(edit @buffer, @settings))
  }

  @limits = limits
}

// A sensor's wait limit, whether the sensor is on or off.
pub fn Reader.wait_limit(self, sensor: Sensor) -> Duration? { @limits[Int(sensor)] }

// Drains the queue, and takes `lag` off the timestamps of a sensor's later samples. If it fails,
// the lag is as it was. Timestamps never repeat or go back, so raising a lag turns the samples
// whose timestamps would into a counted gap.
pub fn Reader.set_lag(edit self, sensor: Sensor, lag: Lag) fails Problem uses Chip {
  claim every other: Sensor {
    @lag(other) == if succeeds and other == sensor { lag } else { (old self).lag(other) }
  }

  // Apart from that it's just one drain, made under the old lags.
  claim Reader.drain.calls.size == 1 and succeeds == (Reader.drain returned _)
  claim before Reader.drain(reader) { identical(reader, old self) }
  claim never uses Chip except [Reader.drain]
  claim never uses Timeline.unpack except [Reader.drain]
  claim if succeeds and Chip.read_queue.calls.size == 1 {
    any Chip.read_queue(burst) returned size {
      0 <= size <= burst.size and @has_entered(burst[..size], old self, is_whole: true)
    }
  }

  @drain()
  @timeline.set_lag(sensor, lag)
}

// A sensor's lag, whether the sensor is on or off.
pub fn Reader.lag(self, sensor: Sensor) -> Lag { @timeline.lags[Int(sensor)] }

// The shortest and longest times from when a read of the queue begins until the chip next signals,
// going by the limits and the rates as of the last drain.
pub fn Reader.sleep_bounds(self) -> SleepBounds {
  claim every level: Int {
    if @settings.budget().is_best(level, @timeline.rates, @limits) {
      @settings.budget().is_tightest(result, level, @timeline.rates)
    }
  }

  budget = @settings.budget()
  if budget.level_for(@timeline.rates, @limits) is some(level) {
    return budget.sleep_bounds(level, @timeline.rates)
  }

  // Only a damaged mark gives rates that have no room, so the real rates could be any.
  SleepBounds { shortest: 0s, longest: budget.sleep_bounds(budget.capacity, chip.all_off).longest }
}
