// Chooses how full the chip's queue may get before the processor is woken.

import ./chip { Period, Rate, Rates }

part proofs/wakeup

// The queue holds a mark at least every `mark_period` ticks, so up to this size its oldest record
// is less than one wrap of the counter old.
pub type QueueCapacity = Int where 1 <= it <= 1 << 16

// How much longer or shorter than nominal a tick may be, in parts per million.
pub type Tolerance = Int where 0 <= it <= 500_000

pub type Delay = Duration where it >= 0s

pub data Budget { capacity: QueueCapacity, worst_delay: Delay, tolerance_ppm: Tolerance }

// How long each sensor's samples may wait, at the index `Int(sensor)`.
pub type Limits = [Duration?; 3]

pub const no_limits: Limits = [none, none, none]

// Bounds on the time from when a read of the queue begins until the chip next signals.
pub data SleepBounds { shortest: Duration, longest: Duration }

// Room is always kept for the marks of one rate change.
const rate_change_marks = 2

// Returns the highest level that has room and keeps every limit, or none if no level has room.
pub fn Budget.level_for(self, rates: Rates, limits: Limits) -> Int? {
  claim if result is some(level) { @is_best(level, rates, limits) } else { not @is_safe(1, rates) }

  var level = try @level_with_room(rates)
  for i in 0..3 {
    if limits[i] is some(limit) and rates[i].period() is some(period) {
      level = min(level, @level_for_limit(rates, period, limit))
    }
  }

  level
}

// The same, while one sensor's rate may change at any moment, or never.
pub fn Budget.level_for_change(self, before: Rates, after: Rates, limits: Limits) -> Int? {
  proved require is_one_change(before, after)
  claim if result is some(level) {
    @is_best_for_change(level, before, after, limits)
  } else {
    not (@is_safe(1, before) and @is_safe(1, after))
  }

  var level = min(try @level_for(before, limits), try @level_for(after, limits))
  spec steady = level
  proof lower_keeps_limits(self, before, limits, @level_for(before, limits) else 0)
  proof lower_keeps_limits(self, after, limits, @level_for(after, limits) else 0)
  for i in 0..3 {
    invariant 1 <= level <= steady and not @suits_change(level + 1, before, after, limits)
    invariant every j in 0..i {
      every lower: Int {
        if lower <= level and limits[j] is some(limit) and before[j].period() is some(period) {
          @keeps_limit_across(lower, before, after, period, limit)
        }
      }
    }

    if limits[i] is some(limit) and before[i].period() is some(period) {
      level = min(level, @level_across(before, after, period, limit))
    }
  }

  level
}

// The highest level that keeps one sensor's limit.
fn Budget.level_for_limit(self, rates: Rates, period: Period, limit: Duration) -> Int {
  proved require any rate in rates { rate.period() == period }
  claim result >= 1
  claim every level: Int {
    @keeps_limit(level, rates, period, limit) == (level <= result)
  }

  // The sample that gets the least help is the first after a tick when everything was due.
  spare = @spare_ticks(limit)
  proof first_sample_gets_least_help(rates, period, spare)
  count_records(rates, period, period + spare)
}

// The same, for a sample that's taken just before the rates change. If its own sensor is slowed
// down or turned off, it can get less help than any sample does at either rate.
fn Budget.level_across(self, before: Rates, after: Rates, period: Period, limit: Duration) -> Int {
  proved require is_one_change(before, after) and any rate in before { rate.period() == period }
  claim result >= 1
  claim every level: Int {
    if @keeps_limit_across(level, before, after, period, limit) { level <= result }
  }

  claim every i in 0..3 {
    every level: Int {
      if before[i].period() == period
          and level <= result
          and @keeps_limit(level, before, period, limit)
          and (if after[i].period() is some(next) { @keeps_limit(level, after, next, limit) }) {
        @keeps_limit_across(level, before, after, period, limit)
      }
    }
  }

  spare = @spare_ticks(limit)
  proof least_help_is_enough(self, before, after, period, limit, spare)
  count_records(before, period, period) + count_records(after, period + 1, period + spare)
}

// The most ticks that may pass from a sample until the signal, even on the slowest chip.
fn Budget.spare_ticks(self, limit: Duration) -> Size {
  require limit >= @worst_delay
  claim every ticks: Int { @is_in_time(ticks, limit) == (ticks <= result) }

  spare = limit - @worst_delay
  Int(i128(spare.micros()) * chip.ticks_per_second / (1_000_000 + @tolerance_ppm))
}

// The tightest bounds in whole microseconds, for a read at any moment and any drift within the
// tolerance.
pub fn Budget.sleep_bounds(self, level: Int, rates: Rates) -> SleepBounds {
  require 1 <= level <= @capacity
  claim @is_tightest(result, level, rates)

  // The queue fills soonest after a read that's just before a tick when everything is due, and
  // latest after one that's just after.
  fewest = signal_tick(rates, chip.mark_period - 1, level) - chip.mark_period
  most = signal_tick(rates, 0, level)
  proof sleeps_are_between(rates, level, fewest, most)
  SleepBounds {
    shortest: 1us * (fewest * (1_000_000 - @tolerance_ppm) / chip.ticks_per_second),
    longest: 1us * (most * (1_000_000 + @tolerance_ppm)).ceil_div(chip.ticks_per_second),
  }
}

// The tick on which the queue reaches the level, if it's emptied during the tick `emptied`.
fn signal_tick(rates: Rates, emptied: Size, level: Int) -> Int {
  require level >= 1
  claim is_signal_tick(rates, emptied, level, result)

  // The marks alone would reach it by `late`.
  var early: Int = emptied, late = emptied + level * chip.mark_period
  while late - early > 1 {
    invariant records_due(rates, emptied + 1, early)
      < level
      <= records_due(rates, emptied + 1, late)

    middle = (early + late) / 2
    if count_records(rates, emptied + 1, middle) < level { early = middle } else { late = middle }
  }

  late
}

// The samples and regular marks that are queued on the ticks from `first` to `last`.
fn count_records(rates: Rates, first: Int, last: Int) -> Int {
  claim result == records_due(rates, first, last)

  var count = last / chip.mark_period - (first - 1) / chip.mark_period
  for rate in rates {
    if rate.period() is some(period) { count += last / period - (first - 1) / period }
  }

  count
}

// Returns the highest level that leaves room for the worst delay, or none if no level does.
fn Budget.level_with_room(self, rates: Rates) -> Int? {
  claim if result is some(level) { level >= 1 and @is_safe(level, rates) }

  // No higher level is safe, so the processor isn't woken early and no rates are refused
  // needlessly.
  claim not @is_safe((result else 0) + 1, rates)

  // The tick that reaches the level finds at most `level - 1` records, and may add several at once.
  arrivals = @most_arrivals(rates) + rate_change_marks
  if arrivals <= @capacity { @capacity - arrivals + 1 } else { none }
}

// The most records that waking within the delay can find, if no rate changes.
pub fn Budget.most_queued(self, level: Int, rates: Rates) -> Int {
  claim every queued: Int { @is_overfull(queued, level, rates) == (queued > result) }
  claim if @is_safe(level, rates) { result < @capacity }

  level - 1 + @most_arrivals(rates)
}

// The most samples and regular marks that are queued on one tick and in the delay after it.
fn Budget.most_arrivals(self, rates: Rates) -> Int {
  // The worst tick is one on which everything is due at once.
  claim result == records_due(rates, chip.mark_period, chip.mark_period + @most_ticks())
  claim every first: Int, ticks: Int {
    if first > 0 and @could_pass(ticks) { records_due(rates, first, first + ticks) <= result }
  }

  most_ticks = @most_ticks()
  proof mark_tick_brings_most(rates[0], most_ticks)
  proof mark_tick_brings_most(rates[1], most_ticks)
  proof mark_tick_brings_most(rates[2], most_ticks)
  count_records(rates, chip.mark_period, chip.mark_period + most_ticks)
}

// The most ticks that can begin during the delay, which is when the chip runs fastest.
fn Budget.most_ticks(self) -> Size {
  claim every ticks: Int { @could_pass(ticks) == (0 <= ticks <= result) }

  Int(i128(@worst_delay.micros()) * chip.ticks_per_second / (1_000_000 - @tolerance_ppm))
}

// Whether this is the highest level that's safe and keeps every limit.
pub spec fn Budget.is_best(self, level: Int, rates: Rates, limits: Limits) -> Bool {
  level >= 1
    and @is_safe(level, rates)
    and @keeps_limits(level, rates, limits)
    and not (@is_safe(level + 1, rates) and @keeps_limits(level + 1, rates, limits))
}

pub spec fn Budget.keeps_limits(self, level: Int, rates: Rates, limits: Limits) -> Bool {
  every i in 0..3 {
    if limits[i] is some(limit) and rates[i].period() is some(period) {
      @keeps_limit(level, rates, period, limit)
    }
  }
}

// Whichever of a sensor's samples finds the queue empty, the queue is only still below the level
// after a tick if the next one is soon enough for the signal.
spec fn Budget.keeps_limit(
  self,
  level: Int,
  rates: Rates,
  period: Period,
  limit: Duration,
) -> Bool {
  opaque
  every taken: Int, last: Int {
    if 0 < taken <= last and taken % period == 0 and records_due(rates, taken, last) < level {
      @is_in_time(last + 1 - taken, limit)
    }
  }
}

pub spec fn is_one_change(before: Rates, after: Rates) -> Bool {
  Int(before[0] != after[0]) + Int(before[1] != after[1]) + Int(before[2] != after[2]) <= 1
}

pub spec fn Budget.is_best_for_change(
  self,
  level: Int,
  before: Rates,
  after: Rates,
  limits: Limits,
) -> Bool {
  level >= 1
    and @suits_change(level, before, after, limits)
    and not @suits_change(level + 1, before, after, limits)
}

// Whether a level is safe and keeps every limit before a change of rate, after it and across it.
spec fn Budget.suits_change(self, level: Int, before: Rates, after: Rates, limits: Limits) -> Bool {
  @is_safe(level, before)
    and @is_safe(level, after)
    and @keeps_limits(level, before, limits)
    and @keeps_limits(level, after, limits)
    and every i in 0..3 {
      if limits[i] is some(limit) and before[i].period() is some(period) {
        @keeps_limit_across(level, before, after, period, limit)
      }
    }
}

// As `keeps_limit`, for a sample that's waiting when the rates change, after the tick `change`. The
// change's own marks aren't counted.
spec fn Budget.keeps_limit_across(
  self,
  level: Int,
  before: Rates,
  after: Rates,
  period: Period,
  limit: Duration,
) -> Bool {
  opaque
  every taken: Int, change: Int, last: Int {
    if 0 < taken <= change <= last
        and taken % period == 0
        and records_due(before, taken, change) + records_due(after, change + 1, last) < level {
      @is_in_time(last + 1 - taken, limit)
    }
  }
}

// Whether these ticks on the slowest chip, and then the worst delay, are within the limit. Both
// sides are in half femtoseconds.
spec fn Budget.is_in_time(self, ticks: Int, limit: Duration) -> Bool {
  ticks * 78_125 * (1_000_000 + @tolerance_ppm) + @worst_delay.micros() * 2_000_000_000
    <= limit.micros() * 2_000_000_000
}

// Whether every sleep is within these bounds, and a microsecond off either would spoil that.
pub spec fn Budget.is_tightest(self, bounds: SleepBounds, level: Int, rates: Rates) -> Bool {
  @sleeps_at_least(bounds.shortest.micros(), level, rates)
    and not @sleeps_at_least(bounds.shortest.micros() + 1, level, rates)
    and @sleeps_at_most(bounds.longest.micros(), level, rates)
    and not @sleeps_at_most(bounds.longest.micros() - 1, level, rates)
}

// The read may begin at the very end of its tick, on the fastest chip.
spec fn Budget.sleeps_at_least(self, micros: Int, level: Int, rates: Rates) -> Bool {
  every emptied: Int, signal: Int {
    if is_signal_tick(rates, emptied, level, signal) {
      (signal - emptied - 1) * 78_125 * (1_000_000 - @tolerance_ppm) >= micros * 2_000_000_000
    }
  }
}

// The read may begin at the very start of its tick, on the slowest chip.
spec fn Budget.sleeps_at_most(self, micros: Int, level: Int, rates: Rates) -> Bool {
  every emptied: Int, signal: Int {
    if is_signal_tick(rates, emptied, level, signal) {
      (signal - emptied) * 78_125 * (1_000_000 + @tolerance_ppm) <= micros * 2_000_000_000
    }
  }
}

spec fn is_signal_tick(rates: Rates, emptied: Int, level: Int, tick: Int) -> Bool {
  0 <= emptied < tick
    and records_due(rates, emptied + 1, tick - 1) < level <= records_due(rates, emptied + 1, tick)
}

// Whether the queue can't overflow, whichever tick reaches the level, however long the processor
// takes within its delay, and however fast the chip runs within its tolerance.
pub spec fn Budget.is_safe(self, level: Int, rates: Rates) -> Bool {
  every first: Int, ticks: Int {
    if first > 0 and @could_pass(ticks) {
      level - 1 + records_written(rates, first, first + ticks) <= @capacity
    }
  }
}

// Whether waking within the delay always finds fewer records than this, whichever tick reaches the
// level and however fast the chip runs within its tolerance.
pub spec fn Budget.is_overfull(self, queued: Int, level: Int, rates: Rates) -> Bool {
  every first: Int, ticks: Int {
    if first > 0 and @could_pass(ticks) {
      level - 1 + records_due(rates, first, first + ticks) < queued
    }
  }
}

// A tick lasts 39,062.5 ns, less the tolerance. Both sides here are in half femtoseconds.
spec fn Budget.could_pass(self, ticks: Int) -> Bool {
  0 <= ticks * 78_125 * (1_000_000 - @tolerance_ppm) <= @worst_delay.micros() * 2_000_000_000
}

// The records that the chip queues on the ticks from `first` to `last`, with one change of rate.
spec fn records_written(rates: Rates, first: Int, last: Int) -> Int {
  records_due(rates, first, last) + 2
}

// The same, with no change of rate.
spec fn records_due(rates: Rates, first: Int, last: Int) -> Int {
  samples_taken(rates[0], first, last)
    + samples_taken(rates[1], first, last)
    + samples_taken(rates[2], first, last)
    + multiples(chip.mark_period, first, last)
}

spec fn samples_taken(rate: Rate, first: Int, last: Int) -> Int {
  if rate.period() is some(period) { multiples(period, first, last) } else { 0 }
}

spec fn multiples(period: Period, first: Int, last: Int) -> Int {
  last / period - (first - 1) / period
}
