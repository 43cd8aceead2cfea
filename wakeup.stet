// Chooses how full the chip's queue may get before the processor is woken.

import ./chip { Rates }

// The queue holds a mark at least every `mark_period` ticks, so up to this size its oldest record
// is less than one turn of the counter old.
pub type QueueCapacity = Int where 1 <= it <= 1 << 16

// How much longer or shorter than nominal a tick may be, in parts per million.
pub type Tolerance = Int where 0 <= it <= 500_000

pub type Delay = Duration where it >= 0s

pub data Budget { capacity: QueueCapacity, worst_delay: Delay, tolerance_ppm: Tolerance }

// Room is always kept for the marks of one rate change.
const rate_change_marks = 2

// Returns the highest level that leaves room for the worst delay, or none if no level does.
pub fn Budget.level_for(self, rates: Rates) -> Int? {
  // The most ticks that can begin during the delay, which is when the chip runs fastest.
  ticks =
    try Size.of(i128(@worst_delay.micros()) * chip.ticks_per_second / (1_000_000 - @tolerance_ppm))

  // The tick that reaches the level finds at most `level - 1` records, and may add several at once.
  var arrivals = ticks / chip.mark_period + 1 + rate_change_marks
  for rate in rates {
    if rate.period() is some(period) { arrivals += ticks / period + 1 }
  }

  if arrivals <= @capacity { @capacity - arrivals + 1 } else { none }
}
