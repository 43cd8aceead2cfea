// How close a line of timestamps is to the truth. Only claims use this.
//
// The truth is another line, which says when each tick really began on a chip whose drift is
// steady.

import ./drift { Line, Reading }
import ./wakeup { Tolerance }

// A nominal tick lasts 39,062.5 ns, which is 78,125 << 31 as a Pace.
pub spec fn is_within(pace: Int, tolerance_ppm: Tolerance) -> Bool {
  distance(pace, 78_125 << 31) * 1_000_000 <= (78_125 << 31) * tolerance_ppm
}

// Whether the chip was on this tick at some time during the reading.
pub spec fn was_read(truth: Line, tick: Int, reading: Reading) -> Bool {
  truth.exact_time_at(tick) <= reading.after and reading.before <= truth.exact_time_at(tick + 1)
}

// How far the counter went from one reading to another, if that's less than a wrap.
pub spec fn ticks_between(earlier: Reading, later: Reading) -> Int {
  (Int(later.counter) - earlier.counter).floor_mod(1 << 32)
}

// Whether the reading is of a counter that started again from zero at `since` or later.
pub spec fn was_reset(truth: Line, since: Int, reading: Reading) -> Bool {
  since <= min(truth.exact_time_at(1), reading.after) and was_read(truth, reading.counter, reading)
}

// Whether a line that ends at a reading of the counter, on the tick `last`, is as close as
// promised.
pub spec fn is_close(line: Line, truth: Line, last: Int, reading: Reading, slack: Int) -> Bool {
  first = line.origin.tick
  inherited = error(line, truth, first)
  left = error(line, truth, last) - rounding(last - first)
  window = reading.after - reading.before + 58_595
  has_had_time = truth.exact_time_at(last) - truth.exact_time_at(first) >= 2 * inherited
  left <= max(inherited, window) and if has_had_time { left <= window + slack }
}

pub spec fn error(line: Line, truth: Line, tick: Int) -> Int {
  distance(line.exact_time_at(tick), truth.exact_time_at(tick))
}

// 4 ns, and one more for each wrap of the counter.
pub spec fn rounding(ticks: Int) -> Int { 4 + ticks / (1 << 32) }

spec fn distance(a: Int, b: Int) -> Int { max(a - b, b - a) }

// Between two ticks, the error goes evenly from one's to the other's, give or take 2 ns.
pub proof fn error_is_shared(line: Line, truth: Line, first: Int, tick: Int, last: Int) {
  require first <= tick <= last
  claim (error(line, truth, tick) - 2) * (last - first)
    <= error(line, truth, first) * (last - tick) + error(line, truth, last) * (tick - first)

  // Two lines differ by a line, so only the rounding keeps this from being exact.
  prove lead(line, truth, tick) * (last - first)
    == lead(line, truth, first) * (last - tick) + lead(line, truth, last) * (tick - first)

  lead_is_the_error(line, truth, first, last - tick)
  lead_is_the_error(line, truth, last, tick - first)
  lead_is_the_error(line, truth, tick, last - first)
}

// How far the line is ahead before either is rounded, in units of 2^-32 ns.
spec fn lead(line: Line, truth: Line, tick: Int) -> Int {
  (line.origin.time - truth.origin.time) * (1 << 32)
    + (tick - line.origin.tick) * line.pace
    - (tick - truth.origin.tick) * truth.pace
}

proof fn lead_is_the_error(line: Line, truth: Line, tick: Int, weight: Int) {
  require weight >= 0

  spec exact = distance(lead(line, truth, tick) * weight, 0)
  claim distance(exact, error(line, truth, tick) * weight * (1 << 32)) <= weight * (1 << 32)

  prove distance(distance(lead(line, truth, tick), 0), error(line, truth, tick) * (1 << 32))
    <= 1 << 32
}
