// Relates the chip's drifting counter to the processor's clock.
//
// A reading of the counter doesn't say exactly when its tick began, but only gives a window. The
// estimate of that time follows the pace that has been learned so far, and is corrected only when
// it leaves the window. So once the pace is known, a reading with a wide window does little harm.
//
// Ticks here are the counter's without its wrapping, and times are in nanoseconds.

import ./accuracy
import ./chip
import ./wakeup { Tolerance }

part proofs/drift

const pace_unit = 1 << 32
const nominal_pace = 1_000_000_000 * pace_unit / chip.ticks_per_second
const ticks_per_wrap = 1 << 32

// A correction that's made over this many ticks goes halfway into the learned pace.
const learning_ticks = 1 << 14

// No tick lasts this long, at any tolerance.
pub const tick_limit = 58_595

// The length that a tick is dated as, and a length that it can really have, in units of 2^-32 ns.
pub type Pace = Int where nominal_pace / 4 <= it <= nominal_pace * 3
type ChipPace = Int where nominal_pace / 2 <= it <= nominal_pace * 3 / 2

// The counter had this value at some time from `before` to `after`.
pub data Reading { counter: u32, before: Int, after: Int }

pub fn Reading.width(self) -> Int { @after - @before }

pub spec fn Reading.includes(self, other: Reading) -> Bool {
  @counter == other.counter and @before <= other.before and other.after <= @after
}

// Whether a counter within the tolerance could have got this far since an earlier reading.
pub fn Reading.follows(self, earlier: Reading, tolerance_ppm: Tolerance) -> Bool {
  claim every truth: Line, tick: Int {
    if accuracy.is_within(truth.pace, tolerance_ppm)
        and accuracy.was_read(truth, tick, earlier)
        and accuracy.was_read(truth, tick + accuracy.ticks_between(earlier, self), self)
        and earlier.before <= @after {
      result
    }
  }

  could_precede_at(nominal_pace - leeway(tolerance_ppm), earlier.counter, earlier.before, self)
}

// Widens a reading so that it's true even if it was damaged, as long as the later one wasn't.
pub fn Reading.widened(self, later: Reading, tolerance_ppm: Tolerance) -> Reading {
  claim result.includes(self)
  claim every truth: Line, tick: Int {
    if accuracy.is_within(truth.pace, tolerance_ppm)
        and accuracy.was_read(truth, tick + accuracy.ticks_between(self, later), later) {
      accuracy.was_read(truth, tick, result)
    }
  }

  // With the default settings, two prompt readings that agree leave little doubt.
  claim if tolerance_ppm == 30_000
      and @after - @before <= 281_000
      and max(@before, @after - 31_000) <= later.before <= later.after <= @before + 2 * 281_000
      and later.follows(self, tolerance_ppm) {
    result.width() <= 670_000
  }

  ticks = Int(later.counter -% @counter)
  Reading {
    counter: @counter,
    before: min(@before, later.before + Int(span(-ticks, nominal_pace + leeway(tolerance_ppm)))),
    after: max(@after, later.after - Int(span(ticks, nominal_pace - leeway(tolerance_ppm)))),
  }
}

// How far a pace within the tolerance can be from the nominal one, rounded up.
fn leeway(tolerance_ppm: Tolerance) -> Int {
  Int((i128(nominal_pace) * tolerance_ppm + 999_999) / 1_000_000)
}

// A tick, and the time that's taken as its start.
pub data Point { tick: Int, time: Int }

// Gives every tick a time, at an even pace.
pub data Line { origin: Point, pace: Pace }

pub fn Line.time_at(self, tick: Int) -> Int {
  claim result == @exact_time_at(tick)

  Int(@origin.time + span(tick - @origin.tick, @pace))
}

pub spec fn Line.exact_time_at(self, tick: Int) -> Int {
  @origin.time + ((tick - @origin.tick) * @pace).floor_div(pace_unit)
}

pub fn Line.earlier_by(self, time: Int) -> Line {
  Line { origin: Point { tick: @origin.tick, time: @origin.time - time }, pace: @pace }
}

pub proof fn later_tick_is_later(line: Line, earlier: Int, later: Int) {
  require earlier <= later
  claim line.exact_time_at(later) - line.exact_time_at(earlier) >= later - earlier
}

// How long some ticks take, rounded down.
fn span(ticks: Int, pace: Pace) -> i128 { (i128(ticks) * pace) >> 32 }

pub type Tracker {
  shortest: ChipPace,
  longest: ChipPace,
  learned: ChipPace = nominal_pace,

  // The last tick that was read, and the window in which it's known to have begun.
  pub readonly tick: Int,
  earliest: Int,
  latest: Int,
} where shortest <= learned <= longest

// Whether the tracker allows every pace that's within the tolerance.
pub spec fn Tracker.covers(self, tolerance_ppm: Tolerance) -> Bool {
  every pace: Pace {
    if accuracy.is_within(pace, tolerance_ppm) { @allows(pace) }
  }
}

pub spec fn Tracker.allows(self, pace: Int) -> Bool { @shortest <= pace <= @longest }

// Whether the tick is one that the reading could be of, and its window is no wider than the
// reading's.
pub spec fn Tracker.has_seen(self, reading: Reading) -> Bool {
  @tick.floor_mod(1 << 32) == reading.counter
    and reading.before - 58_595 <= @earliest <= @latest <= reading.after
}

spec fn Tracker.encloses(self, truth: Line) -> Bool {
  @allows(truth.pace) and @earliest <= truth.exact_time_at(@tick) <= @latest
}

// Whether a steady clock within the tolerance went on from this window to give the reading on
// `tick`.
spec fn Tracker.leads_to(self, truth: Line, tick: Int, reading: Reading) -> Bool {
  @encloses(truth)
    and @tick <= tick
    and tick.floor_mod(1 << 32) == reading.counter
    and accuracy.was_read(truth, tick, reading)
}

pub fn Tracker.new(tolerance_ppm: Tolerance, reading: Reading) -> Tracker {
  claim result.covers(tolerance_ppm)
  claim every truth: Line {
    if result.allows(truth.pace) and accuracy.was_read(truth, result.tick, reading) {
      result.encloses(truth)
    }
  }

  longest = nominal_pace + leeway(tolerance_ppm)
  Tracker {
    shortest: nominal_pace - leeway(tolerance_ppm),
    longest,
    tick: ticks_per_wrap + reading.counter,  // This leaves room for earlier ticks.
    earliest: earliest_start(reading, longest),
    latest: reading.after,
  }
}

fn earliest_start(reading: Reading, longest: ChipPace) -> Int {
  reading.before - Int(span(1, longest)) - 1
}

// Takes in a new reading. Returns false, and changes nothing, if no clock within the tolerance
// could have given it, or if more than one number of wraps could have.
pub fn Tracker.observe(edit self, reading: Reading) -> Bool {
  claim if result { @has_seen(reading) } else { self == old self }
  claim @shortest == old @shortest and @longest == old @longest

  // If a reading is taken in, its tick is the true one, however many wraps have passed.
  claim every truth: Line, tick: Int {
    if result and (old self).leads_to(truth, tick, reading) { @tick == tick and @encloses(truth) }
  }

  // A steady clock within the tolerance is only refused if another number of wraps fits too.
  claim every truth: Line, tick: Int {
    if not result and (old self).leads_to(truth, tick, reading) {
      @fits(tick - @tick + ticks_per_wrap, reading) or @fits(tick - @tick - ticks_per_wrap, reading)
    }
  }

  ticks = @fewest_ticks_until(reading)
  proof wraps_are_settled(self, ticks, reading)
  if @earliest + span(ticks + ticks_per_wrap, @shortest) <= reading.after { return false }
  earliest = max(@earliest + span(ticks, @shortest), earliest_start(reading, @longest))
  latest = min(@latest + span(ticks, @longest) + 1, reading.after)
  if earliest > latest { return false }
  @tick += ticks
  @earliest = Int(earliest)
  @latest = Int(latest)
  true
}

// Goes by the last reading alone, so that later ones aren't held to those before it.
pub fn Tracker.forget_all_but(edit self, reading: Reading) {
  proved require @has_seen(reading) and reading.before <= reading.after
  claim @has_seen(reading)
  claim every truth: Line {
    if @allows(truth.pace) and accuracy.was_read(truth, @tick, reading) { @encloses(truth) }
  }

  @earliest = earliest_start(reading, @longest)
  @latest = reading.after
}

// Whether this many ticks could have passed by the reading, at some pace within the tolerance.
spec fn Tracker.fits(self, ticks: Int, reading: Reading) -> Bool {
  ticks >= 0
    and @earliest + (ticks * @shortest).floor_div(pace_unit) <= reading.after
    and @latest + (ticks * @longest).floor_div(pace_unit) + 1 >= reading.before - 58_595
}

// The counter gives the part of a wrap. The whole wraps are the fewest that fill the time on the
// slowest chip.
fn Tracker.fewest_ticks_until(self, reading: Reading) -> Int {
  claim @is_fewest(result, reading)

  part = Int(reading.counter -% u32.wrap(@tick))
  shortfall = earliest_start(reading, @longest) - (@latest + span(part, @longest) + 1)

  // A pace is also the length of a wrap in nanoseconds.
  part + Int(max(shortfall, 0)).ceil_div(@longest) * ticks_per_wrap
}

// Returns the last tick, up to the one that was read, on which the counter had this value.
pub fn Tracker.tick_of(self, counter: u32) -> Int { @tick - Int(u32.wrap(@tick) -% counter) }

// Returns a first estimate for a tick shortly before the one that was read.
pub fn Tracker.first_point(self, counter: u32) -> Point {
  tick = @tick_of(counter)
  middle = Point { tick: @tick, time: @earliest + (@latest - @earliest) / 2 }
  Point { tick, time: Line { origin: middle, pace: @learned }.time_at(tick) }
}

// Steers into the part of the window that a narrower reading of its tick gives. That reading may be
// damaged, so later ones aren't held to it.
pub fn Tracker.steer_by(edit self, reading: Reading, start: Point, slack: Size) -> Pace {
  claim self == Tracker { ..old self, learned: @learned }
  claim if start.tick <= @tick {
    @narrowed_to(reading).is_steered(Line { origin: start, pace: result }, slack)
  }

  var narrowed = @narrowed_to(reading)
  pace = narrowed.steer(start, slack)
  @learned = narrowed.learned
  pace
}

pub fn Tracker.narrowed_to(self, reading: Reading) -> Tracker {
  soonest = earliest_start(reading, @longest)
  Tracker {
    ..self,
    earliest: min(max(@earliest, soonest), reading.after),
    latest: min(max(@latest, soonest), reading.after),
  }
}

// Returns the pace for the ticks after `start`, which brings them into the window, or to within
// `slack` of it if that keeps the pace within the tolerance. It doesn't depend on the samples, so
// losing some can't change it.
pub fn Tracker.steer(edit self, start: Point, slack: Size) -> Pace {
  claim self == Tracker { ..old self, learned: @learned }
  claim if start.tick <= @tick { @is_steered(Line { origin: start, pace: result }, slack) }

  // It only leaves the tolerance if no pace within that ends inside the slack.
  claim if @earliest <= @latest and not @allows(result) {
    reach(start, @tick - start.tick, @shortest) >= @latest + slack
      or reach(start, @tick - start.tick, @longest) <= @earliest - slack
  }

  ticks = @tick - start.tick
  if ticks <= 0 { return @learned }
  needed = @needed_pace(start, ticks)
  pace = Int(needed.clamp(@shortest, @longest))
  proof reach_grows(start, ticks, pace)

  // If `start` was misdated, no pace within the tolerance may ever catch up, since the chip can be
  // at its limit. That says nothing about the chip's own pace, so nothing is learned from it.
  if (needed - pace).abs() * ticks > i128(slack) * pace_unit {
    return Int(needed.clamp(@shortest / 2, 2 * @longest))
  }

  @learned += Int(i128(pace - @learned) * ticks / (i128(ticks) + learning_ticks))
  pace
}

// The pace that's nearest the learned one, of those that end in the window.
fn Tracker.needed_pace(self, start: Point, ticks: Int) -> i128 {
  require ticks > 0
  spec margin = 1 + ticks / pace_unit
  claim min(@earliest, @latest) - margin <= reach(start, ticks, result) <= @latest + margin

  predicted = start.time + span(ticks, @learned)
  correction = min(max(predicted, @earliest), @latest) - predicted
  @learned + correction * pace_unit / ticks
}

// Whether a line ends in the window or as near as the tolerance allows, and also within the slack
// or as near as catching up allows.
pub spec fn Tracker.is_steered(self, line: Line, slack: Int) -> Bool {
  ticks = @tick - line.origin.tick
  end = line.exact_time_at(@tick)
  margin = 1 + ticks / pace_unit
  if @earliest <= @latest {
    end - margin <= max(@latest, reach(line.origin, ticks, @shortest))
      and end + margin >= min(@earliest, reach(line.origin, ticks, @longest))
      and end - margin <= max(@latest + slack, reach(line.origin, ticks, @shortest / 2))
      and end + margin >= min(@earliest - slack, reach(line.origin, ticks, 2 * @longest))
  }
}

spec fn reach(start: Point, ticks: Int, pace: Int) -> Int {
  start.time + (ticks * pace).floor_div(pace_unit)
}

// Whether the counter could have had this value at a time between `since` and the reading.
pub fn Tracker.could_precede(self, counter: u32, since: Int, reading: Reading) -> Bool {
  could_precede_at(@shortest, counter, since, reading)
}

// The same, on the fastest chip that any tolerance allows.
pub fn could_ever_precede(counter: u32, since: Int, reading: Reading) -> Bool {
  could_precede_at(nominal_pace / 2, counter, since, reading)
}

fn could_precede_at(pace: ChipPace, counter: u32, since: Int, reading: Reading) -> Bool {
  whole_ticks = Int(reading.counter -% counter) - 1
  span(whole_ticks, pace) <= reading.after - since
}

// Whether `tick_of` is right for each mark of a burst that was asked for at `since`. It is for
// less than a wrap, and a queue's marks span less than half of one.
pub fn Tracker.can_place_burst(self, closing: u32, since: Int, reading: Reading) -> Bool {
  age = Int(reading.counter -% closing)
  @could_precede(closing, since, reading)
    and age <= ticks_per_wrap / 2
    and span(age + ticks_per_wrap - 1, @shortest) > reading.after - since
}

// Whether `later` shows that no reset has put the counter back to zero since a time. It has to
// follow from an earlier reading, or it may be damaged.
pub fn Tracker.rules_out_reset(self, since: Int, earlier: Reading, later: Reading) -> Bool {
  claim every truth: Line {
    if @allows(truth.pace) and accuracy.was_reset(truth, since, later) { not result }
  }

  @could_precede(earlier.counter, earlier.before, later) and not @could_precede(0, since, later)
}
