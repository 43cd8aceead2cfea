// Separates a burst of records by sensor, and dates each sample.
//
// Samples are counted back from the mark that follows them, a period at a time. Overflow takes the
// oldest records, so that mark survives whenever they do, and their ticks don't depend on what was
// lost. Any samples that were due after the previous mark and before them make up the gap.
//
// A sample's timestamp is its tick's time, less its sensor's lag. After a lag is raised, the next
// samples can fall on time that earlier ones have covered. Those are a gap too, since timestamps
// mustn't go back, and any other time would be false.

import ./chip { Rate, Rates, Sensor, record_size }
import ./drift { Line, Pace, Point, Tracker }
import ./layout
import ./ledger { Dating, Ledger, Outcome }
import ./records { Run }
import ./ring { Batch, Ring }

// How long before it's taken the motion that a sample shows happened.
pub type Lag = Duration where 0s <= it <= 10s

// Each sensor's lag, at the index `Int(sensor)`.
pub type Lags = [Lag; 3]

pub const no_lags: Lags = [0s, 0s, 0s]

pub type Timeline {
  // The last mark that was read. Every sample up to it has been dated, or counted in a gap.
  pub readonly last_mark: Point,
  pub readonly rates: Rates,
  rings: [Ring; 3],

  // The lags of the samples after the last mark.
  pub readonly lags: Lags = no_lags,

  // The line that dated the last burst.
  pub readonly line: ProofOnly<Line?> = proof_only(none),
}
  // So with no lag, the samples after the mark are later than all those before it.
  claim every i in 0..3 { @rings[i].newest_time <= @last_mark.time }
  claim every method except [set_lag] { @lags == old @lags }
  claim every method except [release] {
    every i in 0..3 { @rings[i].reported == (old @rings)[i].reported }
  }

  // Only a change of lag can start an overlap, and it wears off as time passes.
  claim every method except [set_lag] { @has_worn_off_since(old self) }

// How long after the last mark a sensor's samples still fall on time that earlier ones have
// covered.
spec fn Timeline.overlap(self, i: Int) -> Int {
  require 0 <= i < 3

  max(0, @rings[i].newest_time + 1_000 * @lags[i].micros() - @last_mark.time)
}

spec fn Timeline.has_worn_off_since(self, earlier: Timeline) -> Bool {
  passed = @last_mark.time - earlier.last_mark.time
  passed >= 0 and every i in 0..3 { @overlap(i) <= max(0, earlier.overlap(i) - passed) }
}

pub fn Timeline.new(start: Point, ring_capacity: Size) -> Timeline {
  require ring_capacity > 0
  claim result.ledger() == Ledger { tick: start.tick, rates: chip.all_off, logs: [[], [], []] }
  claim result.lags == no_lags

  rings = [Ring(ring_capacity), Ring(ring_capacity), Ring(ring_capacity)]
  Timeline { last_mark: start, rates: chip.all_off, rings }
}

pub spec fn Timeline.ring(self, sensor: Sensor) -> Ring { @rings[Int(sensor)] }

pub spec fn Timeline.ledger(self) -> Ledger {
  Ledger {
    tick: @last_mark.tick,
    rates: @rates,
    logs: [@rings[0].log, @rings[1].log, @rings[2].log],
  }
}

pub fn Timeline.peek(self, sensor: Sensor) -> Batch? { @rings[Int(sensor)].peek() }

pub fn Timeline.release(edit self, sensor: Sensor) { @rings[Int(sensor)].release() }

pub fn Timeline.set_lag(edit self, sensor: Sensor, lag: Lag) {
  // An overlap grows by no more than its own sensor's lag does, and is never longer than that lag.
  claim every i in 0..3 {
    raise = 1_000 * (@lags[i] - (old @lags)[i]).micros()
    @overlap(i) <= max(0, (old self).overlap(i) + raise)
      and @overlap(i) <= 1_000 * @lags[i].micros()
  }

  @lags[Int(sensor)] = lag
}

// Goes on from a mark whose tick has no known relation to the earlier ones.
pub fn Timeline.restart(edit self, start: Point, rates: Rates) {
  proved require start.time >= @last_mark.time
  claim @ledger() == (old self).ledger().restarted(start.tick, rates)

  for edit ring in @rings { ring.skip_uncounted() }
  @last_mark = start
  @rates = rates
}

// Puts a burst's samples in their rings. Returns false if it stopped at a run that's damaged, in
// which case the next burst will show the rest as a gap.
pub fn Timeline.unpack(edit self, burst: [u8], tracker: Tracker, pace: Pace) -> Bool {
  claim never allocates

  spec dating = Dating {
    last_tick: tracker.tick,
    line: Line { origin: old @last_mark, pace },
    lags: old @lags,
  }

  spec outcome = (old self).ledger().with_burst(burst, dating, true)
  claim @ledger() == outcome.ledger and result == outcome.is_whole
  claim @line == dating.line and @last_mark.time == dating.line.exact_time_at(@last_mark.tick)
  claim @last_mark.tick <= max(old @last_mark.tick, tracker.tick)
  claim if result and layout.mark(burst, burst.size - 7) is some(mark) { @rates == mark.rates }

  // One line dates the whole burst, so that not even the rounding depends on which marks survived.
  line = Line { origin: @last_mark, pace }
  @line = proof_only(line)
  var at = 0
  while at < burst.size {
    invariant at <= burst.size and @has_worn_off_since(old self)
    invariant @ledger().with_burst(burst[at..], dating, at == 0) == outcome
    invariant if layout.mark(burst, at - 7) is some(mark) { @rates == mark.rates }

    run = records.first_run(burst[at..]) else return false
    end = tracker.tick_of(run.mark.counter)
    if not @could_follow(run, end, is_first: at == 0) { return false }
    @add_run(burst[at..], run, end, line)
    at += run.size
  }

  true
}

// Whether the chip could have written this run, ending on the tick `end`. Records can only be
// missing from the first run of a burst.
fn Timeline.could_follow(self, run: Run, end: Int, is_first: Bool) -> Bool {
  claim if result { @has_room_for(run, end) }
  claim every bytes: List<u8> {
    if run.begins(bytes) {
      result == @ledger().could_continue(bytes, run.mark.rates, end, is_first)
    }
  }

  if end < @last_mark.tick { return false }
  for index, rate in run.mark.rates {
    due = samples_due(rate, @last_mark.tick, end)
    is_whole =
      run.counts[index] == due and not missed_change(@rates[index], rate, @last_mark.tick, end)
    if run.counts[index] > due or not (is_whole or is_first) { return false }
  }

  true
}

spec fn Timeline.has_room_for(self, run: Run, end: Int) -> Bool {
  @last_mark.tick <= end and every i in 0..3 {
    run.counts[i] <= samples_due(run.mark.rates[i], @last_mark.tick, end)
  }
}

// A change of rate is two marks on the same tick, so a new rate on a later tick means that they
// were lost. The reader changes at most one rate between bursts, so a change is never undone
// unseen.
fn missed_change(before: Rate, after: Rate, start: Int, end: Int) -> Bool {
  after != before and end > start
}

// The number of samples that are taken after the tick `start`, up to and including `end`.
fn samples_due(rate: Rate, start: Int, end: Int) -> Int {
  claim if start <= end { result == ledger.sampled_ticks(rate, start, end).size } by {
    ledger.sampled_ticks_are_periodic(rate, start, end)
  }

  period = rate.period() else return 0
  end.floor_div(period) - start.floor_div(period)
}

fn Timeline.add_run(edit self, bytes: [u8], run: Run, end: Int, line: Line) {
  proved require @has_room_for(run, end) and @last_mark.time == line.exact_time_at(@last_mark.tick)
  proved require run.begins(bytes)
  claim @last_mark.time == line.exact_time_at(@last_mark.tick)
  claim @ledger() == (old self).ledger().continued(bytes, run.mark.rates, end, line, @lags)

  // A lag costs no sample that's taken after the overlap, and so none at all if there's no overlap.
  spec earlier = (old self).ledger()
  claim every sensor: Sensor {
    i = Int(sensor)
    ledger.stores_all_after(
      @rings[i].log,
      (old @last_mark).time + (old self).overlap(i),
      ledger.sampled_ticks(run.mark.rates[i], earlier.tick, end),
      layout.values(bytes, 0, sensor),
      line,
    )
  } by {
    ledger.only_overlap_is_lost(earlier, sensor, bytes, run.mark.rates, end, line, @lags)
  }

  start = @last_mark.tick
  end_time = line.time_at(end)
  for index in 0..3 {
    rate = run.mark.rates[index]
    series = Series {
      sensor: Sensor.all[index],
      rate,
      start,
      end,
      count: run.counts[index],
      is_rate_steady: not missed_change(@rates[index], rate, start, end),
    }

    lagged = line.earlier_by(@lags[index].micros() * 1_000)
    spec ticks = ledger.sampled_ticks(rate, start, end)
    prove ledger.timestamps(ticks, lagged, 0s) == ledger.timestamps(ticks, line, @lags[index])
    add_series(edit @rings[index], bytes, series, lagged)
  }

  @last_mark = Point { tick: end, time: end_time }
  @rates = run.mark.rates
}

// One sensor's part of a run: the last `count` samples of those after the tick `start`, up to
// `end`.
data Series { sensor: Sensor, rate: Rate, start: Int, end: Int, count: Size, is_rate_steady: Bool }

// The line already has the sensor's lag taken off.
fn add_series(edit ring: Ring, bytes: [u8], series: Series, line: Line) {
  spec ticks = ledger.sampled_ticks(series.rate, series.start, series.end)
  spec values = layout.values(bytes, 0, series.sensor)
  spec times = ledger.timestamps(ticks, line, 0s)
  spec fates = ledger.fates(times, values, series.is_rate_steady, old ring.newest_time)
  proved require series.count == values.size

  // Each sample gets the time of its own tick, however many before it were lost.
  claim ring.log == old ring.log + fates

  spec due = samples_due(series.rate, series.start, series.end)
  proved require series.start <= series.end and series.count <= due
  claim ring.newest_time <= max(old ring.newest_time, line.exact_time_at(series.end))

  // Each sample that was due is either added or counted as lost.
  claim if series.is_rate_steady { ring.next_number == old ring.next_number + due }

  if series.is_rate_steady {
    ring.skip(samples_due(series.rate, series.start, series.end) - series.count)
  } else {
    ring.skip_uncounted()
  }

  period = series.rate.period() else return
  first = series.end.floor_div(period) - series.count + 1
  proof drift.later_tick_is_later(line, series.start, first * period)
  proof drift.later_tick_is_later(line, series.end.floor_div(period) * period, series.end)

  spec first_number = ring.next_number
  spec before = ring.newest_time
  proof ledger.sampled_ticks_are_periodic(series.rate, series.start, series.end)
  tag = series.sensor.tag
  var at = 0
  for n in 0..series.count {
    invariant layout.values(bytes, at, series.sensor) == values[n..]
    invariant ring.log == old ring.log + fates[..fates.size - series.count + n]
    invariant ring.next_number == first_number + n
    invariant ring.newest_time
      == if n == 0 { before } else { max(before, line.exact_time_at((first + n - 1) * period)) }

    proof drift.later_tick_is_later(line, (first + n - 1) * period, (first + n) * period)
    while bytes[at] != tag {
      invariant layout.values(bytes, at, series.sensor) == values[n..]

      at += record_size
    }

    time = line.time_at((first + n) * period)
    prove time == times[times.size - series.count + n]
    if time > ring.newest_time {
      ring.push(time, records.value_at(bytes, at))
    } else {
      ring.skip(1)
    }

    at += record_size
  }
}
