// Separates a burst of records by sensor, and dates each sample.
//
// Samples are counted back from the mark that follows them, a period at a time. Overflow takes the
// oldest records, so that mark survives whenever they do, and their ticks don't depend on what was
// lost. Any samples that were due after the previous mark and before them make up the gap.

import ./chip { Period, Rate, Rates, Sensor, record_size }
import ./drift { Line, Pace, Point, Tracker }
import ./records { Run }
import ./ring { Batch, Ring }

pub type Timeline {
  // The last mark that was read. Every sample up to it has been dated, or counted in a gap.
  pub readonly last_mark: Point,
  pub readonly rates: Rates,
  rings: [Ring; 3],
}

pub fn Timeline.new(start: Point, ring_capacity: Size) -> Timeline {
  require ring_capacity > 0

  rings = [Ring(ring_capacity), Ring(ring_capacity), Ring(ring_capacity)]
  Timeline { last_mark: start, rates: chip.all_off, rings }
}

pub fn Timeline.peek(self, sensor: Sensor) -> Batch? { @rings[Int(sensor)].peek() }

pub fn Timeline.release(edit self, sensor: Sensor) { @rings[Int(sensor)].release() }

// Goes on from a mark whose tick has no known relation to the earlier ones.
pub fn Timeline.restart(edit self, start: Point, rates: Rates) {
  require start.time >= @last_mark.time

  for edit ring in @rings { ring.skip_uncounted() }
  @last_mark = start
  @rates = rates
}

// Puts a burst's samples in their rings. Returns false if it stopped at a run that's damaged, in
// which case the next burst will show the rest as a gap.
pub fn Timeline.unpack(edit self, burst: [u8], tracker: Tracker, pace: Pace) -> Bool {
  // One line dates the whole burst, so that not even the rounding depends on which marks survived.
  line = Line { origin: @last_mark, pace }
  var at = 0
  while at < burst.size {
    run = records.first_run(burst[at..]) else return false
    end = tracker.tick_of(run.mark.counter)
    if not @could_follow(run, end, is_first: at == 0) { return false }
    @add_run(burst[at..at + run.size], run, end, line)
    at += run.size
  }

  true
}

// Whether the chip could have written this run, ending on the tick `end`. Records can only be
// missing from the first run of a burst.
fn Timeline.could_follow(self, run: Run, end: Int, is_first: Bool) -> Bool {
  if end < @last_mark.tick { return false }
  for index, rate in run.mark.rates {
    due = samples_due(rate, @last_mark.tick, end)
    is_whole = run.counts[index] == due and not @missed_change(index, rate, end)
    if run.counts[index] > due or not (is_whole or is_first) { return false }
  }

  true
}

// A change of rate is two marks on the same tick, so a new rate on a later tick means that they
// were lost. The reader changes at most one rate between bursts, so a change is never undone
// unseen.
fn Timeline.missed_change(self, index: Size, rate: Rate, end: Int) -> Bool {
  rate != @rates[index] and end > @last_mark.tick
}

// The number of samples that are taken after the tick `start`, up to and including `end`.
fn samples_due(rate: Rate, start: Int, end: Int) -> Int {
  period = rate.period() else return 0
  end.floor_div(period) - start.floor_div(period)
}

fn Timeline.add_run(edit self, bytes: [u8], run: Run, end: Int, line: Line) {
  for sensor in Sensor.all {
    index = Int(sensor)
    rate = run.mark.rates[index]
    count = run.counts[index]
    if @missed_change(index, rate, end) {
      @rings[index].skip_uncounted()
    } else {
      @rings[index].skip(samples_due(rate, @last_mark.tick, end) - count)
    }

    if rate.period() is some(period) {
      first_tick = (end.floor_div(period) - count + 1) * period
      series = Series { tag: sensor.tag, count, first_tick, period }
      add_series(edit @rings[index], bytes, series, line)
    }
  }

  @last_mark = Point { tick: end, time: line.time_at(end) }
  @rates = run.mark.rates
}

// One sensor's samples within a run.
data Series { tag: u8, count: Size, first_tick: Int, period: Period }

fn add_series(edit ring: Ring, bytes: [u8], series: Series, line: Line) {
  var at = 0, tick = series.first_tick
  for _ in 0..series.count {
    while bytes[at] != series.tag { at += record_size }
    ring.push(line.time_at(tick), records.value_at(bytes, at))
    at += record_size
    tick += series.period
  }
}
