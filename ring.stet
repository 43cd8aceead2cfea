// One sensor's samples, from when they're dated until the application reads them.

import ./chip { Value }

pub data Sample {
  // Counts the sensor's samples from 0, including lost ones. An uncounted gap skips one number.
  number: Int,

  // When it was taken, less its sensor's lag, in nanoseconds on the processor's clock. It may be
  // negative.
  time: Int,
  value: Value,
}

// How many samples are missing. It's uncounted if what would tell was lost too, and then it may be
// that none are.
pub type Gap = lost(Int) | uncounted

// A batch of samples is never empty, and has no gap inside it.
pub type Batch = samples([Sample]) | gap(Gap)

// What became of the sample with some number. One `uncounted` stands for a whole uncounted gap.
pub spec type Fate = stored(time: Int, value: Value) | lost | uncounted

pub spec fn all_lost(count: Int) -> [Fate] { range_list(0, count).map(_ => Fate.lost) }

// The time of the last sample that a log has stored.
pub spec fn last_time(log: [Fate]) -> Int {
  last = log.last() else return Int.min_value()
  if last is :stored(time, _) { time } else { last_time(log[..log.size - 1]) }
}

// A gap isn't stored. It's a jump in the samples' numbers, so dropping a sample makes one.
pub type Ring {
  slots: List<Sample>,
  oldest: Size = 0,
  pub readonly size: Size = 0,
  pub readonly next_number: Int = 0,

  // The application has been given a sample or a gap for each number below this.
  pub readonly reported: Int = 0,

  // The number just after the latest uncounted gap. No gap before it is given a count.
  counted_from: Int = 0,
  pub readonly newest_time: Int = Int.min_value(),

  // The time of the last sample that the application has read.
  pub readonly read_until: ProofOnly<Int> = proof_only(Int.min_value()),

  // The fate of every number so far.
  pub readonly log: ProofOnly<List<Fate>> = proof_only([]),
} where oldest < slots.size and size <= slots.size
  claim @read_until <= @newest_time and 0 <= @reported <= @next_number

  claim every i in 0..@size {
    @read_until < @at(i).time <= @newest_time
      and @reported + i <= @at(i).number <= @next_number - (@size - i)
  }

  claim every i in 0..@size, j in i + 1..@size {
    @at(i).time < @at(j).time and @at(j).number - @at(i).number >= j - i
  }

  claim @log.size == @next_number and @counted_from <= @next_number
  claim @newest_time == last_time(@log)

  // The ring holds what the log says was stored, from its oldest sample on. It only drops an unread
  // sample if it's full.
  claim every i in 0..@size { @fate(@at(i).number) == :stored(@at(i).time, @at(i).value) }
  claim every i in 0..@size { @is_missing(@at(i).number + 1, @number_at(i + 1)) }
  claim @size == @slots.size or @is_missing(@reported, @number_at(0))

  claim every n in @counted_from..@next_number { @fate(n) != :uncounted }
  claim @counted_from == 0 or @fate(@counted_from - 1) == :uncounted

// The sample that's `i` places after the oldest.
pub spec fn Ring.at(self, i: Int) -> Sample {
  @slots[if @oldest + i < @slots.size { @oldest + i } else { @oldest + i - @slots.size }]
}

spec fn Ring.number_at(self, i: Int) -> Int {
  if 0 <= i < @size { @at(i).number } else { @next_number }
}

spec fn Ring.fate(self, number: Int) -> Fate {
  if 0 <= number < @log.size { @log[number] } else { :lost }
}

spec fn Ring.is_missing(self, from: Int, to: Int) -> Bool {
  every n in from..to { @fate(n) is not :stored(_, _) }
}

// Whether an unread sample is there to be read: it was stored, and newer ones haven't filled the
// ring.
spec fn Ring.is_kept(self, number: Int) -> Bool {
  @fate(number) is :stored(_, _) and not (@size == @slots.size and number < @number_at(0))
}

// The first number from `from` on whose sample is kept, or else the end of the log.
spec fn Ring.gap_end(self, from: Int) -> Int {
  decreases @log.size - from
  claim from <= result <= max(from, @log.size) and (result >= @log.size or @is_kept(result))
  claim every n in from..result { not @is_kept(n) }

  if from >= @log.size or @is_kept(from) { from } else { @gap_end(from + 1) }
}

// The number just after a batch that starts at the number `from`.
pub spec fn Ring.end_of(self, batch: Batch, from: Int) -> Int {
  if batch is :samples(samples) { from + samples.size } else { @gap_end(from) }
}

// Whether a batch is a true account of the log, starting at the number `from`.
pub spec fn Ring.is_told_by(self, batch: Batch, from: Int) -> Bool {
  to = @end_of(batch, from)
  from < to <= @log.size and match batch {
    :samples(samples) => every i, sample in samples {
      sample.number == from + i and @fate(from + i) == :stored(sample.time, sample.value)
    }
    :gap(:lost(count)) => count == to - from and every n in from..to { @fate(n) != :uncounted }
    :gap(:uncounted) => any n in from..@log.size { @fate(n) == :uncounted }
  }
}

// Whether this is `earlier`, with nothing done to it but reading.
pub spec fn Ring.is_read_from(self, earlier: Ring) -> Bool {
  @log == earlier.log
    and @reported >= earlier.reported
    and every n in @reported..@log.size { @is_kept(n) == earlier.is_kept(n) }
}

spec fn Ring.has_samples_of(self, other: Ring) -> Bool {
  @size == other.size and every i in 0..@size { @at(i) == other.at(i) }
}

pub fn Ring.new(capacity: Size) -> Ring {
  require capacity > 0
  claim result.newest_time == Int.min_value()
  claim result.log == [] and result.slots.size == capacity

  blank = Sample { number: 0, time: 0, value: Value { x: 0, y: 0, z: 0 } }
  Ring { slots: List.filled(capacity, blank) }
}

// Adds a sample. If the ring is full, it takes the place of the oldest.
pub fn Ring.push(edit self, time: Int, value: Value) {
  proved require time > @newest_time
  claim @newest_time == time and @next_number == old @next_number + 1
  claim @size == min(old @size + 1, @slots.size)
  claim @at(@size - 1) == Sample { number: old @next_number, time, value }
  claim every i in 0..@size - 1 { @at(i) == (old self).at(i + old @size + 1 - @size) }
  claim @log == old @log + [:stored(time, value)] and @reported == old @reported

  @slots[wrapped(@oldest + @size, @slots.size)] = Sample { number: @next_number, time, value }
  if @size < @slots.size { @size += 1 } else { @oldest = wrapped(@oldest + 1, @slots.size) }
  @next_number += 1
  @newest_time = time
  @log = proof_only(@log + [:stored(time, value)])
}

// Records that samples were lost after the newest one.
pub fn Ring.skip(edit self, count: Size) {
  claim @next_number == old @next_number + count and @has_samples_of(old self)
  claim @log == old @log + all_lost(count) and @reported == old @reported

  @next_number += count
  @log = proof_only(@log + all_lost(count))
}

pub fn Ring.skip_uncounted(edit self) {
  claim @next_number == old @next_number + 1 and @has_samples_of(old self)
  claim @log == old @log + [:uncounted] and @reported == old @reported

  @next_number += 1
  @counted_from = @next_number
  @log = proof_only(@log + [:uncounted])
}

// Returns what comes next. Samples are lent from the ring's own memory.
pub fn Ring.peek(self) -> Batch? {
  claim (result is none) == (@reported == @next_number)

  // A batch goes on from what was reported, with no number left out and no step back in time.
  claim if result is some(:samples(batch)) {
    0 < batch.size <= @size and every i in 0..batch.size {
      batch[i] == @at(i)
        and batch[i].number == @reported + i
        and batch[i].time > if i == 0 { @read_until } else { batch[i - 1].time }
    }
  }

  claim if result is some(:gap(:lost(count))) {
    count > 0 and @reported + count == @oldest_number()
  }

  claim if result is some(batch) { @is_told_by(batch, @reported) }

  missing = @oldest_number() - @reported
  if missing > 0 {
    return :gap(if @reported < @counted_from { :uncounted } else { :lost(missing) })
  }

  if @size == 0 { none } else { :samples(@slots[@oldest..@oldest + @batch_size()]) }
}

// Removes what `peek` returns.
pub fn Ring.release(edit self) {
  claim @newest_time == old @newest_time
  claim @is_read_from(old self)
  claim if (old self).peek() is some(batch) { @reported == (old self).end_of(batch, old @reported) }

  claim if (old self).peek() is some(:samples(batch)) {
    @read_until == batch[batch.size - 1].time
      and @reported == old @reported + batch.size
      and @size == old @size - batch.size
  } else {
    @read_until == old @read_until
      and @reported == (old self).oldest_number()
      and @size == old @size
  }

  claim every i in 0..@size { @at(i) == (old self).at(i + old @size - @size) }

  if @oldest_number() > @reported {
    @reported = @oldest_number()
  } else if @size > 0 {
    count = @batch_size()
    @read_until = proof_only(@slots[@oldest + count - 1].time)
    @oldest = wrapped(@oldest + count, @slots.size)
    @size -= count
    @reported += count
    prove every i in 0..@size { @at(i) == (old self).at(i + count) }
  }
}

fn Ring.oldest_number(self) -> Int {
  if @size > 0 { @slots[@oldest].number } else { @next_number }
}

// The number of samples before the first gap or the end of the ring's memory.
fn Ring.batch_size(self) -> Size {
  require @size > 0
  claim 0 < result <= min(@size, @slots.size - @oldest)
  claim every i in 0..result { @at(i).number == @at(0).number + i }

  // Numbers only rise, so the two ends show the usual case of no gap.
  first = @slots[@oldest].number
  most = min(@size, @slots.size - @oldest)
  if @slots[@oldest + most - 1].number == first + most - 1 { return most }
  var count = 1
  while count < most and @slots[@oldest + count].number == first + count { count += 1 }
  count
}

// Brings a position that may have passed the end of the slots back around to their start.
fn wrapped(position: Int, capacity: Size) -> Size {
  require 0 <= position < 2 * capacity

  if position < capacity { position } else { position - capacity }
}
