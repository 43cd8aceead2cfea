// One sensor's samples, from when they're dated until the application reads them.

import ./chip { Value }

pub data Sample {
  // Counts the sensor's samples from 0, including lost ones. An uncounted gap skips one number.
  number: Int,

  // When it was taken, in nanoseconds on the processor's clock.
  time: Int,
  value: Value,
}

// How many samples are missing. It's uncounted if what would tell was lost too, and then it may be
// that none are.
pub type Gap = lost(Int) | uncounted

// A batch of samples is never empty, and has no gap inside it.
pub type Batch = samples([Sample]) | gap(Gap)

// A gap isn't stored. It's a jump in the samples' numbers, so dropping a sample makes one.
pub type Ring {
  slots: List<Sample>,
  oldest: Size = 0,
  pub readonly size: Size = 0,
  pub readonly next_number: Int = 0,

  // The application has been given a sample or a gap for each number below this.
  reported: Int = 0,

  // The number just after the latest uncounted gap. No gap before it is given a count.
  counted_from: Int = 0,
  pub readonly newest_time: Int = Int.min_value(),

  // The time of the last sample that the application has read.
  pub readonly read_until: ProofOnly<Int> = proof_only(Int.min_value()),
} where oldest < slots.size and size <= slots.size
  claim @read_until <= @newest_time and 0 <= @reported <= @next_number

  claim every i in 0..@size {
    @read_until < @at(i).time <= @newest_time
      and @reported + i <= @at(i).number <= @next_number - (@size - i)
  }

  claim every i in 0..@size, j in i + 1..@size {
    @at(i).time < @at(j).time and @at(j).number - @at(i).number >= j - i
  }

// The sample that's `i` places after the oldest.
pub spec fn Ring.at(self, i: Int) -> Sample {
  @slots[if @oldest + i < @slots.size { @oldest + i } else { @oldest + i - @slots.size }]
}

spec fn Ring.has_samples_of(self, other: Ring) -> Bool {
  @size == other.size and every i in 0..@size { @at(i) == other.at(i) }
}

pub fn Ring.new(capacity: Size) -> Ring {
  require capacity > 0
  claim result.newest_time == Int.min_value()

  blank = Sample { number: 0, time: 0, value: Value { x: 0, y: 0, z: 0 } }
  Ring { slots: List.filled(capacity, blank) }
}

// Adds a sample. If the ring is full, it takes the place of the oldest.
pub fn Ring.push(edit self, time: Int, value: Value) {
  proved require time > @newest_time
  claim @newest_time == time and @next_number == old @next_number + 1
  claim @size == min(old @size + 1, @slots.size)
  claim @at(@size - 1) == Sample { number: old @next_number, time, value }
  claim every i in 0..@size - 1 { @at(i) == (old self).at(i + old @size + 1 - @size) }

  @slots[wrapped(@oldest + @size, @slots.size)] = Sample { number: @next_number, time, value }
  if @size < @slots.size { @size += 1 } else { @oldest = wrapped(@oldest + 1, @slots.size) }
  @next_number += 1
  @newest_time = time
}

// Records that samples were lost after the newest one.
pub fn Ring.skip(edit self, count: Size) {
  claim @next_number == old @next_number + count and @has_samples_of(old self)

  @next_number += count
}

pub fn Ring.skip_uncounted(edit self) {
  claim @next_number == old @next_number + 1 and @has_samples_of(old self)

  @next_number += 1
  @counted_from = @next_number
}

// Returns what comes next. Samples are lent from the ring's own memory.
pub fn Ring.peek(self) -> Batch? {
  claim (result is none) == (@reported == @next_number)

  // A batch goes on from what was reported, with no number left out and no step back in time.
  claim if result is some(:samples(batch)) {
    0 < batch.size <= @size and every i in 0..batch.size {
      batch[i] == @at(i)
        and batch[i].number == @reported + i
        and batch[i].time > if i == 0 { @read_until } else { batch[i - 1].time }
    }
  }

  claim if result is some(:gap(:lost(count))) {
    count > 0 and @reported + count == @oldest_number()
  }

  missing = @oldest_number() - @reported
  if missing > 0 {
    return :gap(if @reported < @counted_from { :uncounted } else { :lost(missing) })
  }

  if @size == 0 { none } else { :samples(@slots[@oldest..@oldest + @batch_size()]) }
}

// Removes what `peek` returns.
pub fn Ring.release(edit self) {
  claim @newest_time == old @newest_time

  claim if (old self).peek() is some(:samples(batch)) {
    @read_until == batch[batch.size - 1].time
      and @reported == old @reported + batch.size
      and @size == old @size - batch.size
  } else {
    @read_until == old @read_until
      and @reported == (old self).oldest_number()
      and @size == old @size
  }

  claim every i in 0..@size { @at(i) == (old self).at(i + old @size - @size) }

  if @oldest_number() > @reported {
    @reported = @oldest_number()
  } else if @size > 0 {
    count = @batch_size()
    @read_until = proof_only(@slots[@oldest + count - 1].time)
    @oldest = wrapped(@oldest + count, @slots.size)
    @size -= count
    @reported += count
    prove every i in 0..@size { @at(i) == (old self).at(i + count) }
  }
}

fn Ring.oldest_number(self) -> Int {
  if @size > 0 { @slots[@oldest].number } else { @next_number }
}

// The number of samples before the first gap or the end of the ring's memory.
fn Ring.batch_size(self) -> Size {
  require @size > 0
  claim 0 < result <= min(@size, @slots.size - @oldest)
  claim every i in 0..result { @at(i).number == @at(0).number + i }

  // Numbers only rise, so the two ends show the usual case of no gap.
  first = @slots[@oldest].number
  most = min(@size, @slots.size - @oldest)
  if @slots[@oldest + most - 1].number == first + most - 1 { return most }
  var count = 1
  while count < most and @slots[@oldest + count].number == first + count { count += 1 }
  count
}

// Brings a position that may have passed the end of the slots back around to their start.
fn wrapped(position: Int, capacity: Size) -> Size {
  require 0 <= position < 2 * capacity

  if position < capacity { position } else { position - capacity }
}
