// One sensor's samples, from when they're dated until the application reads them.

import ./chip { Value }

pub data Sample {
  // Counts the sensor's samples from 0, including lost ones. An uncounted gap skips one number.
  number: Int,

  // When it was taken, in nanoseconds on the processor's clock.
  time: Int,
  value: Value,
}

// How many samples are missing. It's uncounted if what would tell was lost too, and then it may be
// that none are.
pub type Gap = lost(Int) | uncounted

// A batch of samples is never empty, and has no gap inside it.
pub type Batch = samples([Sample]) | gap(Gap)

// A gap isn't stored. It's a jump in the samples' numbers, so dropping a sample makes one.
pub type Ring {
  slots: List<Sample>,
  oldest: Size = 0,
  size: Size = 0,
  next_number: Int = 0,

  // The application has been given a sample or a gap for each number below this.
  reported: Int = 0,

  // The number just after the latest uncounted gap. No gap before it is given a count.
  counted_from: Int = 0,
  pub readonly newest_time: Int = Int.min_value(),
} where oldest < slots.size and size <= slots.size

pub fn Ring.new(capacity: Size) -> Ring {
  require capacity > 0

  blank = Sample { number: 0, time: 0, value: Value { x: 0, y: 0, z: 0 } }
  Ring { slots: List.filled(capacity, blank) }
}

// Adds a sample. If the ring is full, it takes the place of the oldest.
pub fn Ring.push(edit self, time: Int, value: Value) {
  require time > @newest_time

  @slots[@slot_after(@size)] = Sample { number: @next_number, time, value }
  if @size < @slots.size { @size += 1 } else { @oldest = @slot_after(1) }
  @next_number += 1
  @newest_time = time
}

// Records that samples were lost after the newest one.
pub fn Ring.skip(edit self, count: Size) { @next_number += count }

pub fn Ring.skip_uncounted(edit self) {
  @next_number += 1
  @counted_from = @next_number
}

// Returns what comes next. Samples are lent from the ring's own memory.
pub fn Ring.peek(self) -> Batch? {
  missing = @oldest_number() - @reported
  if missing > 0 {
    return :gap(if @reported < @counted_from { :uncounted } else { :lost(missing) })
  }

  if @size == 0 { none } else { :samples(@slots[@oldest..@oldest + @batch_size()]) }
}

// Removes what `peek` returns.
pub fn Ring.release(edit self) {
  if @oldest_number() > @reported {
    @reported = @oldest_number()
  } else if @size > 0 {
    count = @batch_size()
    @oldest = @slot_after(count)
    @size -= count
    @reported += count
  }
}

fn Ring.oldest_number(self) -> Int {
  if @size > 0 { @slots[@oldest].number } else { @next_number }
}

// The number of samples before the first gap or the end of the ring's memory.
fn Ring.batch_size(self) -> Size {
  require @size > 0

  // Numbers only rise, so the two ends show the usual case of no gap.
  first = @slots[@oldest].number
  most = min(@size, @slots.size - @oldest)
  if @slots[@oldest + most - 1].number == first + most - 1 { return most }
  var count = 1
  while count < most and @slots[@oldest + count].number == first + count { count += 1 }
  count
}

// The slot that's `offset` places after the oldest sample's.
fn Ring.slot_after(self, offset: Size) -> Size {
  require offset <= @slots.size

  if @oldest + offset < @slots.size { @oldest + offset } else { @oldest + offset - @slots.size }
}
