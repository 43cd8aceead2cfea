// A simulated chip, with the processor's clock beside it, for tests and demos. Time passes only
// when it's told to, or during a call on the bus. All times here are in nanoseconds.

pub module

import ./chip { BusFault, Chip, ClockTime, Rate, Rates, Sensor, Value }

// Time is kept in half femtoseconds, in which every tick's length is a whole number.
const units_per_ns = 2_000_000

// How much shorter than nominal a tick is, in parts per million. A slow chip's is negative.
pub type Drift = Int where -500_000 <= it <= 500_000

pub data Options {
  capacity: Size = 512,
  drift_ppm: Drift = 0,
  first_counter: u32 = 0,

  // A call on the bus takes this long, and reaches the chip halfway through.
  call_time: Size = 20_000,

  // A read of the queue then takes this much longer for each record, while the chip goes on
  // sampling. It's 157,500 on a 400 kHz bus.
  record_time: Size = 0,

  // The processor's clock moves in steps of this size.
  clock_step: Size = 1,

  // Whether to keep every sample for `history`, which takes memory without limit.
  keeps_history: Bool = true,
} where capacity > 0 and clock_step > 0

// What may happen to one call on the bus.
pub type Mishap =
  | smooth
  | stall_before(Size)  // The processor is held up before the call reaches the chip.
  | stall_after(Size)
  | refused       // The call fails, and doesn't reach the chip.
  | reply_lost    // The call fails, though the chip acted on it.
  | reset_before  // The chip browns out just before the call reaches it.
  | reset_after
  | misread(u32)  // If the call reads the counter, these bits of its answer are flipped.

// A sample, with the time when it was really taken.
pub data Taken { time: Int, value: Value }

type Record = [u8; chip.record_size]

pub type SimulatedChip {
  options: Options,
  signal: fn(Sensor, Int) -> Value,
  pub readonly time: Int = 0,
  tick: Int,
  tick_length: Int,
  next_tick_at: i128,
  pub readonly rates: Rates = chip.all_off,
  pub readonly wakeup_level: Int = 1,
  queue: Deque<Record> = Deque(),
  mishaps: Deque<Mishap> = Deque(),
  histories: List<List<Taken>> = [[], [], []],

  // The number of records that overflow has dropped.
  pub readonly dropped: Int = 0,

  // The shortest time that the wakeup signal had been on when a record was dropped, rounded up.
  pub readonly soonest_drop: Int? = none,
  signaling_since: i128? = none,

  // When a brown-out last turned a sensor off.
  pub readonly cut_off_at: Int? = none,
}

// `signal` gives what a sensor measures at a time.
pub fn SimulatedChip.new(
  take signal: fn(Sensor, Int) -> Value,
  options: Options = Options {},
) -> SimulatedChip {
  tick_length = tick_length_at(options.drift_ppm)
  SimulatedChip {
    options,
    signal,
    tick: options.first_counter,
    tick_length,
    next_tick_at: tick_length,
  }
}

fn tick_length_at(drift_ppm: Drift) -> Int {
  1_000 * units_per_ns / chip.ticks_per_second * (1_000_000 - drift_ppm)
}

// Every sample that a sensor has taken, whether or not it was read.
pub fn SimulatedChip.history(self, sensor: Sensor) -> [Taken] { @histories[Int(sensor)] }

pub fn SimulatedChip.queued(self) -> Size { @queue.size }

pub fn SimulatedChip.set_drift(edit self, drift_ppm: Drift) {
  @tick_length = tick_length_at(drift_ppm)
}

// Each of the next calls on the bus meets one of these, in place of any that were planned before.
pub fn SimulatedChip.plan(edit self, mishaps: [Mishap]) {
  @mishaps = Deque()
  for mishap in mishaps { @mishaps.push_back(mishap) }
}

// The chip loses power for a moment. It forgets its counter, queue and settings, and so signals for
// a wakeup at its first mark.
pub fn SimulatedChip.brown_out(edit self) {
  if @rates != chip.all_off { @cut_off_at = @time }
  @tick = 0
  @rates = chip.all_off
  @wakeup_level = 1
  @queue = Deque()
  @signaling_since = none
}

pub fn SimulatedChip.sleep(edit self, time: Size) {
  @time += time
  end = @exact_time()
  while @start_of(@next_busy_tick()) <= end { @run_busy_tick() }
  if @next_tick_at <= end {
    @advance_to(@tick + 1 + Int((end - @next_tick_at) / @tick_length))
  }
}

// Sleeps until the chip signals for a wakeup, and then for `delay` more.
pub fn SimulatedChip.sleep_until_woken(edit self, delay: Size = 0) {
  require @wakeup_level <= @options.capacity

  while @queue.size < @wakeup_level {
    @sleep(Int(@start_of(@next_busy_tick()) / units_per_ns) + 1 - @time)
  }

  @sleep(delay)
}

fn SimulatedChip.exact_time(self) -> i128 { i128(@time) * units_per_ns }

fn SimulatedChip.start_of(self, tick: Int) -> i128 {
  @next_tick_at + i128(tick - @tick - 1) * @tick_length
}

fn SimulatedChip.advance_to(edit self, tick: Int) {
  @next_tick_at = @start_of(tick + 1)
  @tick = tick
}

// The next tick on which the chip queues something. Each period divides all the longer ones.
fn SimulatedChip.next_busy_tick(self) -> Int {
  var shortest = chip.mark_period
  for rate in @rates {
    if rate.period() is some(period) { shortest = min(shortest, period) }
  }

  (@tick + 1).round_up(shortest)
}

fn SimulatedChip.run_busy_tick(edit self) {
  tick = @next_busy_tick()
  moment = @start_of(tick)
  time = Int(moment / units_per_ns)
  @advance_to(tick)
  for sensor in Sensor.all {
    if @rates[Int(sensor)].period() is some(period) and tick % period == 0 {
      value = @signal(sensor, time)
      if @options.keeps_history { @histories[Int(sensor)].push(Taken { time, value }) }
      @enqueue(sample_record(sensor, value), moment)
    }
  }

  if tick % chip.mark_period == 0 { @enqueue(@mark_record(), moment) }
}

fn SimulatedChip.enqueue(edit self, record: Record, moment: i128) {
  if @queue.size == @options.capacity {
    _ = @queue.pop_front()
    @dropped += 1
    waited = Int((moment - (@signaling_since else moment) + units_per_ns - 1) / units_per_ns)
    @soonest_drop = min(@soonest_drop else waited, waited)
  }

  @queue.push_back(record)
  @update_signal(moment)
}

fn SimulatedChip.update_signal(edit self, moment: i128) {
  @signaling_since = if @queue.size >= @wakeup_level { @signaling_since else moment } else { none }
}

fn sample_record(sensor: Sensor, value: Value) -> Record {
  var record: Record = [0; chip.record_size]
  record[0] = sensor.tag
  record.store_le16(1, u16.wrap(value.x))
  record.store_le16(3, u16.wrap(value.y))
  record.store_le16(5, u16.wrap(value.z))
  record
}

fn SimulatedChip.mark_record(self) -> Record {
  var record: Record = [0; chip.record_size]
  record[0] = chip.mark_tag
  record.store_le32(1, u32.wrap(@tick))
  record.store_le16(5, u16(Int(@rates[0]) + 16 * Int(@rates[1]) + 256 * Int(@rates[2])))

  var check: u8 = 0
  for byte in record[1..] { check ^= (byte >> 4) ^ (byte & 15) }
  record[6] |= check << 4
  record
}

// Runs a call up to the moment that it reaches the chip, and returns its mishap for `end_call`.
fn SimulatedChip.begin_call(edit self) -> Mishap {
  mishap = @mishaps.pop_front() else :smooth
  @sleep(@options.call_time / 2)
  if mishap is :stall_before(time) { @sleep(time) }
  if mishap is :reset_before { @brown_out() }
  if mishap is :refused { fail BusFault {} }
  mishap
}

fn SimulatedChip.end_call(edit self, mishap: Mishap) {
  @sleep(@options.call_time - @options.call_time / 2)
  if mishap is :stall_after(time) { @sleep(time) }
  if mishap is :reset_after { @brown_out() }
  if mishap is :reply_lost { fail BusFault {} }
}

pub SimulatedChip is Chip {
  fn now(self) -> ClockTime { @time - @time % @options.clock_step }

  fn read_counter(edit self) -> u32 {
    mishap = @begin_call()
    counter = u32.wrap(@tick)
    @end_call(mishap)
    if mishap is :misread(bits) { counter ^ bits } else { counter }
  }

  fn read_queue(edit self, edit burst: [u8]) -> Int {
    mishap = @begin_call()
    @queue.push_back(@mark_record())
    var size = 0
    while @queue.pop_front() is some(record) {
      burst[size..size + chip.record_size].copy_from(record)
      size += chip.record_size
    }

    @signaling_since = none
    @sleep(size / chip.record_size * @options.record_time)
    @end_call(mishap)
    size
  }

  fn set_rate(edit self, sensor: Sensor, rate: Rate) {
    mishap = @begin_call()
    @enqueue(@mark_record(), @exact_time())
    @rates[Int(sensor)] = rate
    @enqueue(@mark_record(), @exact_time())
    @end_call(mishap)
  }

  fn set_wakeup_level(edit self, level: Int) {
    mishap = @begin_call()
    @wakeup_level = level
    @update_signal(@exact_time())
    @end_call(mishap)
  }
}
