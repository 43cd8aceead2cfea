// The bus between a rig's reader and its chip, which records each call and gives it any fault
// that was planned for it.

import ../../chip { Chip, ClockTime, Rate, Sensor }
import ../../simulator { Mishap, SimulatedChip }

pub type BusCall = read_queue | read_counter | set_rate | set_level

// What a healthy wakeup does.
pub const three_calls: List<BusCall> = [:read_queue, :read_counter, :read_counter]

// What it adds if it has to set the level, which is followed by a look for a reset.
pub const level_calls: List<BusCall> = [:set_level, :read_counter]

// The reader tries the counter this many times for one burst, unless a reading fails.
pub const most_readings = 4

// The calls that a drain makes if it sets the level, and that `set_rate` makes to speed a sensor
// up, on a bus that's too slow for prompt readings. A test holds the reader to both.
pub const slow_drain_calls = 7
pub const slow_change_calls = 19

// Where a generated session puts a fault: in or just after any such drain, or in any such change.
pub type DrainPosition = Int where 0 <= it <= slow_drain_calls
pub type Position = Int where 0 <= it < slow_change_calls

// A mishap for one of the coming calls. `position` counts from 0, and if there's a `kind`, it only
// counts the calls of that kind.
pub data Fault { kind: BusCall?, position: Int, mishap: Mishap }

// Has `count` calls in a row meet a mishap, from `position` on.
pub fn at_call(position: Size, mishap: Mishap, count: Size = 1) -> List<Fault> {
  List.filled_by(count, n => Fault { kind: none, position: position + n, mishap })
}

// The same, for just the readings of the counter.
pub fn at_reading(position: Size, mishap: Mishap, count: Size = 1) -> List<Fault> {
  List.filled_by(count, n => Fault { kind: :read_counter, position: position + n, mishap })
}

pub fn at_every_reading(mishap: Mishap) -> List<Fault> { at_reading(0, mishap, most_readings) }

pub fn at_first(kind: BusCall, mishap: Mishap) -> List<Fault> {
  [Fault { kind, position: 0, mishap }]
}

// Fails the reader's call at `position`. A reading is tried again, so that can take two faults, and
// the second is left over if it doesn't.
pub fn failing_at(position: Size, failure: Mishap) -> List<Fault> {
  at_call(position, failure, count: 2)
}

// Refuses far more readings than any call makes.
pub fn refusing_readings() -> List<Fault> { at_reading(0, :refused, count: 100) }

// Gives the coming calls one mishap each.
pub fn in_order(mishaps: [Mishap]) -> List<Fault> {
  List.filled_by(mishaps.size, position => Fault {
    kind: none,
    position,
    mishap: mishaps[position],
  })
}

pub fn count_readings(calls: [BusCall]) -> Size { calls.count(call => call == :read_counter) }

// The positions to give `at_call` and `at_reading`, to try a fault in each of these calls.
pub fn each_call(calls: [BusCall]) -> Size { each(0..calls.size) }
pub fn each_reading(calls: [BusCall]) -> Size { each(0..count_readings(calls)) }

pub fn each_failure() -> Mishap { each(Mishap.refused, :reply_lost) }
pub fn each_reset() -> Mishap { each(Mishap.reset_before, :reset_after) }
pub fn each_stall(time: Size) -> Mishap { each(Mishap.stall_before(time), :stall_after(time)) }

// What the reader has done on the bus.
pub data Traffic {
  calls: List<BusCall> = [],
  levels: List<Int> = [],

  // When each read of the queue that succeeded was called.
  reads: List<Int> = [],
}

pub type Wire {
  pub device: SimulatedChip,
  pub readonly traffic: Traffic = Traffic {},
  faults: List<Fault> = [],
}

pub fn Wire.new(take device: SimulatedChip) -> Wire { Wire { device } }

// Replaces any earlier plan. If two faults are for the same call, it meets the later in the list.
pub fn Wire.plan(edit self, faults: [Fault]) { @faults = faults }

pub fn Wire.has_met_plan(self) -> Bool { @faults.all(fault => fault.position < 0) }

fn Wire.begin(edit self, call: BusCall) {
  @traffic.calls.push(call)
  for edit fault in @faults {
    if fault.kind is some(kind) and kind != call { continue }
    if fault.position == 0 { @device.plan([fault.mishap]) }
    fault.position -= 1
  }
}

pub Wire is Chip {
  fn now(edit self) -> ClockTime {
    with Chip = edit @device { Chip.now() }
  }

  fn read_counter(edit self) -> u32 {
    @begin(:read_counter)
    with Chip = edit @device { Chip.read_counter() }
  }

  fn read_queue(edit self, edit burst: [u8]) -> Int {
    @begin(:read_queue)
    began = with Chip = edit @device { Chip.now() }
    size = with Chip = edit @device { Chip.read_queue(edit burst) }
    @traffic.reads.push(began)
    size
  }

  fn set_rate(edit self, sensor: Sensor, rate: Rate) {
    @begin(:set_rate)
    with Chip = edit @device { Chip.set_rate(sensor, rate) }
  }

  fn set_wakeup_level(edit self, level: Int) {
    @begin(:set_level)
    @traffic.levels.push(level)
    with Chip = edit @device { Chip.set_wakeup_level(level) }
  }
}
