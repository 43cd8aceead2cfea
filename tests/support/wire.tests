// The bus between a rig's reader and its chip, which records each call.

import ../../chip { Chip, ClockTime, Rate, Sensor }
import ../../simulator { SimulatedChip }

pub type BusCall = read_queue | read_counter | set_rate | set_level

// What a healthy wakeup does.
pub const three_calls: List<BusCall> = [:read_queue, :read_counter, :read_counter]

// What the reader has done on the bus.
pub data Traffic {
  calls: List<BusCall> = [],
  levels: List<Int> = [],

  // When each read of the queue that succeeded was called.
  reads: List<Int> = [],
}

pub type Wire { pub device: SimulatedChip, pub readonly traffic: Traffic = Traffic {} }

pub fn Wire.new(take device: SimulatedChip) -> Wire { Wire { device } }

fn Wire.begin(edit self, call: BusCall) { @traffic.calls.push(call) }

pub Wire is Chip {
  fn now(edit self) -> ClockTime {
    with Chip = edit @device { Chip.now() }
  }

  fn read_counter(edit self) -> u32 {
    @begin(:read_counter)
    with Chip = edit @device { Chip.read_counter() }
  }

  fn read_queue(edit self, edit burst: [u8]) -> Int {
    @begin(:read_queue)
    began = with Chip = edit @device { Chip.now() }
    size = with Chip = edit @device { Chip.read_queue(edit burst) }
    @traffic.reads.push(began)
    size
  }

  fn set_rate(edit self, sensor: Sensor, rate: Rate) {
    @begin(:set_rate)
    with Chip = edit @device { Chip.set_rate(sensor, rate) }
  }

  fn set_wakeup_level(edit self, level: Int) {
    @begin(:set_level)
    @traffic.levels.push(level)
    with Chip = edit @device { Chip.set_wakeup_level(level) }
  }
}
