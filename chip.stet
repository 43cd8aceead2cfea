// The sensor chip, as its data sheet would describe it.
//
// One oscillator drives a 32-bit counter at a nominal 25,600 ticks a second. A sensor takes a
// sample as each tick begins that's a multiple of its period, and adds it to the queue, which all
// three sensors share. A full queue drops its oldest record to make room, and doesn't say so.
//
// A record has seven bytes, and its numbers are little-endian:
//
//     sample   tag 1, 2 or 4   x: i16   y: i16   z: i16
//     mark     tag 8           counter: u32      rates: u16
//
// From its low end, `rates` has four bits for each sensor's Rate. Its top four bits are a check:
// they make the exclusive or of all the four-bit groups after the tag zero.
//
// A mark comes after all the samples up to its tick, and gives the rates that the samples since the
// previous mark were taken at. The chip writes:
// - one every `mark_period` ticks
// - two when a rate is set, with the old rates and then the new
// - one at the end of every read of the queue, which takes no room in the queue

pub module

pub const ticks_per_second = 25_600
pub const mark_period = 1 << 15
pub const record_size = 7
pub const mark_tag: u8 = 8

// Any two tags differ in two bits, so one flipped bit can't hand a sample to the wrong sensor.
pub table Sensor | tag: u8 {
  accelerometer  | 1
  gyroscope      | 2
  magnetometer   | 4
}

// A rate's position in this list is its code in a mark. The lowest names are rounded.
pub type Rate =
  | off
  | hz_0_78
  | hz_1_56
  | hz_3_13
  | hz_6_25
  | hz_12_5
  | hz_25
  | hz_50
  | hz_100
  | hz_200
  | hz_400
  | hz_800
  | hz_1600
  | hz_3200
  | hz_6400
  | hz_12800

// A number of ticks between samples.
pub type Period = Int where 2 <= it <= 1 << 15

pub fn Rate.period(self) -> Period? {
  if self == :off { none } else { 1 << (16 - Int(self)) }
}

// Each sensor's rate, at the index `Int(sensor)`.
pub type Rates = [Rate; 3]

pub const all_off: Rates = [:off, :off, :off]

internal fn with_rate(take rates: Rates, sensor: Sensor, rate: Rate) -> Rates {
  claim every i in 0..3 {
    result[i] == if i == Int(sensor) { rate } else { (old rates)[i] }
  }

  rates[Int(sensor)] = rate
  rates
}

// Nanoseconds on the processor's clock, which has a range of 73 years.
pub type ClockTime = Int where 0 <= it <= 1 << 61

pub data Value { x: i16, y: i16, z: i16 }

pub data BusFault {}

// The bus to the chip, and the processor's own clock. A call that fails may or may not have reached
// the chip.
pub port Chip {
  // The processor's clock. It never goes back, and it keeps running during sleep.
  now() readonly -> ClockTime

  read_counter() -> u32 fails BusFault

  // Moves all the records that were queued as the call began into `burst`, followed by a mark for
  // that moment. Returns the number of bytes. There's room for a full queue and that mark.
  read_queue(edit burst: [u8]) -> Int fails BusFault

  // The new rate applies from the next tick on.
  set_rate(sensor: Sensor, rate: Rate) fails BusFault

  // The chip signals for a wakeup whenever its queue holds at least this many records.
  set_wakeup_level(level: Int) fails BusFault
}
