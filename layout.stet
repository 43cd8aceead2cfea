// What the bytes of chip.stet's records mean. Only claims use this. It shares no code with
// records.stet, which is proved to agree with it.

import ./chip { Rate, Sensor, Value }
import ./records { Mark }

spec fn sensor_at(bytes: [u8], at: Int) -> Sensor? {
  if at < 0 or at + 7 > bytes.size { return none }
  match bytes[at] {
    1 => :accelerometer
    2 => :gyroscope
    4 => :magnetometer
    else => none
  }
}

// Where the samples that start at `at` end, which is where a mark should be.
pub spec fn samples_end(bytes: [u8], at: Int) -> Int {
  decreases bytes.size - at
  claim result >= at

  if sensor_at(bytes, at) is none { at } else { samples_end(bytes, at + 7) }
}

// One sensor's values among those samples, in order.
pub spec fn values(bytes: [u8], at: Int, sensor: Sensor) -> [Value] {
  decreases bytes.size - at

  owner = sensor_at(bytes, at) else return []
  rest = values(bytes, at + 7, sensor)
  if owner == sensor { [value(bytes, at)] + rest } else { rest }
}

pub spec fn value(bytes: [u8], at: Int) -> Value {
  require 0 <= at and at + 7 <= bytes.size

  Value {
    x: signed(bytes[at + 1], bytes[at + 2]),
    y: signed(bytes[at + 3], bytes[at + 4]),
    z: signed(bytes[at + 5], bytes[at + 6]),
  }
}

spec fn signed(low: u8, high: u8) -> i16 {
  i16(low + 256 * high - if high >= 128 { 65_536 } else { 0 })
}

// The mark at `at`, if there's one that passes its check.
pub spec fn mark(bytes: [u8], at: Int) -> Mark? {
  if at < 0 or at + 7 > bytes.size or bytes[at] != 8 { return none }
  groups =
    bytes[at + 1] ^ bytes[at + 2] ^ bytes[at + 3] ^ bytes[at + 4] ^ bytes[at + 5] ^ bytes[at + 6]
  if groups / 16 != groups % 16 { return none }
  Mark {
    counter: bytes.load_le32(at + 1),
    rates: [
      Rate.all[bytes[at + 5] % 16],
      Rate.all[bytes[at + 5] / 16],
      Rate.all[bytes[at + 6] % 16],
    ],
  }
}
