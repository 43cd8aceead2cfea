// Decodes the records that chip.stet describes.

import ./chip { Rate, Rates, Sensor, Value, mark_tag, record_size }

pub data Mark { counter: u32, rates: Rates }

// The samples up to a mark, and that mark. `size` is in bytes, and includes the mark.
pub data Run { counts: [Size; 3], mark: Mark, size: Size }

// Returns the run that `records` begins with, or none if it's damaged or has no mark.
pub fn first_run(records: [u8]) -> Run? {
  claim if result is some(run) { ends_with(records, run.size, run.mark) }

  var accelerometer = 0, gyroscope = 0, magnetometer = 0, at = 0
  while at + record_size <= records.size {
    tag = records[at]
    if tag == Sensor.accelerometer.tag {
      accelerometer += 1
    } else if tag == Sensor.gyroscope.tag {
      gyroscope += 1
    } else if tag == Sensor.magnetometer.tag {
      magnetometer += 1
    } else {
      mark = try mark_at(records, at)
      return Run { counts: [accelerometer, gyroscope, magnetometer], mark, size: at + record_size }
    }

    at += record_size
  }

  none
}

// Returns the mark that ends a read of the queue, or none if it doesn't end with a sound one.
pub fn closing_mark(burst: [u8]) -> Mark? {
  claim if result is some(mark) { ends_with(burst, burst.size, mark) }

  if burst.is_empty() or burst.size % record_size != 0 { return none }
  mark_at(burst, burst.size - record_size)
}

// Whether the last record of the first `size` bytes is this mark.
pub spec fn ends_with(records: [u8], size: Int, mark: Mark) -> Bool {
  7 <= size <= records.size
    and records[size - 7] == 8
    and mark.counter == records.load_le32(size - 6)
    and Int(mark.rates[0]) == records[size - 2] % 16
    and Int(mark.rates[1]) == records[size - 2] / 16
    and Int(mark.rates[2]) == records[size - 1] % 16
}

fn mark_at(records: [u8], at: Size) -> Mark? {
  require at + record_size <= records.size
  claim if result is some(mark) { ends_with(records, at + record_size, mark) }

  counter = records.load_le32(at + 1)
  codes = records.load_le16(at + 5)
  var check = counter ^ u32(codes)
  check ^= check >> 16
  check ^= check >> 8
  check ^= check >> 4
  if records[at] != mark_tag or (check & 15) != 0 { return none }
  Mark { counter, rates: [rate_of(codes), rate_of(codes >> 4), rate_of(codes >> 8)] }
}

fn rate_of(codes: u16) -> Rate { Rate.all[codes & 15] }

pub fn value_at(records: [u8], at: Size) -> Value {
  require at + record_size <= records.size

  Value {
    x: i16.wrap(records.load_le16(at + 1)),
    y: i16.wrap(records.load_le16(at + 3)),
    z: i16.wrap(records.load_le16(at + 5)),
  }
}
