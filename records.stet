// Decodes the records that chip.stet describes.

import ./chip { Rate, Rates, Sensor, Value, mark_tag, record_size }
import ./layout

pub data Mark { counter: u32, rates: Rates }

// The samples up to a mark, and that mark. `size` is in bytes, and includes the mark.
pub data Run { counts: [Size; 3], mark: Mark, size: Size }

pub spec fn Run.begins(self, records: [u8]) -> Bool {
  @size == layout.samples_end(records, 0) + 7
    and layout.mark(records, @size - 7) == @mark
    and every sensor: Sensor {
      @counts[Int(sensor)] == layout.values(records, 0, sensor).size
    }
}

// Returns the run that `records` begins with, or none if it's damaged or has no mark.
pub fn first_run(records: [u8]) -> Run? {
  claim (result is none) == (layout.mark(records, layout.samples_end(records, 0)) is none)
  claim if result is some(run) { run.begins(records) }

  var accelerometer = 0, gyroscope = 0, magnetometer = 0, at = 0
  while at + record_size <= records.size {
    invariant layout.samples_end(records, at) == layout.samples_end(records, 0)
    invariant accelerometer == count_before(records, at, :accelerometer)
    invariant gyroscope == count_before(records, at, :gyroscope)
    invariant magnetometer == count_before(records, at, :magnetometer)

    tag = records[at]
    if tag == Sensor.accelerometer.tag {
      accelerometer += 1
    } else if tag == Sensor.gyroscope.tag {
      gyroscope += 1
    } else if tag == Sensor.magnetometer.tag {
      magnetometer += 1
    } else {
      mark = try mark_at(records, at)
      return Run { counts: [accelerometer, gyroscope, magnetometer], mark, size: at + record_size }
    }

    at += record_size
  }

  none
}

spec fn count_before(records: [u8], at: Int, sensor: Sensor) -> Int {
  layout.values(records, 0, sensor).size - layout.values(records, at, sensor).size
}

// Returns the mark that ends a read of the queue, or none if it doesn't end with a sound one.
pub fn closing_mark(burst: [u8]) -> Mark? {
  claim result == if burst.size % 7 == 0 { layout.mark(burst, burst.size - 7) } else { none }

  if burst.is_empty() or burst.size % record_size != 0 { return none }
  mark_at(burst, burst.size - record_size)
}

fn mark_at(records: [u8], at: Size) -> Mark? {
  require at + record_size <= records.size
  claim result == layout.mark(records, at)

  counter = records.load_le32(at + 1)
  codes = records.load_le16(at + 5)
  var check = counter ^ u32(codes)
  check ^= check >> 16
  check ^= check >> 8
  check ^= check >> 4
  if records[at] != mark_tag or (check & 15) != 0 { return none }
  Mark { counter, rates: [rate_of(codes), rate_of(codes >> 4), rate_of(codes >> 8)] }
}

fn rate_of(codes: u16) -> Rate { Rate.all[codes & 15] }

pub fn value_at(records: [u8], at: Size) -> Value {
  require at + record_size <= records.size
  claim result == layout.value(records, at)

  Value {
    x: i16.wrap(records.load_le16(at + 1)),
    y: i16.wrap(records.load_le16(at + 3)),
    z: i16.wrap(records.load_le16(at + 5)),
  }
}
