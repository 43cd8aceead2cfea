// Chips and buses that give wrong answers without reporting a failure.

import ../chip { Chip, ClockTime, Sensor, Value }
import ../sampleclock { Reader, Sample, Settings, SleepBounds }
import ../simulator { Options, SimulatedChip }
import ./support/rig { ms }
import ./support/setups { at_100_hz, slow_bus, watch_settings }

const settings = Settings { queue_capacity: 32, worst_delay: 10ms }

// What's done to the answers of one drain.
data Damage {
  flips: List<(u8, u8)> = [],  // Each is a byte's position, and the bits to flip in it.
  size: Int? = none,
  counter_shift: u32 = 0,
  time: ClockTime? = none,
}

Damage is Chip {
  forward set_rate, set_wakeup_level

  fn now(self) -> ClockTime { @time else Chip.now() }
  fn read_counter(self) -> u32 { Chip.read_counter() +% @counter_shift }

  fn read_queue(self, edit burst: [u8]) -> Int {
    size = Chip.read_queue(edit burst)
    for (at, bits) in @flips { burst[at % size] ^= bits }
    @size else size
  }
}

fn milliseconds(sensor: Sensor, time: Int) -> Value {
  Value { x: i16.wrap(time / ms), y: i16(Int(sensor)), z: 0 }
}

fn start(edit device: SimulatedChip) -> Reader {
  with Chip = edit device {
    var reader = Reader.start(settings)
    for sensor in Sensor.all { reader.set_rate(sensor, :hz_100) }
    reader
  }
}

fn new_device() -> SimulatedChip { SimulatedChip(milliseconds, Options { capacity: 32 }) }

fn collect(edit reader: Reader, sensor: Sensor, edit samples: List<Sample>) {
  reader.read(sensor, batch => {
    if batch is :samples(more) { samples.extend(more) }
  })
}

test "one flipped bit in a tag or a mark costs a counted gap, and misdates nothing" {
  var device = new_device()
  var reader = start(edit device)
  device.sleep(20 * ms)  // The burst has six samples and a mark.
  flip = (u8(each(0, 7, 35, 42, 43, 44, 45, 46, 47, 48)), u8(1 << each(0..8)))
  with Chip = edit device, Chip = Damage { flips: [flip] } { expect reader.drain() fails :garbled }
  device.sleep(10 * ms)
  with Chip = edit device { reader.drain() }

  var samples = List<Sample>()
  collect(edit reader, :gyroscope, edit samples)
  expect samples.size == 1 and samples[0].number == 2
  expect samples[0].value == Value { x: 30, y: 1, z: 0 }
    and (samples[0].time - 30 * ms).abs() < 95_000
}

test "a counter that's read too high after a long burst costs a counted gap, and misdates nothing" {
  var rig = at_100_hz(watch_settings, slow_bus)
  rig.wire.device.sleep_until_woken()

  // The burst takes about 2,000 ticks, so a fast enough chip would explain the first of these.
  (counter_shift, is_plausible) = each((u32(1_024), true), (u32(4_096), false))
  with Chip = edit rig.wire.device, Chip = Damage { counter_shift } {
    if is_plausible {
      expect rig.reader.drain() fails :clock_lost
    } else {
      expect rig.reader.drain() fails :garbled
    }
  }

  rig.wake()
  rig.finish()
  expect rig.audit(:accelerometer).lost > 0 and rig.audit(:accelerometer).uncounted_gaps == 0
  expect rig.worst_error() <= rig.error_bound()
}

test "no answers make the reader panic, or its timestamps go back" (drains: List<(u8, Damage?)>) {
  var device = new_device()
  var reader = start(edit device), samples = List<Sample>()
  for (millis, damage) in drains {
    device.sleep(Int(millis) * ms)
    with Chip = edit device, Chip = damage else Damage {} {
      reader.drain() catch _ {}
    }

    collect(edit reader, :gyroscope, edit samples)
    _ = reader.sleep_bounds()
  }

  expect every i in 1..samples.size { samples[i - 1].time < samples[i].time }
}

test "a processor's clock may run to the end of its range" {
  var device = new_device()
  var reader = with Chip = edit device {
    Reader.start(Settings { ..settings, tolerance_ppm: 500_000 })
  }

  with Chip = edit device { reader.set_rate(:gyroscope, :hz_100) }
  with Chip = edit device, Chip = Damage { time: (1 << 61) - 20 * ms } {
    expect reader.drain() fails :clock_lost
  }

  device.sleep(20 * ms)
  with Chip = edit device, Chip = Damage { time: 1 << 61 } { reader.drain() }

  var samples = List<Sample>()
  collect(edit reader, :gyroscope, edit samples)
  expect samples.size == 2 and ((1 << 61) - samples[1].time).abs() < ms
}

test "start refuses a mark that's later than the counter, or shows a sensor still on" {
  // The closing mark follows six others. Flipping a bit in both halves of a byte keeps its check.
  var device = new_device()
  flip = (u8(each(45, 47)), u8(0x11))
  with Chip = edit device, Chip = Damage { flips: [flip] } {
    expect Reader.start(settings) fails :garbled
  }

  expect device.wakeup_level == 1
}

test "after a mark that's damaged into rates with no room, the sleep's bounds cover any rates" {
  var device = new_device()
  var reader = with Chip = edit device { Reader.start(settings) }
  device.sleep(1_300 * ms)

  // The first of two marks keeps its check, and says that two sensors are at 12.8 kHz.
  with Chip = edit device, Chip = Damage { flips: [(5, 0xff)] } {
    expect reader.drain() fails :garbled
  }

  expect reader.rate(:gyroscope) == :hz_12800
  expect reader.sleep_bounds() == SleepBounds { shortest: 0s, longest: 1_318_400us * 32 }
}
