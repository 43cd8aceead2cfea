// A wristband counts steps from its accelerometer, on a simulated chip that runs 2% fast. Along the
// way it doubles the rate, oversleeps once, and then limits how long a sample may wait.

import math { tau }
import sampleclock { Reader, Sample, Settings }
import ../chip { Chip, Sensor, Value }
import ../simulator { Options, SimulatedChip }

const ms = 1_000_000

// The wearer takes a step every 500 ms.
fn walking(_sensor: Sensor, time: Int) -> Value {
  bounce = 4_000.0 * (tau * F64(time) / F64(500 * ms)).sin()
  Value { x: 0, y: 0, z: i16(bounce.to_int_clamped(-4_000, 4_000)) }
}

type Pedometer { previous_z: i16? = none, last_step: Int? = none, stride: Int? = none }

// A step is where z rises through zero.
fn Pedometer.add(edit self, sample: Sample) {
  if @previous_z is some(z) and z < 0 <= sample.value.z {
    if @last_step is some(time) { @stride = sample.time - time }
    @last_step = sample.time
  }

  @previous_z = sample.value.z
}

fn seconds(time: Int) -> Text { "{(F64(time) / 1e9).to_fixed(4)} s" }

fn print_batches(edit reader: Reader, edit pedometer: Pedometer, device: SimulatedChip) {
  reader.read(:accelerometer, batch => match batch {
    :samples(samples) => {
      for sample in samples { pedometer.add(sample) }
      last = samples[samples.size - 1]

      // Only a simulation can say when a sample was really taken.
      error = (last.time - device.history(:accelerometer)[last.number].time).abs()
      span = "{seconds(samples[0].time)} to {seconds(last.time)}"
      Console.print("  {samples.size} samples, {span}, the last off by {error / 1_000} us")
    }
    :gap(gap) => {
      pedometer = Pedometer {}  // A stride can't be measured across a gap.
      Console.print(if gap is :lost(count) { "  GAP of {count} samples" } else { "  GAP" })
    }
  })
}

fn main() {
  var device = SimulatedChip(walking, Options { capacity: 512, drift_ppm: 20_000 })
  var pedometer = Pedometer {}
  var reader = with Chip = edit device {
    Reader.start(Settings { queue_capacity: 512, worst_delay: 100ms })
  }

  with Chip = edit device {
    reader.set_rate(:accelerometer, :hz_100)
    reader.set_rate(:gyroscope, :hz_50)
  }

  for wakeup in 1..=8 {
    level = device.wakeup_level
    delay = if wakeup == 5 { 2_000 * ms } else { 80 * ms }
    device.sleep_until_woken(delay)
    Console.print("Wakeup {wakeup}, {delay / ms} ms after the queue reached {level} records")
    with Chip = edit device { reader.drain() }
    print_batches(edit reader, edit pedometer, device)
    if pedometer.stride is some(stride) { Console.print("  a step takes {seconds(stride)}") }

    if wakeup == 2 {
      Console.print("The accelerometer goes to 200 Hz")
      with Chip = edit device { reader.set_rate(:accelerometer, :hz_200) }
    }

    if wakeup == 6 {
      with Chip = edit device { reader.set_wait_limit(:accelerometer, 250ms) }
      bounds = reader.sleep_bounds()
      Console.print("Its samples may now wait 250 ms, not counting the burst's own time on the bus")
      Console.print("  a sleep lasts from {bounds.shortest} to {bounds.longest}")
    }
  }
}
