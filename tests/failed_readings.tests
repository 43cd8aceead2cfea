// One failed reading of the counter, alone, never costs a sample.

import ../chip { BusFault, Chip, Rate, Rates, Sensor }
import ../sampleclock { Settings }
import ../simulator { Mishap, Options }
import ./support/rig { Rig, at_call, usual_error }
import ./support/setups { Drift, at_100_hz, usual_settings }

fn after_a_wakeup() -> Rig {
  var rig = at_100_hz()
  rig.wake()
  rig
}

test "a wakeup delivers its whole burst, though either reading fails" {
  var rig = after_a_wakeup()
  earlier = rig.audit(:accelerometer).times.size
  rig.wire.device.plan(at_call(each(1, 2), each(Mishap.refused, :reply_lost)))
  rig.wake()
  expect rig.audit(:accelerometer).times.size == earlier + 495
  for _ in 0..3 { rig.wake() }
  rig.finish()
  expect rig.has_no_gaps() and rig.worst_error() <= usual_error
}

test "if every reading fails, the burst is a counted gap" {
  var rig = after_a_wakeup()
  rig.wire.device.plan(at_call(1, :refused, count: 100))
  expect rig.wake() fails :bus_fault
  rig.wire.device.plan([])
  rig.wake()
  expect rig.audit(:accelerometer).lost == 495 and rig.audit(:accelerometer).uncounted_gaps == 0
}

// Fails the reading that comes after `sound` others.
data OneFailure { sound: Int, has_just_set_level: Bool = false, was_after_level: Bool = false }

OneFailure is Chip {
  forward now, set_rate

  fn read_counter(edit self) -> u32 {
    counter = Chip.read_counter()
    @sound -= 1
    if @sound != -1 { return counter }
    @was_after_level = @has_just_set_level
    fail BusFault {}
  }

  fn read_queue(edit self, edit burst: [u8]) -> Int {
    @has_just_set_level = false
    Chip.read_queue(edit burst)
  }

  fn set_wakeup_level(edit self, level: Int) {
    @has_just_set_level = true
    Chip.set_wakeup_level(level)
  }
}

type Micros = Int where 0 <= it <= 500
type Call = drain | set_rate(Sensor, Rate) | set_wait_limit(Sensor) | set_lag(Sensor)

test "whichever reading fails in any call, every sample is delivered and dated as closely as ever" (
  drift_ppm: Drift,
  first_counter: u32,
  call_us: Micros,
  rates: Rates,
  call: Call,
) {
  settings = Settings { queue_capacity: 1_024, worst_delay: 20ms }
  options = Options { drift_ppm, first_counter, call_time: call_us * 1_000 }
  for sound in 0..17 {
    var rig = Rig(settings, options), bus = OneFailure { sound }
    for i, sensor in Sensor.all { rig.set_rate(sensor, rates[i]) }
    rig.wire.device.sleep_until_woken()
    with Chip = edit rig.wire.device, Chip = edit bus {
      {
        match call {
          :drain => rig.reader.drain()
          :set_rate(sensor, rate) => rig.reader.set_rate(sensor, rate)
          :set_wait_limit(sensor) => rig.reader.set_wait_limit(sensor, 50ms)
          :set_lag(sensor) => rig.reader.set_lag(sensor, 0s)
        }
      } catch :bus_fault {
        expect Chip.was_after_level
      }
    }

    rig.finish()
    expect rig.has_no_gaps() and rig.worst_error() <= rig.error_bound()
  }
}

test "start succeeds whichever reading fails" {
  (call_time, readings) = each((20_000, 2), (300_000, 4))
  mishaps = at_call(4 + each(0..readings), each(Mishap.refused, :reply_lost))
  options = Options { call_time, drift_ppm: each(-30_000, 30_000) }
  var rig = Rig(usual_settings, options, mishaps)
  rig.set_rate(:accelerometer, :hz_100)
  rig.wake()
  expect rig.has_no_gaps() and rig.worst_error() <= rig.error_bound()
}
