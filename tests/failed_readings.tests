// One failed reading of the counter, alone, never costs a sample.

import ../chip { Rates, Sensor }
import ../sampleclock { Settings }
import ../simulator { Options }
import ./support/rig { Call, Rig, usual_error }
import ./support/setups { Drift, at_100_hz, usual_settings }
import ./support/wire { at_reading, each_failure, refusing_readings }

fn after_a_wakeup() -> Rig {
  var rig = at_100_hz()
  rig.wake()
  rig
}

test "a wakeup delivers its whole burst, though either reading fails" {
  var rig = after_a_wakeup()
  earlier = rig.audit(:accelerometer).times.size
  rig.wire.plan(at_reading(each(0, 1), each_failure()))
  rig.wake()
  expect rig.audit(:accelerometer).times.size == earlier + 495
  for _ in 0..3 { rig.wake() }
  rig.finish()
  expect rig.has_no_gaps() and rig.worst_error() <= usual_error
}

test "if every reading fails, the burst is a counted gap" {
  var rig = after_a_wakeup()
  rig.wire.plan(refusing_readings())
  expect rig.wake() fails :bus_fault
  rig.wire.plan([])
  rig.wake()
  expect rig.audit(:accelerometer).lost == 495 and rig.audit(:accelerometer).uncounted_gaps == 0
}

type Micros = Int where 0 <= it <= 500

test "whichever reading fails in any call, every sample is delivered and dated as closely as ever" (
  drift_ppm: Drift,
  first_counter: u32,
  call_us: Micros,
  rates: Rates,
  call: Call,
) {
  settings = Settings { queue_capacity: 1_024, worst_delay: 20ms }
  options = Options { drift_ppm, first_counter, call_time: call_us * 1_000 }
  for sound in 0..17 {
    var rig = Rig(settings, options)
    for i, sensor in Sensor.all { rig.set_rate(sensor, rates[i]) }
    rig.wire.device.sleep_until_woken()
    rig.wire.plan(at_reading(sound, :reply_lost))
    rig.make(call.without_lag()) catch :bus_fault {
      // A reading that only looks for a reset isn't tried again.
      expect rig.wire.traffic.calls.last_items(2) == [:set_level, :read_counter]
    }

    rig.wire.plan([])
    rig.finish()
    expect rig.has_no_gaps() and rig.worst_error() <= rig.error_bound()
  }
}

test "start succeeds whichever reading fails" {
  (call_time, readings) = each((20_000, 2), (300_000, 4))
  faults = at_reading(each(0..readings), each_failure())
  options = Options { call_time, drift_ppm: each(-30_000, 30_000) }
  var rig = Rig(usual_settings, options, faults)
  rig.set_rate(:accelerometer, :hz_100)
  rig.wake()
  expect rig.has_no_gaps() and rig.worst_error() <= rig.error_bound()
}
