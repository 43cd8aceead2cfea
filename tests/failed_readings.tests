// One failed reading of the counter, alone, never costs a sample.

import ../chip { Rates, Sensor }
import ../sampleclock { Settings }
import ../simulator { Options }
import ./support/rig { Call, Rig, rehearse, rehearse_start, usual_error }
import ./support/setups { Drift, at_100_hz, usual_settings }
import ./support/wire {
  at_reading, count_readings, each_failure, each_reading, level_calls, refusing_readings,
  three_calls,
}

fn after_a_wakeup() -> Rig {
  var rig = at_100_hz()
  rig.wake()
  rig
}

test "a wakeup delivers its whole burst, though either reading fails" {
  var rig = after_a_wakeup()
  earlier = rig.audit(:accelerometer).times.size
  rig.wire.plan(at_reading(each_reading(three_calls), each_failure()))
  rig.wake()
  expect rig.wire.has_met_plan() and rig.audit(:accelerometer).times.size == earlier + 495
  for _ in 0..3 { rig.wake() }
  rig.finish()
  expect rig.has_no_gaps() and rig.worst_error() <= usual_error
}

test "if every reading fails, the burst is a counted gap" {
  var rig = after_a_wakeup()
  rig.wire.plan(refusing_readings())
  expect rig.wake() fails :bus_fault
  rig.wire.plan([])
  rig.wake()
  expect rig.audit(:accelerometer).lost == 495 and rig.audit(:accelerometer).uncounted_gaps == 0
}

type Micros = Int where 0 <= it <= 500

fn woken_at(rates: Rates, options: Options) -> Rig {
  var rig = Rig(Settings { queue_capacity: 1_024, worst_delay: 20ms }, options)
  for i, sensor in Sensor.all { rig.set_rate(sensor, rates[i]) }
  rig.wire.device.sleep_until_woken()
  rig
}

test "whichever reading fails in any call, every sample is delivered and dated as closely as ever" (
  drift_ppm: Drift,
  first_counter: u32,
  call_us: Micros,
  rates: Rates,
  call: Call,
) {
  options = Options { drift_ppm, first_counter, call_time: call_us * 1_000 }
  for position in 0..count_readings(rehearse(woken_at(rates, options), call)) {
    var rig = woken_at(rates, options)
    rig.wire.plan(at_reading(position, :reply_lost))
    rig.make(call.without_lag()) catch :bus_fault {
      // A reading that only looks for a reset isn't tried again.
      expect rig.wire.traffic.calls.last_items(2) == level_calls
    }

    rig.wire.plan([])
    rig.finish()
    expect rig.has_no_gaps() and rig.worst_error() <= rig.error_bound()
  }
}

test "start succeeds whichever reading fails" {
  options = Options { call_time: each(20_000, 300_000), drift_ppm: each(-30_000, 30_000) }
  faults = at_reading(each_reading(rehearse_start(usual_settings, options)), each_failure())
  var rig = Rig(usual_settings, options, faults)
  rig.set_rate(:accelerometer, :hz_100)
  rig.wake()
  expect rig.has_no_gaps() and rig.worst_error() <= rig.error_bound()
}
