// A healthy wakeup makes three calls if its readings are shown to be prompt, or else five at most.

import ../chip { Rates, Sensor }
import ../sampleclock { Settings }
import ../simulator { Options }
import ./support/rig { Rig, ms, second }
import ./support/setups { UsualDrift, at_100_hz, usual_settings }
import ./support/wire {
  BusCall, at_reading, most_readings, slow_change_calls, slow_drain_calls, three_calls,
}

test "a healthy wakeup makes three calls and doesn't set the level, with or without a wait limit" {
  var rig = Rig(usual_settings)
  rig.set_rate(:accelerometer, :hz_6_25)
  if each(false, true) { rig.set_wait_limit(:accelerometer, 1s) }
  for _ in 0..10 { expect rig.calls_to_wake(99 * ms) == three_calls }
}

test "a lag adds no call to a wakeup" {
  var rig = Rig(usual_settings)
  rig.set_lag(:accelerometer, each(0s, 5s))
  rig.set_rate(:accelerometer, :hz_100)
  rig.set_wait_limit(:accelerometer, 2s)
  for _ in 0..10 { expect rig.calls_to_wake() == three_calls }
}

test "a healthy wakeup has the usual level and three calls, even as the counter wraps" {
  call_time = each(1_000, 40_000, 250_000)
  for counter in -60..=60 {
    options = Options { call_time, first_counter: u32.wrap(counter - chip.ticks_per_second) }
    var rig = Rig(Settings { queue_capacity: 64, worst_delay: 1ms }, options)
    rig.wire.device.sleep(800 * ms)
    rig.set_rate(:accelerometer, :hz_100)
    rig.wire.device.sleep(second - rig.wire.device.time)
    expect rig.calls_to_make(:drain) == three_calls and rig.wire.device.wakeup_level == 61
    rig.finish()
    expect rig.has_no_gaps()
  }
}

test "the counter is read until two readings in a row are prompt, and at most four times" {
  var rig = Rig(usual_settings, Options { call_time: 250_000 })
  stalls = each(0..=most_readings + 2)
  rig.wire.plan(at_reading(0, :stall_after(1), count: stalls))
  readings = List.filled(min(stalls + 2, 4), BusCall.read_counter)
  expect rig.calls_to_make(:drain) == [BusCall.read_queue] + readings + [BusCall.set_level]
}

// Wakes `delay` after the signal, and returns whether the clock showed both readings to be prompt.
fn Rig.wake_within_calls(edit self, options: Options, delay: Size) -> Bool {
  @wire.device.sleep_until_woken(delay)
  shown =
    [1, 2, 3].map(calls => (@wire.device.time + calls * options.call_time) / options.clock_step)
  longest = max(shown[1] - shown[0], shown[2] - shown[1]) * options.clock_step
  is_prompt = longest <= @settings.reading_limit.micros() * 1_000
  calls = @calls_to_wake()
  expect if is_prompt { calls == three_calls } else { calls.size <= 5 }
  is_prompt
}

test "a clock that steps by 1 ms only costs a call when it steps during a reading" {
  options = Options { drift_ppm: 12_345, call_time: 160_000, clock_step: ms }
  var rig = at_100_hz(Settings { ..usual_settings, clock_step: 1ms }, options)
  var prompt = 0
  for _ in 0..200 { prompt += Int(rig.wake_within_calls(options, 0)) }
  expect 100 < prompt < 200
  expect rig.has_no_gaps() and rig.worst_error() <= 900_000
}

type Micros = Int where 0 <= it <= 500
type Step = Int where 1 <= it <= 2_000

test "a wakeup in time makes three calls if its readings are prompt, and never more than five" (
  drift_ppm: UsualDrift,
  call_us: Micros,
  limit_us: Micros,
  step_us: Step,
  rates: Rates,
  spare_ms: u8?,
) {
  if rates == chip.all_off { return }
  settings = Settings {
    queue_capacity: 512,
    worst_delay: 10ms,
    clock_step: 1us * step_us,
    reading_limit: 1us * limit_us,
  }

  options = Options { drift_ppm, call_time: call_us * 1_000, clock_step: step_us * 1_000 }
  var rig = Rig(settings, options)
  rig.set_wait_limit(:accelerometer, spare_ms.map(n => 10ms + Duration.from_ms(n)))
  for i, sensor in Sensor.all { rig.set_rate(sensor, rates[i]) }
  for round in 0..20 {
    // A signal that came during the last call has used some of the delay.
    is_hurried = round % 4 == 0 or rig.wire.device.queued() >= rig.wire.device.wakeup_level
    _ = rig.wake_within_calls(options, if is_hurried { 0 } else { 10 * ms - call_us * 500 - 1 })
  }
}

test "generated faults reach every call of a drain or a change of rate, even on a slow bus" {
  var rig = at_100_hz(options: Options { call_time: 300_000, first_counter: 1_000_000 })
  rig.put_level_in_doubt()
  expect rig.calls_to_make(:drain).size == slow_drain_calls
  expect rig.calls_to_make(:set_rate(:accelerometer, :hz_200)).size == slow_change_calls
}
