// How close timestamps stay to the truth as the chip drifts and the processor is held up.

import ../sampleclock { Settings }
import ../simulator { Options }
import ./support/rig { Rig, ms, rehearse_start, second, usual_error }
import ./support/setups { at_100_hz, slow_bus, usual_settings, with_three_sensors }
import ./support/wire {
  at_call, at_every_reading, at_reading, each_call, each_stall, most_readings, three_calls,
}

test "a stall in any call of start misdates nothing" {
  (tolerance_ppm, drift_ppm) = each((50, 20), (30_000, 30_000), (30_000, -30_000))
  settings = Settings { ..usual_settings, tolerance_ppm }
  options = Options { drift_ppm }
  position = each_call(rehearse_start(settings, options))
  var rig = Rig(settings, options, at_call(position, each_stall(50 * ms)))
  rig.set_rate(:accelerometer, :hz_100)
  while rig.wire.device.time < 300 * second { rig.wake() }
  expect rig.has_no_gaps() and rig.worst_error() <= usual_error
}

test "a stall in any call of the first two wakeups misdates nothing" {
  var rig = at_100_hz(options: Options { drift_ppm: each(-20_000, 20_000) })
  rig.wire.plan(at_call(each_call(three_calls + three_calls), each_stall(50 * ms)))
  for _ in 0..3 { rig.wake() }
  expect rig.has_no_gaps() and rig.worst_error() <= usual_error
}

test "a long burst adds nothing to the error, and a longer call adds only its own time" {
  var rig = Rig(usual_settings, Options { ..slow_bus, drift_ppm: each(-30_000, 0, 20_000, 30_000) })
  rig.set_rate(:accelerometer, :hz_800)
  for _ in 0..20 { rig.wake() }
  expect rig.has_no_gaps() and rig.worst_error() <= rig.error_bound()
}

test "if every reading is held up, the quickest is used" {
  var rig = at_100_hz(options: Options { drift_ppm: 20_000 })
  quickest = at_reading(each(0..most_readings), :stall_after(2 * ms))
  rig.wire.plan(at_every_reading(:stall_after(50 * ms)) + quickest)
  rig.wake()
  expect rig.wire.has_met_plan() and rig.worst_error() <= 2 * ms + usual_error
}

test "if every reading of start is held up, that's mended before the first sample" {
  (tolerance_ppm, drift_ppm) = each((50, 20), (30_000, 30_000), (30_000, -30_000))
  stalls = at_every_reading(each_stall(50 * ms))
  var rig = Rig(Settings { ..usual_settings, tolerance_ppm }, Options { drift_ppm }, stalls)
  rig.set_rate(:accelerometer, :hz_100)
  for _ in 0..3 { rig.wake() }
  expect rig.has_no_gaps() and rig.worst_error() <= usual_error
}

test "if every reading of a wakeup is held up, the next wakeup mends it" {
  var rig = at_100_hz(options: Options { drift_ppm: each(-30_000, 20_000, 30_000) })
  rig.wire.plan(at_every_reading(each_stall(50 * ms)))
  for _ in 0..2 { rig.wake() }
  expect rig.worst_error() <= 50 * ms + usual_error

  rig.forget_errors()
  for _ in 0..3 { rig.wake() }
  expect rig.has_no_gaps() and rig.worst_error() <= usual_error
}

test "on a slow bus, each wakeup leaves only the share of an error that its burst's time is" {
  var rig = at_100_hz(options: Options { ..slow_bus, drift_ppm: each(-20_000, 20_000) })
  rig.wire.plan(at_every_reading(each_stall(50 * ms)))
  for _ in 0..2 { rig.wake() }

  // A burst takes 80 ms of each 5 s.
  for share in [60, 60 * 60] {
    rig.forget_errors()
    rig.wake()
    expect rig.worst_error() <= 50 * ms / share + rig.error_bound()
  }
}

test "times follow a drift that keeps changing" {
  var rig = with_three_sensors()
  for round in 0..40 {
    rig.wire.device.set_drift(500 * round)
    rig.wake()
  }

  expect rig.worst_error() <= usual_error
}

test "the error doesn't grow over a week of drift" {
  var rig = Rig(usual_settings, Options { drift_ppm: each(-30_000, 12_345, 30_000) })
  rig.set_rate(:magnetometer, :hz_0_78)
  while rig.wire.device.time < 7 * 24 * 3_600 * second { rig.wake() }
  expect rig.has_no_gaps() and rig.worst_error() <= usual_error
}

test "with prompt readings, no two samples are dated further apart or closer than the tolerance allows" {
  var rig = Rig(
    Settings { ..usual_settings, worst_delay: 10ms },
    Options { call_time: 240_000, drift_ppm: each(-30_000, 30_000) },
  )
  rig.set_rate(:gyroscope, :hz_6400)
  for round in 0..200 {
    rig.wire.device.sleep(round * 7_919)
    rig.drain()
    rig.read(:gyroscope)
  }

  // Four ticks are 156,250 ns, give or take 3%. A mark between two samples is rounded down too.
  times = rig.audit(:gyroscope).times
  expect times.size > 1_000
    and every i in 1..times.size { 151_561 <= times[i] - times[i - 1] <= 160_938 }
}
