// The samples and gaps that an application reads.

import ../chip { Chip, Sensor }
import ../sampleclock { Reader, Settings }
import ../simulator { Options }
import ./support/rig { Rig, ms, second, usual_error }
import ./support/setups {
  at_100_hz, half_queue, short_queue, short_queue_after_a_wakeup, usual_settings,
  with_three_sensors,
}

test "every sample arrives with its time, whatever the drift, as the counter wraps" {
  drift_ppm = each(-30_000, 0, 17_000, 30_000)
  var rig = with_three_sensors(Options {
    drift_ppm,
    first_counter: 0xffff_0000,
    clock_step: each(1, 30_518),
  })

  for _ in 0..10 { rig.wake(99 * ms) }
  rig.finish()
  expect rig.has_no_gaps() and rig.wire.device.dropped == 0
  expect rig.audit(:accelerometer).times.size > 1_500
  expect rig.worst_error() <= usual_error
}

test "oversleeping leaves a counted gap, and the samples beside it keep their times" {
  var rig = with_three_sensors(Options { drift_ppm: 12_345 })
  for delay in [0, 5 * second, 0, 130 * ms] { rig.wake(delay) }
  rig.finish()
  expect rig.audit(:accelerometer).lost > 950 and rig.audit(:magnetometer).lost > 55
  expect Sensor.all.all(sensor => rig.audit(sensor).uncounted_gaps == 0)
  expect rig.worst_error() <= usual_error
}

test "overflow doesn't move any sample that survives it by even a nanosecond" {
  var times = List<List<Int>>()
  for queue_capacity in [64, 4_096] {
    var rig = Rig(Settings { ..usual_settings, queue_capacity }, Options { drift_ppm: -7_000 })
    rig.set_rate(:gyroscope, :hz_200)
    for seconds in 1..=3 {
      rig.wire.device.sleep(seconds * second - rig.wire.device.time)
      rig.drain()
      rig.read(:gyroscope)
    }

    times.push(rig.audit(:gyroscope).times)
  }

  expect times[0].size < times[1].size / 2 and times[0].all(time => times[1].has(time))
}

test "the largest queue is delivered whole, and dated as closely as any other" {
  var rig = at_100_hz(Settings { ..usual_settings, queue_capacity: 65_536 })
  expect rig.wire.device.wakeup_level == 65_523
  rig.wake()
  expect rig.audit(:accelerometer).times.size == 65_016
  expect rig.has_no_gaps() and rig.worst_error() <= usual_error
}

test "an application that falls behind loses its oldest samples, and no other sensor's" {
  var rig = with_three_sensors()
  for _ in 0..8 {
    rig.wire.device.sleep_until_woken()
    rig.drain()
  }

  rig.finish()
  expect rig.audit(:accelerometer).times.size == 768 and rig.audit(:accelerometer).lost > 0
  expect rig.audit(:magnetometer).lost == 0
}

data Busy {}

test "a batch stays if the application fails on it" {
  var rig = with_three_sensors()
  rig.wire.device.sleep(100 * ms)
  rig.drain()
  expect rig.reader.read(:gyroscope, _ => fail Busy {}) fails Busy {}
  rig.finish()
  expect rig.has_no_gaps()
}

test "a ring holds as many samples as the settings say" {
  var rig = Rig(Settings { ..half_queue, ring_capacity: 10 })
  rig.set_rate(:gyroscope, :hz_100)
  rig.wake()
  expect rig.audit(:gyroscope).times.size == 10
}

test "starting again takes over a chip that's running" {
  var rig = short_queue_after_a_wakeup()
  rig.wire.device.sleep(200 * ms)
  var reader = with Chip = edit rig.wire.device { Reader.start(short_queue) }
  expect rig.wire.device.rates == chip.all_off
  with Chip = edit rig.wire.device { reader.drain() }
  reader.read(:accelerometer, _ => panic("nothing was sampled for this reader"))
}
