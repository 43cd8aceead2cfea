import ../chip { Rate, Sensor }
import ../sampleclock { Settings }
import ../simulator { Options }
import ./support/audit
import ./support/rig { Rig, ms, second, usual_error }
import ./support/setups { at_100_hz, usual_settings }

const settings = Settings { ..usual_settings, queue_capacity: 256 }

fn running(options: Options = Options {}) -> Rig {
  var rig = Rig(settings, options)
  rig.set_rate(:accelerometer, :hz_200)
  rig.set_rate(:gyroscope, :hz_100)
  rig.set_rate(:magnetometer, :hz_12_5)
  rig
}

test "every sample arrives with its time, whatever the drift, as the counter wraps" {
  drift_ppm = each(-30_000, 0, 17_000, 30_000)
  var rig = running(Options { drift_ppm, first_counter: 0xffff_0000, clock_step: each(1, 30_518) })
  for _ in 0..10 { rig.wake(99 * ms) }
  rig.finish()
  expect rig.has_no_gaps() and rig.wire.device.dropped == 0
  expect rig.audit(:accelerometer).times.size > 1_500
  expect rig.worst_error() <= usual_error
}

test "times follow a drift that keeps changing" {
  var rig = running()
  for round in 0..40 {
    rig.wire.device.set_drift(500 * round)
    rig.wake()
  }

  expect rig.worst_error() <= usual_error
}

test "oversleeping leaves a counted gap, and the samples beside it keep their times" {
  var rig = running(Options { drift_ppm: 12_345 })
  for delay in [0, 5 * second, 0, 130 * ms] { rig.wake(delay) }
  rig.finish()
  expect rig.audit(:accelerometer).lost > 950 and rig.audit(:magnetometer).lost > 55
  expect Sensor.all.all(sensor => rig.audit(sensor).uncounted_gaps == 0)
  expect rig.worst_error() <= usual_error
}

test "overflow doesn't move any sample that survives it by even a nanosecond" {
  var times = List<List<Int>>()
  for queue_capacity in [64, 4_096] {
    var rig = Rig(Settings { ..usual_settings, queue_capacity }, Options { drift_ppm: -7_000 })
    rig.set_rate(:gyroscope, :hz_200)
    for seconds in 1..=3 {
      rig.wire.device.sleep(seconds * second - rig.wire.device.time)
      rig.drain()
      rig.read(:gyroscope)
    }

    times.push(rig.audit(:gyroscope).times)
  }

  expect times[0].size < times[1].size / 2 and times[0].all(time => times[1].has(time))
}

test "a sleep of more than a wrap of the counter is counted" {
  var rig = Rig(settings, Options { drift_ppm: 25_000 })
  rig.set_rate(:magnetometer, :hz_0_78)
  rig.wake(50 * 3_600 * second)
  rig.finish()
  expect rig.audit(:magnetometer).lost > 140_000 and rig.worst_error() <= usual_error
}

test "a sensor can change its rate, stop and start again with no gap" {
  var rig = running(Options { drift_ppm: -20_000 })
  for rate in [Rate.hz_1600, :hz_0_78, :off, :hz_400] {
    rig.wire.device.sleep(33 * ms)
    rig.set_rate(:gyroscope, rate)
    expect rig.reader.rate(:gyroscope) == rate
    rig.wake(99 * ms)
  }

  rig.finish()
  expect rig.has_no_gaps() and rig.worst_error() <= usual_error
}

test "the samples from before and after time spent off come in one batch" {
  var rig = Rig(usual_settings)
  for (rate, millis) in [(Rate.hz_100, 105), (Rate.off, 1_000), (Rate.hz_100, 100)] {
    rig.set_rate(:accelerometer, rate)
    rig.wire.device.sleep(millis * ms)
  }

  rig.drain()
  rig.read(:accelerometer)
  audit = rig.audit(:accelerometer)
  expect audit.batches == ["0 to 19"] and audit.times.size == 20
  expect (audit.times[9] - 100 * ms).abs() <= usual_error
  expect (audit.times[10] - 1_110 * ms).abs() <= usual_error
}

test "a rate or a delay that the queue has no room for is refused" {
  var rig = running()
  expect rig.set_rate(:gyroscope, :hz_3200) fails :no_room
  expect rig.wire.device.rates[1] == :hz_100 and rig.reader.rate(:gyroscope) == :hz_100
  expect Rig(Settings { queue_capacity: 256, worst_delay: 1h }) fails :no_room
}

test "a queue needs three records to start, and four to turn a sensor on" {
  expect Rig(Settings { ..usual_settings, queue_capacity: 2 }) fails :no_room

  var three = Rig(Settings { ..usual_settings, queue_capacity: 3 })
  expect three.wire.device.wakeup_level == 1
  expect three.set_rate(:accelerometer, :hz_6_25) fails :no_room

  var four = Rig(Settings { ..usual_settings, queue_capacity: 4 })
  expect four.wire.device.wakeup_level == 2
  four.set_rate(:accelerometer, :hz_6_25)
  expect four.wire.device.wakeup_level == 1
  expect four.set_rate(:accelerometer, :hz_12_5) fails :no_room
  expect four.reader.rate(:accelerometer) == :hz_6_25 and four.wire.device.rates[0] == :hz_6_25
}

test "the largest queue is delivered whole, and dated as closely as any other" {
  var rig = at_100_hz(Settings { ..usual_settings, queue_capacity: 65_536 })
  expect rig.wire.device.wakeup_level == 65_523
  rig.wake()
  expect rig.audit(:accelerometer).times.size == 65_016
  expect rig.has_no_gaps() and rig.worst_error() <= usual_error
}

test "an application that falls behind loses its oldest samples, and no other sensor's" {
  var rig = running()
  for _ in 0..8 {
    rig.wire.device.sleep_until_woken()
    rig.drain()
  }

  rig.finish()
  expect rig.audit(:accelerometer).times.size == 768 and rig.audit(:accelerometer).lost > 0
  expect rig.audit(:magnetometer).lost == 0
}

data Busy {}

test "a batch stays if the application fails on it" {
  var rig = running()
  rig.wire.device.sleep(100 * ms)
  rig.drain()
  expect rig.reader.read(:gyroscope, _ => fail Busy {}) fails Busy {}
  rig.finish()
  expect rig.has_no_gaps()
}

test "a ring holds as many samples as the settings say" {
  var rig = Rig(Settings { ..settings, ring_capacity: 10 })
  rig.set_rate(:gyroscope, :hz_100)
  rig.wake()
  expect rig.audit(:gyroscope).times.size == 10
}
