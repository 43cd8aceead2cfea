// Filter lags. The rig measures each timestamp against the lag that its sample should have.

import ../chip { Sensor }
import ../sampleclock { Lag, SleepBounds }
import ../simulator { Options }
import ./support/audit
import ./support/rig { Call, Rig, ms, rehearse, second, usual_error }
import ./support/setups { usual_settings }
import ./support/wire { each_call, each_failure, failing_at }

fn lagging(lag: Lag) -> Rig {
  var rig = Rig(usual_settings)
  rig.set_lag(:accelerometer, lag)
  rig.set_rate(:accelerometer, :hz_100)
  rig
}

// The accelerometer has 100 samples in the chip's queue, with a lag of 20 ms.
fn after_a_second() -> Rig {
  var rig = lagging(20ms)
  rig.wire.device.sleep(second)
  rig
}

fn Rig.finish_after(edit self, time: Size) {
  @wire.device.sleep(time)
  @drain()
  @finish()
  expect @worst_error() <= usual_error
}

test "a lag is 0 at first, and can only be from 0 to 10 s" {
  expect Rig(usual_settings).reader.lag(each(Sensor.all)) == 0s
  expect Lag.of(each(0s, 1us, 10s)) is not none
  expect Lag.of(each(-1us, 10s + 1us)) is none
}

fn fifty_wakeups(drift_ppm: Int, accelerometer: Lag, gyroscope: Lag) -> Rig {
  var rig = Rig(usual_settings, Options { drift_ppm })
  rig.set_lag(:accelerometer, accelerometer)
  rig.set_lag(:gyroscope, gyroscope)
  for sensor in Sensor.all { rig.set_rate(sensor, :hz_100) }
  for _ in 0..50 { rig.wake() }
  expect rig.has_no_gaps() and rig.worst_error() <= usual_error
  rig
}

test "each sensor's timestamps move by exactly its own lag, at either end of the tolerance" {
  drift_ppm = each(-30_000, 30_000)
  lagged = fifty_wakeups(drift_ppm, 20ms, 3ms)
  plain = fifty_wakeups(drift_ppm, 0s, 0s)
  expect Sensor.all.map(sensor => lagged.reader.lag(sensor)) == [20ms, 3ms, 0s]
  for i, lag_ns in [20_000_000, 3_000_000, 0] {
    audit = lagged.audit(Sensor.all[i])
    expected = plain.audit(Sensor.all[i])
    expect audit.times.size > 7_000 and audit.times == expected.times.map(time => time - lag_ns)
    expect audit.numbers == expected.numbers and audit.true_times == expected.true_times
  }
}

test "a timestamp can be negative" {
  var rig = lagging(10s)
  rig.wake()
  audit = rig.audit(:accelerometer)
  expect audit.true_times[0] == 10 * ms and (audit.times[0] + 9_990 * ms).abs() <= usual_error
}

test "samples from before a change keep the old lag, though they haven't been read" {
  (lag, odd_step) = each((5ms, 25 * ms), (22ms, 8 * ms))
  var rig = after_a_second()
  rig.set_lag(:accelerometer, lag)
  rig.finish_after(second)
  times = rig.audit(:accelerometer).times
  expect rig.has_no_gaps() and times.size == 200
  for i in 1..200 {
    step = if i == 100 { odd_step } else { 10 * ms }
    expect (times[i] - times[i - 1] - step).abs() <= 2 * usual_error
  }
}

test "setting a lag drains the queue, even if the lag is the same or its sensor is off" {
  var rig = after_a_second()
  rig.set_lag(each(Sensor.all), 20ms)
  rig.read(:accelerometer)
  expect rig.wire.device.queued() == 0 and rig.audit(:accelerometer).times.size == 100
}

test "wherever setting a lag fails, the old one stays" {
  var rig = after_a_second()
  call = Call.set_lag(:accelerometer, 5ms)
  rig.wire.plan(failing_at(each_call(rehearse(after_a_second(), call)), each_failure()))
  expect rig.make(call) fails :bus_fault
  rig.wire.plan([])
  expect rig.reader.lag(:accelerometer) == 20ms
  rig.finish_after(second)
}

test "a lag lasts through an overflow and a reset" {
  var rig = lagging(20ms)
  for delay in [0, 2 * second] { rig.wake(delay) }
  expect rig.audit(:accelerometer).lost > 0 and rig.audit(:accelerometer).uncounted_gaps == 0
  delivered = rig.audit(:accelerometer).times.size

  rig.wire.device.brown_out()
  expect rig.wake() fails :clock_lost
  rig.set_rate(:accelerometer, :hz_100)
  expect rig.reader.lag(:accelerometer) == 20ms
  rig.finish_after(second)
  expect rig.audit(:accelerometer).times.size == delivered + 100
}

test "the level, the sleep's bounds and a sample's wait don't depend on the lag" {
  var rig = lagging(each(0s, 5s))
  rig.set_wait_limit(:accelerometer, 2s)
  expect rig.wire.device.wakeup_level == 186
  expect rig.reader.sleep_bounds() == SleepBounds { shortest: 1_775_100us, longest: 1_905_500us }
  for _ in 0..10 { rig.wake() }
  expect rig.longest_wait(:accelerometer) <= 2 * second
}

test "a lag that's raised by a sample's spacing or more costs a counted gap, for that sensor alone" {
  (lag, lost) = each((29_800us, 0), (30_200us, 1), (55ms, 3), (9_995ms, 997))
  var rig = after_a_second()
  rig.set_rate(:gyroscope, :hz_100)
  if each(false, true) { rig.read(:accelerometer) }
  rig.set_lag(:accelerometer, lag)
  for _ in 0..5 { rig.wake() }
  rig.finish_after(0)
  audit = rig.audit(:accelerometer)
  expect audit.lost == lost and audit.uncounted_gaps == 0 and audit.numbers[100] == 100 + lost
  expect rig.audit(:gyroscope).lost == 0
}

test "so does a smaller raise, if the rate goes up straight after it" {
  var rig = after_a_second()
  rig.set_lag(:accelerometer, 28ms)
  rig.set_rate(:accelerometer, :hz_400)
  rig.finish_after(second)
  expect rig.audit(:accelerometer).lost == 3
}

test "time spent off makes up for a raise" {
  (off_ms, lost) = each((0, 98), (500, 48), (1_000, 0))
  var rig = after_a_second()
  rig.set_rate(:accelerometer, :off)
  rig.set_lag(:accelerometer, 1_005ms)
  rig.wire.device.sleep(off_ms * ms)
  rig.set_rate(:accelerometer, :hz_100)
  rig.finish_after(2 * second)
  expect rig.audit(:accelerometer).lost == lost
}

test "a raise that's undone before the next sample costs nothing" {
  var rig = after_a_second()
  for lag in [10s, 20ms] { rig.set_lag(:accelerometer, lag) }
  rig.finish_after(second)
  expect rig.has_no_gaps()
}

test "a reset soon after a raise is reported once, and timestamps still don't go back" {
  var rig = after_a_second()
  rig.set_lag(:accelerometer, 10s)
  rig.wire.device.brown_out()
  expect rig.wake() fails :clock_lost
  rig.set_rate(:accelerometer, :hz_100)
  for _ in 0..2 { rig.wake() }
  rig.finish_after(0)
  times = rig.audit(:accelerometer).times
  expect 0 < times[100] - times[99] <= 10 * ms + 2 * usual_error
}
