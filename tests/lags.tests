// Filter lags. The rig measures each timestamp against the lag that its sample should have.

import ../chip { Rate, Rates, Sensor }
import ../sampleclock { Lag, Problem, Sample, Settings, SleepBounds }
import ../simulator { Mishap, Options }
import ./support/audit
import ./support/rig { Call, Rig, ms, rehearse, second, usual_error }
import ./support/setups { UsualDrift, usual_settings }
import ./support/wire { DrainPosition, at_call, each_call, each_failure, failing_at }

fn lagging(lag: Lag) -> Rig {
  var rig = Rig(usual_settings)
  rig.set_lag(:accelerometer, lag)
  rig.set_rate(:accelerometer, :hz_100)
  rig
}

// The accelerometer has 100 samples in the chip's queue, with a lag of 20 ms.
fn after_a_second() -> Rig {
  var rig = lagging(20ms)
  rig.wire.device.sleep(second)
  rig
}

fn Rig.finish_after(edit self, time: Size) {
  @wire.device.sleep(time)
  @drain()
  @finish()
  expect @worst_error() <= usual_error
}

test "a lag is 0 at first, and can only be from 0 to 10 s" {
  expect Rig(usual_settings).reader.lag(each(Sensor.all)) == 0s
  expect Lag.of(each(0s, 1us, 10s)) is not none
  expect Lag.of(each(-1us, 10s + 1us)) is none
}

fn fifty_wakeups(drift_ppm: Int, accelerometer: Lag, gyroscope: Lag) -> Rig {
  var rig = Rig(usual_settings, Options { drift_ppm })
  rig.set_lag(:accelerometer, accelerometer)
  rig.set_lag(:gyroscope, gyroscope)
  for sensor in Sensor.all { rig.set_rate(sensor, :hz_100) }
  for _ in 0..50 { rig.wake() }
  expect rig.has_no_gaps() and rig.worst_error() <= usual_error
  rig
}

test "each sensor's timestamps move by exactly its own lag, at either end of the tolerance" {
  drift_ppm = each(-30_000, 30_000)
  lagged = fifty_wakeups(drift_ppm, 20ms, 3ms)
  plain = fifty_wakeups(drift_ppm, 0s, 0s)
  expect Sensor.all.map(sensor => lagged.reader.lag(sensor)) == [20ms, 3ms, 0s]
  for i, lag_ns in [20_000_000, 3_000_000, 0] {
    audit = lagged.audit(Sensor.all[i])
    expected = plain.audit(Sensor.all[i])
    expect audit.times.size > 7_000 and audit.times == expected.times.map(time => time - lag_ns)
    expect audit.numbers == expected.numbers and audit.true_times == expected.true_times
  }
}

test "a timestamp can be negative" {
  var rig = lagging(10s)
  rig.wake()
  audit = rig.audit(:accelerometer)
  expect audit.true_times[0] == 10 * ms and (audit.times[0] + 9_990 * ms).abs() <= usual_error
}

test "samples from before a change keep the old lag, though they haven't been read" {
  (lag, odd_step) = each((5ms, 25 * ms), (22ms, 8 * ms))
  var rig = after_a_second()
  rig.set_lag(:accelerometer, lag)
  rig.finish_after(second)
  times = rig.audit(:accelerometer).times
  expect rig.has_no_gaps() and times.size == 200
  for i in 1..200 {
    step = if i == 100 { odd_step } else { 10 * ms }
    expect (times[i] - times[i - 1] - step).abs() <= 2 * usual_error
  }
}

test "setting a lag drains the queue, even if the lag is the same or its sensor is off" {
  var rig = after_a_second()
  rig.set_lag(each(Sensor.all), 20ms)
  rig.read(:accelerometer)
  expect rig.wire.device.queued() == 0 and rig.audit(:accelerometer).times.size == 100
}

test "wherever setting a lag fails, the old one stays" {
  var rig = after_a_second()
  call = Call.set_lag(:accelerometer, 5ms)
  rig.wire.plan(failing_at(each_call(rehearse(after_a_second(), call)), each_failure()))
  expect rig.make(call) fails :bus_fault
  rig.wire.plan([])
  expect rig.reader.lag(:accelerometer) == 20ms
  rig.finish_after(second)
}

test "a lag lasts through an overflow and a reset" {
  var rig = lagging(20ms)
  for delay in [0, 2 * second] { rig.wake(delay) }
  expect rig.audit(:accelerometer).lost > 0 and rig.audit(:accelerometer).uncounted_gaps == 0
  delivered = rig.audit(:accelerometer).times.size

  rig.wire.device.brown_out()
  expect rig.wake() fails :clock_lost
  rig.set_rate(:accelerometer, :hz_100)
  expect rig.reader.lag(:accelerometer) == 20ms
  rig.finish_after(second)
  expect rig.audit(:accelerometer).times.size == delivered + 100
}

test "the level, the sleep's bounds and a sample's wait don't depend on the lag" {
  var rig = lagging(each(0s, 5s))
  rig.set_wait_limit(:accelerometer, 2s)
  expect rig.wire.device.wakeup_level == 186
  expect rig.reader.sleep_bounds() == SleepBounds { shortest: 1_775_100us, longest: 1_905_500us }
  for _ in 0..10 { rig.wake() }
  expect rig.longest_wait(:accelerometer) <= 2 * second
}

test "a lag that's raised by a sample's spacing or more costs a counted gap, for that sensor alone" {
  (lag, lost) = each((29_800us, 0), (30_200us, 1), (55ms, 3), (9_995ms, 997))
  var rig = after_a_second()
  rig.set_rate(:gyroscope, :hz_100)
  if each(false, true) { rig.read(:accelerometer) }
  rig.set_lag(:accelerometer, lag)
  for _ in 0..5 { rig.wake() }
  rig.finish_after(0)
  audit = rig.audit(:accelerometer)
  expect audit.lost == lost and audit.uncounted_gaps == 0 and audit.numbers[100] == 100 + lost
  expect rig.audit(:gyroscope).lost == 0
}

test "a small raise of a lag costs a counted gap, if the rate goes up straight after it" {
  var rig = after_a_second()
  rig.set_lag(:accelerometer, 28ms)
  rig.set_rate(:accelerometer, :hz_400)
  rig.finish_after(second)
  expect rig.audit(:accelerometer).lost == 3
}

test "time spent off makes up for a raise" {
  (off_ms, lost) = each((0, 98), (500, 48), (1_000, 0))
  var rig = after_a_second()
  rig.set_rate(:accelerometer, :off)
  rig.set_lag(:accelerometer, 1_005ms)
  rig.wire.device.sleep(off_ms * ms)
  rig.set_rate(:accelerometer, :hz_100)
  rig.finish_after(2 * second)
  expect rig.audit(:accelerometer).lost == lost
}

test "a raise that's undone before the next sample costs nothing" {
  var rig = after_a_second()
  for lag in [10s, 20ms] { rig.set_lag(:accelerometer, lag) }
  rig.finish_after(second)
  expect rig.has_no_gaps()
}

test "a reset soon after a raise is reported once, and timestamps still don't go back" {
  var rig = after_a_second()
  rig.set_lag(:accelerometer, 10s)
  rig.wire.device.brown_out()
  expect rig.wake() fails :clock_lost
  rig.set_rate(:accelerometer, :hz_100)
  for _ in 0..2 { rig.wake() }
  rig.finish_after(0)
  times = rig.audit(:accelerometer).times
  expect 0 < times[100] - times[99] <= 10 * ms + 2 * usual_error
}

// The rest is a generated session, beside a twin that only drains wherever the first sets a lag.

type Trouble = stall(u8) | refused | reply_lost | reset | misread(u32)

type Step =
  | sleep(u8)
  | wake
  | read(Sensor)
  | set_rate(Sensor, Rate)
  | set_wait_limit(Sensor, spare_ms: u8)
  | set_lag(Sensor, Lag)
  | set_short_lag(Sensor, micros: u16)
  | plan(DrainPosition, Trouble)

fn Trouble.mishap(self) -> Mishap {
  match self {
    :stall(millis) => :stall_after(Int(millis) * ms)
    :refused => :refused
    :reply_lost => :reply_lost
    :reset => :reset_before
    :misread(bits) => :misread(bits)
  }
}

fn Step.new_lag(self) -> (Sensor, Lag)? {
  match self {
    :set_lag(sensor, lag) => (sensor, lag)
    :set_short_lag(sensor, micros) => (sensor, 1us * micros)
    else => none
  }
}

fn Rig.attempt(edit self, step: Step, sets_lags: Bool) -> Problem? {
  {
    match step {
      :sleep(millis) => @wire.device.sleep(Int(millis) * ms)
      :wake => {
        @wire.device.sleep_until_woken()
        @drain()
      }
      :read(_) => {}
      :set_rate(sensor, rate) => @set_rate(sensor, rate)
      :set_wait_limit(sensor, spare_ms) => @set_wait_limit(sensor, 1ms * (1 + Int(spare_ms)))
      :set_lag(_, _) | :set_short_lag(_, _) => {
        if sets_lags and step.new_lag() is some((sensor, lag)) {
          @set_lag(sensor, lag)
        } else {
          @drain()
        }
      }
      :plan(position, trouble) => @wire.plan(at_call(position, trouble.mishap()))
    }
  } catch problem {
    return problem
  }

  none
}

fn Rig.unread(edit self, sensor: Sensor) -> List<Sample> {
  var unread = List<Sample>()
  @reader.read(sensor, batch => {
    if batch is :samples(samples) { unread.extend(samples) }
  })

  unread
}

// What an application would work out by hand for one sensor, reading the twin after every call.
type ByHand { lag: Lag = 0s, samples: List<Sample> = [] }

fn ByHand.add(edit self, sample: Sample) {
  time = sample.time - @lag.micros() * 1_000
  if @samples.last() is some(last) and time <= last.time { return }
  @samples.push(Sample { ..sample, time })
}

test "whatever happens, lags only move timestamps and leave out those that wouldn't increase" (
  drift_ppm: UsualDrift,
  first_counter: u32,
  record_us: u8,
  rates: Rates,
  steps: List<Step>,
) {
  // The two aren't read at the same times, so the rings mustn't fill. A call reads at most five
  // queues.
  ring_capacity = 5 * 64 * (steps.size + 4)
  settings = Settings { queue_capacity: 64, worst_delay: 1ms, ring_capacity }
  options = Options { drift_ppm, first_counter, record_time: Int(record_us) * 1_000 }
  var rig = Rig(settings, options), twin = Rig(settings, options)
  var delivered = List.filled(3, List<Sample>()), expected = List.filled(3, ByHand {})
  opening = Sensor.all.map(sensor => Step.set_rate(sensor, rates[Int(sensor)]))
  for step in opening + steps + [Step.wake] {
    problem = rig.attempt(step, sets_lags: true)
    expect problem == twin.attempt(step, sets_lags: false)
    expect rig.wire.traffic == twin.wire.traffic
      and rig.reader.sleep_bounds() == twin.reader.sleep_bounds()
    for i, sensor in Sensor.all {
      for sample in twin.unread(sensor) { expected[i].add(sample) }
    }

    if problem is none and step.new_lag() is some((sensor, lag)) { expected[Int(sensor)].lag = lag }
    expect Sensor.all.all(sensor => rig.reader.lag(sensor) == expected[Int(sensor)].lag)
    if step is :read(sensor) { delivered[Int(sensor)] += rig.unread(sensor) }
  }

  for i, sensor in Sensor.all {
    expect delivered[i] + rig.unread(sensor) == expected[i].samples
  }
}
