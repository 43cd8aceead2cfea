// A reset that turns a sensor off is reported promptly, wherever in a call it comes.

import ../chip { Rates, Sensor }
import ../sampleclock { Problem, Settings }
import ../simulator { Mishap, Options }
import ./support/rig { Call, Rig, ms, rehearse, second, usual_error }
import ./support/setups {
  UsualDrift, at_100_hz, short_queue, short_queue_after_a_wakeup, watch_after_two_wakeups,
  watch_settings,
}
import ./support/wire {
  Fault, Position, at_call, at_first, at_reading, count_readings, each_call, each_failure,
  each_reset, three_calls,
}

test "a reset gives every sensor one uncounted gap, which skips one number" {
  var rig = at_100_hz()
  rig.wake()
  expect rig.audit(:accelerometer).batches == ["0 to 495"]

  rig.wire.device.brown_out()
  expect rig.wake() fails :clock_lost
  rig.set_rate(:accelerometer, :hz_100)
  rig.wake()
  expect rig.audit(:accelerometer).batches == ["0 to 495", "uncounted gap", "497 to 992"]
  expect rig.audit(each(Sensor.gyroscope, :magnetometer)).batches == ["uncounted gap"]
}

test "a reader goes on after the chip is reset" {
  var rig = short_queue_after_a_wakeup()
  rig.wire.device.sleep(200 * ms)
  rig.wire.device.brown_out()
  expect rig.wake() fails :clock_lost
  expect rig.reader.rate(:accelerometer) == :off
  rig.set_rate(:accelerometer, :hz_100)
  rig.wake()
  rig.finish()
  expect rig.audit(:accelerometer).uncounted_gaps == 1
    and rig.audit(:accelerometer).times.size > 200
  expect rig.worst_error() <= usual_error
}

test "a reset is reported even if the bus then fails" {
  var rig = short_queue_after_a_wakeup()
  rig.wire.device.brown_out()
  rig.wire.plan(at_first(:set_level, each_failure()))
  expect rig.wake() fails :clock_lost
  expect rig.wire.has_met_plan()
  rig.set_rate(:accelerometer, :hz_100)
  rig.wake(99 * ms)
  rig.finish()
  expect rig.audit(:accelerometer).uncounted_gaps == 1 and rig.wire.device.dropped == 0
}

test "a reset is noticed even when the counter happens to look right" {
  var rig = Rig(short_queue)
  rig.set_rate(:accelerometer, :hz_400)
  rig.wire.device.sleep(5 * ms)
  rig.wire.device.brown_out()
  expect rig.wake() fails :clock_lost
  rig.finish()
}

test "turning the last sensor off isn't taken for a reset, though the change's marks are lost" {
  var rig = at_100_hz()

  // The second read of the queue is the one that follows the change.
  rig.wire.plan([Fault { kind: :read_queue, position: 1, mishap: :reply_lost }])
  expect rig.set_rate(:accelerometer, :off) fails :bus_fault
  expect rig.wire.device.rates == chip.all_off and rig.wire.device.queued() == 0

  // The next burst has one regular mark on the tick of its closing mark, or two on earlier ticks.
  rig.wire.device.sleep(each(1_280 * ms, 3 * second) - rig.wire.device.time)
  expect rig.drain() succeeds
}

test "a restart waits until timestamps wouldn't go back" {
  // With such a coarse clock, a fast chip's timestamps get 100 ms ahead of a fresh estimate.
  options = Options { first_counter: 1_000_000, drift_ppm: 25_000 }
  var rig = Rig(Settings { ..short_queue, clock_step: 200ms }, options)
  rig.wire.device.sleep(10 * second)
  rig.set_rate(:accelerometer, :hz_400)
  rig.wire.device.sleep(20 * ms)
  rig.drain()
  rig.wire.device.brown_out()
  for _ in 0..3 { expect rig.drain() fails :clock_lost }
  rig.wire.device.sleep(100 * ms)
  expect rig.drain() fails :clock_lost
  rig.set_rate(:accelerometer, :hz_400)
  rig.wake()
  rig.finish()
}

// Whether a call says :clock_lost, or its retry does if it fails another way.
fn Rig.is_told_by(edit self, call: Call, faults: [Fault]) -> Bool {
  for plan in [copy faults, []] {
    @wire.plan(plan)
    @make(call) catch problem {
      if problem != :clock_lost { continue }
      @wire.plan([])
      return true
    }

    break
  }

  @wire.plan([])
  false
}

fn Rig.expect_recovery(edit self, call: Call, faults: [Fault]) {
  if not @is_told_by(call, faults) { expect @wake() fails :clock_lost }
  reset_at = @wire.device.cut_off_at else panic("the call never met its reset")
  expect @wire.device.time - reset_at <= 1_400 * ms

  // The rig checks that the new samples are later than the old ones.
  @set_rate(:accelerometer, :hz_100)
  @read(:accelerometer)
  expect @audit(:accelerometer).is_in_uncounted_gap
  @wake()
  expect not @audit(:accelerometer).is_in_uncounted_gap and @worst_error() <= ms
  @finish()
}

fn woken_watch(delay: Size = 0, is_level_in_doubt: Bool = false) -> Rig {
  var rig = watch_after_two_wakeups()
  if is_level_in_doubt { rig.put_level_in_doubt() }
  rig.wire.device.sleep_until_woken(delay)
  rig
}

test "a reset just before a drain sets the level is reported within 1.4 s" {
  var rig = woken_watch(is_level_in_doubt: true)
  rig.expect_recovery(:drain, at_first(:set_level, :reset_before))
}

test "a reset just before the level is set isn't hidden by a flipped bit in the next reading" {
  var rig = woken_watch(is_level_in_doubt: true)
  damage = at_reading(count_readings(three_calls), :misread(1 << 20))
  rig.expect_recovery(:drain, at_first(:set_level, :reset_before) + damage)
}

// Tries a reset just before and just after each of its calls on the bus.
fn expect_recovery_anywhere_in(call: Call, set_up: fn() -> Rig fails Problem) {
  var rig = set_up()
  rig.expect_recovery(call, at_call(each_call(rehearse(set_up(), call)), each_reset()))
}

test "a reset anywhere in a drain is reported within 1.4 s" {
  is_level_in_doubt = each(false, true)
  expect_recovery_anywhere_in(:drain, () => woken_watch(0, is_level_in_doubt))
}

test "a reset anywhere in a drain that finds an overflow is reported within 1.4 s" {
  expect_recovery_anywhere_in(:drain, () => woken_watch(second))
}

test "a reset anywhere in set_rate is reported within 1.4 s" {
  expect_recovery_anywhere_in(:set_rate(:gyroscope, :hz_100), watch_after_two_wakeups)
}

test "a reset anywhere in set_wait_limit is reported within 1.4 s" {
  expect_recovery_anywhere_in(:set_wait_limit(:accelerometer, 250ms), watch_after_two_wakeups)
}

test "a reset anywhere in set_lag is reported within 1.4 s" {
  expect_recovery_anywhere_in(:set_lag(:accelerometer, 20ms), watch_after_two_wakeups)
}

// The counter is at about `counter` as the call begins. Near zero, a reset hardly moves it.
data Scene {
  rates: Rates,
  drift_ppm: UsualDrift = 0,
  call_us: u8,
  record_us: u8,
  counter: i32,
  is_level_in_doubt: Bool = false,
  has_limit: Bool = false,
}

fn Scene.start(self) -> Rig {
  ticks = chip.ticks_per_second * 1_000_000 / (1_000_000 - @drift_ppm)
  options = Options {
    drift_ppm: @drift_ppm,
    first_counter: u32.wrap(Int(@counter) - ticks),
    call_time: Int(@call_us) * 1_000,
    record_time: Int(@record_us) * 1_000,
  }

  var rig = Rig(Settings { queue_capacity: 64, worst_delay: 1ms }, options)
  rig.wire.device.sleep(800 * ms)
  for sensor in Sensor.all { rig.set_rate(sensor, @rates[Int(sensor)]) }
  if @has_limit { rig.set_wait_limit(:accelerometer, 50ms) }
  if @is_level_in_doubt and @rates != chip.all_off and @rates[2] != :hz_12800 {
    rig.put_level_in_doubt()
  }

  rig.wire.device.sleep(second - rig.wire.device.time)
  rig
}

fn Rig.expect_report_if_cut_off(edit self, call: Call, faults: [Fault]) {
  is_told = @is_told_by(call, faults)
  reset_at = @wire.device.cut_off_at else return
  if is_told { return }

  // The first mark comes after 1.28 s, or 3% more. A call that's held up can outlast that.
  deadline = max(reset_at + 1_319 * ms, @wire.device.time)
  @wire.device.sleep_until_woken()
  expect @wire.device.time <= deadline
  expect @drain() fails :clock_lost
}

fn Scene.expect_every_reset_reported(self, call: Call, stalls: [Fault] = []) {
  for position in 0..rehearse(@start(), call, stalls).size {
    for reset in [Mishap.reset_before, :reset_after] {
      var rig = @start()
      rig.expect_report_if_cut_off(call, stalls + at_call(position, reset))
    }
  }
}

test "any reset that turns a sensor off is reported by the chip's first mark" (
  scene: Scene,
  call: Call,
  stall: (Position, u8)?,
) {
  var stalls = List<Fault>()
  if stall is some((at, millis)) { stalls = at_call(at, :stall_before(Int(millis) * ms)) }
  scene.expect_every_reset_reported(call, stalls)
}

test "a reset is reported on a bus that's too slow for prompt readings, with the level in doubt" {
  scene = Scene {
    rates: [:off, :off, :hz_12_5],
    call_us: 251,
    record_us: 0,
    counter: 0,
    is_level_in_doubt: true,
  }

  scene.expect_every_reset_reported(:drain)
}

test "a reset that comes just as the counter wraps is reported by the chip's first mark" {
  call = each(
    Call.drain,
    :set_rate(:gyroscope, :hz_100),
    :set_rate(:accelerometer, :hz_200),
    :set_rate(:accelerometer, :off),
    :set_wait_limit(:accelerometer, 250ms),
  )

  (is_level_in_doubt, has_limit) = each((false, false), (true, false), (false, true))
  for counter in -40..=4 {
    scene = Scene {
      rates: [:hz_100, :off, :off],
      call_us: 40,
      record_us: 30,
      counter: i32(counter),
      is_level_in_doubt,
      has_limit,
    }

    scene.expect_every_reset_reported(call)
  }
}

test "a reset that goes unnoticed as the first sensor is turned on doesn't leave the level at 1" {
  // The counter is still so near zero that a reset passes for drift.
  options = Options { call_time: 1_000 }
  turn_on = Call.set_rate(:accelerometer, :hz_100)
  position = each_call(rehearse(Rig(watch_settings, options), turn_on))
  var rig = Rig(watch_settings, options)
  if rig.is_told_by(turn_on, at_call(position, each_reset())) { return }
  if rig.wire.device.cut_off_at is none { expect rig.wire.device.wakeup_level == 489 }
}
