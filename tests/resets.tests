// A reset that turns a sensor off is reported promptly, wherever in a call it comes.

import ../chip { Rate, Sensor }
import ../sampleclock { Settings }
import ../simulator { Mishap, Options }
import ./rig { Rig, at_call, level_call, ms }

fn after_two_wakeups() -> Rig {
  options = Options { drift_ppm: 20_000, call_time: 100_000, record_time: 157_500 }
  var rig = Rig(Settings { queue_capacity: 512, worst_delay: 200ms }, options)
  rig.set_rate(:accelerometer, :hz_100)
  for _ in 0..2 { rig.wake() }
  rig
}

type Call = drain | set_rate(Sensor, Rate)

fn Rig.make(edit self, call: Call) {
  match call {
    :drain => @drain()
    :set_rate(sensor, rate) => @set_rate(sensor, rate)
  }
}

// Whether a call says :clock_lost, or its retry does if it fails another way.
fn Rig.is_told_by(edit self, call: Call, mishaps: [Mishap]) -> Bool {
  for plan in [copy mishaps, []] {
    @device.plan(plan)
    @make(call) catch problem {
      if problem != :clock_lost { continue }
      @device.plan([])
      return true
    }

    break
  }

  @device.plan([])
  false
}

fn Rig.expect_recovery(edit self, call: Call, mishaps: [Mishap]) {
  if not @is_told_by(call, mishaps) { expect @wake() fails :clock_lost }
  reset_at = @device.cut_off_at else panic("the call never met its reset")
  expect @device.time - reset_at <= 1_400 * ms

  // The rig checks that the new samples are later than the old ones.
  @set_rate(:accelerometer, :hz_100)
  @read(:accelerometer)
  expect @audit(:accelerometer).is_in_uncounted_gap
  @wake()
  expect not @audit(:accelerometer).is_in_uncounted_gap and @worst_error() <= ms
  @finish()
}

test "a reset just before a drain sets the level is reported within 1.4 s" {
  var rig = after_two_wakeups()
  rig.device.sleep_until_woken()
  rig.expect_recovery(:drain, at_call(level_call, :reset_before))
}

test "so is a reset just before or after any call of a drain" {
  var rig = after_two_wakeups()
  rig.device.sleep_until_woken()
  rig.expect_recovery(:drain, at_call(each(0..3), each(Mishap.reset_before, :reset_after)))
}

test "so is a reset just before or after any call of set_rate" {
  var rig = after_two_wakeups()
  mishaps = at_call(each(0..10), each(Mishap.reset_before, :reset_after))
  rig.expect_recovery(:set_rate(:gyroscope, :hz_100), mishaps)
}
