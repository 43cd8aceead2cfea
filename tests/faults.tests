import ../chip { Chip }
import ../sampleclock { Reader, Settings }
import ../simulator { Options }
import ./support/rig { Call, Rig, ms, rehearse, second, usual_error }
import ./support/setups { at_100_hz, slow_bus, usual_settings, watch_settings }
import ./support/wire { at_first, each_call, each_failure, failing_at, level_calls, three_calls }

const settings = Settings { ..usual_settings, queue_capacity: 128 }

fn running() -> Rig {
  var rig = at_100_hz(settings, Options { drift_ppm: 9_000, first_counter: 1_000_000 })
  rig.wake()
  rig
}

test "a failed drain costs at most its own burst, which is counted" {
  var rig = running()
  sets_level = each(false, true)
  if sets_level { rig.put_level_in_doubt() }
  calls = if sets_level { three_calls + level_calls } else { three_calls }
  position = each_call(calls)
  mishap = each_failure()
  rig.wire.device.sleep(495_500_000)
  rig.wire.plan(failing_at(position, mishap))
  expect rig.drain() fails :bus_fault
  rig.wire.plan([])
  rig.finish()

  is_burst_lost = if calls[position] == :read_queue {
    mishap == :reply_lost
  } else {
    position < three_calls.size
  }

  expect rig.audit(:accelerometer).lost == if is_burst_lost { 50 } else { 0 }
  expect rig.audit(:accelerometer).uncounted_gaps == 0 and rig.worst_error() <= usual_error
}

test "the level stays safe wherever a rate change fails" {
  var rig = running()
  change = Call.set_rate(:accelerometer, :hz_800)
  rig.wire.plan(failing_at(each_call(rehearse(running(), change)), each_failure()))
  expect rig.make(change) fails :bus_fault
  rig.wire.plan([])
  for _ in 0..2 { rig.wake(99 * ms) }
  rig.finish()
  expect rig.wire.device.dropped == 0 and rig.worst_error() <= usual_error
}

test "a rate change whose marks overflow leaves an uncounted gap" {
  var rig = running()
  rig.wire.plan(at_first(:set_rate, :stall_after(2 * second)))
  rig.set_rate(:accelerometer, :hz_400)
  rig.finish()
  expect rig.audit(:accelerometer).uncounted_gaps == 1 and rig.audit(:gyroscope).uncounted_gaps == 0
  expect rig.worst_error() <= usual_error
}

test "a reader goes on after the chip is reset" {
  var rig = running()
  rig.wire.device.sleep(200 * ms)
  rig.wire.device.brown_out()
  expect rig.wake() fails :clock_lost
  expect rig.reader.rate(:accelerometer) == :off
  rig.set_rate(:accelerometer, :hz_100)
  rig.wake()
  rig.finish()
  expect rig.audit(:accelerometer).uncounted_gaps == 1
    and rig.audit(:accelerometer).times.size > 200
  expect rig.worst_error() <= usual_error
}

test "a reset is reported even if the bus then fails" {
  var rig = running()
  rig.wire.device.brown_out()
  rig.wire.plan(at_first(:set_level, each_failure()))
  expect rig.wake() fails :clock_lost
  expect rig.wire.has_met_plan()
  rig.set_rate(:accelerometer, :hz_100)
  rig.wake(99 * ms)
  rig.finish()
  expect rig.audit(:accelerometer).uncounted_gaps == 1 and rig.wire.device.dropped == 0
}

test "a restart waits until timestamps wouldn't go back" {
  // With such a coarse clock, a fast chip's timestamps get 100 ms ahead of a fresh estimate.
  options = Options { first_counter: 1_000_000, drift_ppm: 25_000 }
  var rig = Rig(Settings { ..settings, clock_step: 200ms }, options)
  rig.wire.device.sleep(10 * second)
  rig.set_rate(:accelerometer, :hz_400)
  rig.wire.device.sleep(20 * ms)
  rig.drain()
  rig.wire.device.brown_out()
  for _ in 0..3 { expect rig.drain() fails :clock_lost }
  rig.wire.device.sleep(100 * ms)
  expect rig.drain() fails :clock_lost
  rig.set_rate(:accelerometer, :hz_400)
  rig.wake()
  rig.finish()
}

test "drift beyond the tolerance is reported, and not given wrong times" {
  var rig = running()
  rig.wire.device.set_drift(each(-31_000, 31_000))
  expect rig.wake() fails :clock_lost
  rig.wire.device.set_drift(0)
  rig.wake()
  rig.finish()
  expect rig.audit(:accelerometer).uncounted_gaps == 1 and rig.worst_error() <= usual_error
}

test "on a slow bus too, a chip that stays too fast is reported as that, with a gap each time" {
  var rig = at_100_hz(watch_settings, slow_bus)
  rig.wire.device.set_drift(each(35_000, 500_000))
  for wakeups in 1..=5 {
    expect rig.wake() fails :clock_lost
    rig.read(:accelerometer)
    expect rig.audit(:accelerometer).uncounted_gaps == wakeups
  }
}

test "starting again takes over a chip that's running" {
  var rig = running()
  rig.wire.device.sleep(200 * ms)
  var reader = with Chip = edit rig.wire.device { Reader.start(settings) }
  expect rig.wire.device.rates == chip.all_off
  with Chip = edit rig.wire.device { reader.drain() }
  reader.read(:accelerometer, _ => panic("nothing was sampled for this reader"))
}

test "a reset is noticed even when the counter happens to look right" {
  var rig = Rig(settings)
  rig.set_rate(:accelerometer, :hz_400)
  rig.wire.device.sleep(5 * ms)
  rig.wire.device.brown_out()
  expect rig.wake() fails :clock_lost
  rig.finish()
}

test "a reset that moves an idle chip's counter by a few ticks is reported once" {
  var rig = Rig(settings, Options { drift_ppm: -29_998 })
  rig.wire.device.sleep(20_000)
  rig.wire.device.brown_out()
  rig.wire.device.sleep(2 * second)
  var reports = 0
  for _ in 0..50 {
    rig.drain() catch :clock_lost { reports += 1 }
  }

  expect reports == 1
}
