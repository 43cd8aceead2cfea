// A call on the bus fails. counter_faults.tests has the readings that are tried again.

import ./support/rig { Call, ms, rehearse, usual_error }
import ./support/setups { short_queue_after_a_wakeup }
import ./support/wire { each_call, each_failure, failing_at, level_calls, three_calls }

test "a failed drain costs at most its own burst, which is counted" {
  var rig = short_queue_after_a_wakeup()
  sets_level = each(false, true)
  if sets_level { rig.put_level_in_doubt() }
  calls = if sets_level { three_calls + level_calls } else { three_calls }
  position = each_call(calls)
  mishap = each_failure()
  rig.wire.device.sleep(495_500_000)
  rig.wire.plan(failing_at(position, mishap))
  expect rig.drain() fails :bus_fault
  rig.wire.plan([])
  rig.finish()

  is_burst_lost = if calls[position] == :read_queue {
    mishap == :reply_lost
  } else {
    position < three_calls.size
  }

  expect rig.audit(:accelerometer).lost == if is_burst_lost { 50 } else { 0 }
  expect rig.audit(:accelerometer).uncounted_gaps == 0 and rig.worst_error() <= usual_error
}

test "the level stays safe wherever a rate change fails" {
  var rig = short_queue_after_a_wakeup()
  change = Call.set_rate(:accelerometer, :hz_800)
  rig.wire.plan(
    failing_at(each_call(rehearse(short_queue_after_a_wakeup(), change)), each_failure())
  )
  expect rig.make(change) fails :bus_fault
  rig.wire.plan([])
  for _ in 0..2 { rig.wake(99 * ms) }
  rig.finish()
  expect rig.wire.device.dropped == 0 and rig.worst_error() <= usual_error
}
