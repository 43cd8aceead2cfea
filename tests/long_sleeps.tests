// A sleep of many wraps of the counter is counted rightly, or else refused.

import ../simulator { Options }
import ./support/audit
import ./support/rig { Rig, ms, second, usual_error }
import ./support/setups { half_queue, watch_settings }
import ./support/wire { at_first }

const hour = 3_600 * second
const day = 24 * hour

test "a sleep of more than a wrap of the counter is counted" {
  var rig = Rig(half_queue, Options { drift_ppm: 25_000 })
  rig.set_rate(:magnetometer, :hz_0_78)
  rig.wake(50 * hour)
  rig.finish()
  expect rig.audit(:magnetometer).lost > 140_000 and rig.worst_error() <= usual_error
}

fn after_sleeping(time: Int, drift_ppm: Int) -> Rig {
  var rig = Rig(watch_settings, Options { drift_ppm })
  rig.set_rate(:accelerometer, :hz_0_78)
  rig.wire.device.sleep(time)
  rig
}

test "a sleep that several numbers of wraps fit restarts the clock" {
  set_time_limit(120s)
  (days, drift_ppm) = each((40, 29_000), (40, -29_000), (80, 0))
  var rig = after_sleeping(days * day, drift_ppm)
  expect rig.drain() fails :clock_lost
  rig.read(:accelerometer)
  audit = rig.audit(:accelerometer)
  expect audit.uncounted_gaps == 1 and audit.lost == 0 and audit.times.is_empty()

  rig.wake()
  expect rig.audit(:accelerometer).times.size > 0 and rig.worst_error() <= ms
}

test "a sleep that one number of wraps fits is counted" {
  set_time_limit(120s)
  (days, drift_ppm, lost) = each((30, 29_000, 2_085_222), (40, 0, 2_699_744))
  var rig = after_sleeping(days * day, drift_ppm)
  rig.drain()
  rig.read(:accelerometer)
  audit = rig.audit(:accelerometer)
  expect audit.uncounted_gaps == 0 and audit.lost == lost and audit.times.size == 256
  expect rig.worst_error() <= ms
}

test "a sleep of about a wrap in the middle of a drain isn't counted as before its burst" {
  var rig = after_sleeping(60 * second, 0)

  // After the second of these, only the burst's older marks are a wrap behind the counter.
  rig.wire.plan(at_first(:read_queue, :stall_after(each(50 * hour, 167_750 * second))))
  expect rig.drain() fails :clock_lost
  rig.finish()
  expect rig.audit(:accelerometer).uncounted_gaps == 0 and rig.worst_error() <= ms
}

test "a sleep of 32 days is counted at any drift, and one of 33 may not be" {
  set_time_limit(120s)
  (days, drift_ppm) = each((32, -30_000), (32, 0), (32, 30_000), (33, -30_000), (33, 30_000))
  var rig = after_sleeping(days * day, drift_ppm)
  if days == 32 { rig.drain() } else { expect rig.drain() fails :clock_lost }
  rig.finish()
  expect rig.audit(:accelerometer).uncounted_gaps == days - 32 and rig.worst_error() <= ms
}
