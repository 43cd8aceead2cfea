// One failed reading of the counter, alone, never costs a sample.

import ../sampleclock { Settings }
import ../simulator { Mishap }
import ./rig { Rig, at_call, usual_error }

fn after_a_wakeup() -> Rig {
  var rig = Rig(Settings { queue_capacity: 512, worst_delay: 100ms })
  rig.set_rate(:accelerometer, :hz_100)
  rig.wake()
  rig
}

test "a wakeup delivers its whole burst, though either reading fails" {
  var rig = after_a_wakeup()
  earlier = rig.audit(:accelerometer).times.size
  rig.device.plan(at_call(each(1, 2), each(Mishap.refused, :reply_lost)))
  rig.wake()
  expect rig.audit(:accelerometer).times.size == earlier + 495
  for _ in 0..3 { rig.wake() }
  rig.finish()
  expect rig.has_no_gaps() and rig.worst_error() <= usual_error
}

test "if every reading fails, the burst is a counted gap" {
  var rig = after_a_wakeup()
  rig.device.plan(at_call(1, :refused, count: 100))
  expect rig.wake() fails :bus_fault
  rig.device.plan([])
  rig.wake()
  expect rig.audit(:accelerometer).lost == 495 and rig.audit(:accelerometer).uncounted_gaps == 0
}
