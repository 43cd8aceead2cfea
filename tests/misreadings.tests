// One damaged reading of the counter in a call leaves every sample within 1 ms of the truth.

import ./rig { after_two_wakeups, at_call, ms }

test "bit 9 or 10 flipped in a drain's first reading misdates nothing" {
  var rig = after_two_wakeups()
  rig.device.plan(at_call(1, :misread(u32(1 << each(10, 9)))))
  rig.wake() catch _ {}
  for _ in 0..3 {
    rig.wake() catch _ {}
  }

  rig.wake()
  rig.finish()
  expect rig.worst_error() <= ms
}
