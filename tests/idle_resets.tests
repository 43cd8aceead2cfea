// Once a sensor has been turned on, an earlier reset with every sensor off costs nothing.

import ../sampleclock { Settings }
import ../simulator { Options }
import ./rig { Rig, ms, usual_error }

const settings = Settings { queue_capacity: 512, worst_delay: 100ms }

fn Rig.expect_harmless_reset(edit self) {
  @device.brown_out()
  @device.sleep(100 * ms)
  @set_rate(:accelerometer, :hz_100) catch _ { @set_rate(:accelerometer, :hz_100) }
  for _ in 0..100 { @wake() }
  @finish()
  expect @audit(:accelerometer).times.size == @device.history(:accelerometer).size
}

test "a reset that hides in a step of the processor's clock fails no wakeup" {
  var rig = Rig(
    Settings { ..settings, tolerance_ppm: 50, clock_step: 1ms },
    Options { drift_ppm: -45, clock_step: ms },
  )

  rig.device.sleep(ms)
  rig.expect_harmless_reset()
  expect rig.worst_error() <= usual_error - 31_000 + ms
}

test "nor does one that passes for drift" {
  options = Options {
    drift_ppm: -30_000,
    call_time: 160_000,
    first_counter: 0xffff_ffec,
    clock_step: 30_518,
  }

  var rig = Rig(settings, options)
  rig.expect_harmless_reset()
  expect rig.worst_error() <= usual_error - 20_000 + options.call_time
}
