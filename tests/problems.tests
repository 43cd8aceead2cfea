// A failure names its real cause, however far the chip drifts and however slow the bus is.

import ../chip { Chip }
import ../sampleclock { Problem, Reader, Settings, Tolerance }
import ../simulator { Drift, Options }
import ./support/rig { Rig, ms, usual_error }
import ./support/setups { at_100_hz, short_queue_after_a_wakeup, slow_bus, watch_settings }
import ./support/wire { DrainPosition, at_call }

test "drift beyond the tolerance is reported, and not given wrong times" {
  var rig = short_queue_after_a_wakeup()
  rig.wire.device.set_drift(each(-31_000, 31_000))
  expect rig.wake() fails :clock_lost
  rig.wire.device.set_drift(0)
  rig.wake()
  rig.finish()
  expect rig.audit(:accelerometer).uncounted_gaps == 1 and rig.worst_error() <= usual_error
}

test "on a slow bus, a chip that stays too fast is reported as that, with a gap each time" {
  var rig = at_100_hz(watch_settings, slow_bus)
  rig.wire.device.set_drift(each(35_000, 500_000))
  for wakeups in 1..=5 {
    expect rig.wake() fails :clock_lost
    rig.read(:accelerometer)
    expect rig.audit(:accelerometer).uncounted_gaps == wakeups
  }
}

type Micros = Int where 0 <= it <= 700
type Step = set_drift(Drift) | sleep(u8) | stall(DrainPosition, u8) | drain | wake

const settings = Settings { queue_capacity: 64, worst_delay: 10ms }

test "a drain on a sound bus only fails for drift beyond the tolerance, and says so" (
  tolerance_ppm: Tolerance,
  record_us: Micros,
  steps: List<Step>,
) {
  var rig = Rig(Settings { ..settings, tolerance_ppm }, Options { record_time: record_us * 1_000 })
  rig.set_rate(:gyroscope, :hz_400)
  var has_strayed = false
  for step in steps {
    {
      match step {
        :set_drift(drift_ppm) => {
          rig.wire.device.set_drift(drift_ppm)
          has_strayed |= drift_ppm.abs() > tolerance_ppm
        }
        :sleep(millis) => rig.wire.device.sleep(Int(millis) * ms)
        :stall(position, millis) => rig.wire.plan(at_call(position, :stall_after(Int(millis) * ms)))
        :drain => rig.drain()
        :wake => rig.wake()
      }
    } catch problem {
      expect problem == :clock_lost and has_strayed
    }
  }

  // Once it's back within the tolerance, the reader recovers. Reports can go on while a restart
  // waits for timestamps that are ahead of the clock.
  rig.wire.device.set_drift(0)
  rig.wire.plan([])
  rig.wire.device.sleep(200 * ms)
  deadline = rig.wire.device.time + 100 * ms
  loop {
    rig.account_for_samples() catch :clock_lost {
      expect has_strayed and rig.wire.device.time < deadline
      continue
    }

    break
  }

  // The level only leaves room for a chip that keeps within the tolerance.
  if not has_strayed { rig.finish() }
}

test "start on a sound bus only fails for drift beyond the tolerance, and says so" (
  tolerance_ppm: Tolerance,
  record_us: Micros,
  drift_ppm: Drift,
) {
  var rig = Rig(settings, Options { record_time: record_us * 1_000 })
  rig.set_rate(:gyroscope, :hz_400)
  rig.wire.device.set_drift(drift_ppm)
  rig.wire.device.sleep_until_woken()
  with Chip = edit rig.wire.device {
    _ = Reader.start(Settings { ..settings, tolerance_ppm }) catch problem {
      expect problem == :clock_lost and drift_ppm.abs() > tolerance_ppm
      return
    }
  }

  expect rig.wire.device.rates == chip.all_off
}

test "each problem is shown as a sentence" {
  expect "{Problem.bus_fault}" == "a call on the bus failed"
  expect "{Problem.garbled}" == "the chip's records were damaged"
  expect "{Problem.clock_lost}" == "the chip's clock jumped, or drifted by more than tolerance_ppm"
  expect "{Problem.no_room}" == "the queue could overflow within worst_delay at these rates"
  expect "{Problem.too_soon}" == "a wait limit can't be shorter than worst_delay"
}
