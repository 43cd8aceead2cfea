// Generated sessions. The rig checks every value, timestamp and gap against the chip's history.

import ../chip { Rate, Sensor }
import ../sampleclock { Settings }
import ../simulator { Mishap, Options }
import ./rig { Rig, ms, usual_error }

type Drift = Int where -30_000 <= it <= 30_000
type Capacity = Int where 8 <= it <= 100
type Millis = Int where 0 <= it <= 1_500
type Share = Int where 0 <= it <= 100
type Hitch = smooth | stall_before(u8) | stall_after(u8) | refused | reply_lost

type Step =
  | sleep(Millis)
  | drain
  | read(Sensor)
  | set_rate(Sensor, Rate)
  | plan([Hitch; 8])
  | set_drift(Drift)
  | brown_out

fn Hitch.mishap(self) -> Mishap {
  match self {
    :smooth => :smooth
    :stall_before(millis) => :stall_before(Int(millis) * ms)
    :stall_after(millis) => :stall_after(Int(millis) * ms)
    :refused => :refused
    :reply_lost => :reply_lost
  }
}

fn Rig.perform(edit self, step: Step) {
  match step {
    :sleep(millis) => @device.sleep(millis * ms)
    :drain => @drain()
    :read(sensor) => @read(sensor)
    :set_rate(sensor, rate) => @set_rate(sensor, rate)
    :plan(hitches) => @device.plan(hitches.map(hitch => hitch.mishap()))
    :set_drift(drift_ppm) => @device.set_drift(drift_ppm)
    :brown_out => @device.brown_out()
  }
}

test "whatever happens, each sample is delivered in order or is in a gap" (
  queue_capacity: Capacity,
  ring_capacity: Capacity,
  first_counter: u32,
  drift_ppm: Drift,
  steps: List<Step>,
) {
  settings = Settings { queue_capacity, ring_capacity, worst_delay: 10ms }
  var rig = Rig(settings, Options { first_counter, drift_ppm })
  rig.set_rate(:gyroscope, :hz_100)
  var is_clock_disturbed = false, has_met_trouble = false
  for step in steps {
    is_clock_disturbed |= step is :plan(_) | :set_drift(_) | :brown_out
    has_met_trouble |= step is :plan(_) | :brown_out
    rig.perform(step) catch problem { expect problem == :no_room or has_met_trouble }
  }

  // Once the trouble has passed, the reader recovers, with at most one more report. That needn't be
  // on the first drain, since a reset that barely moves the counter can pass for drift at first.
  rig.device.plan([])
  rig.device.sleep(2_000 * ms)
  rig.finish() catch :clock_lost {
    expect has_met_trouble
    rig.finish()
  }

  expect is_clock_disturbed or rig.worst_error() <= usual_error
  expect has_met_trouble or Sensor.all.all(sensor => rig.audit(sensor).uncounted_gaps == 0)
}

type Turn = wake(Share) | change_when_woken(Share, Sensor, Rate) | change(Sensor, Rate)

test "a processor that wakes in time loses nothing" (
  queue_capacity: Capacity,
  delay_ms: Share,
  is_fastest: Bool,
  turns: List<Turn>,
) {
  settings = Settings { queue_capacity, worst_delay: Duration.from_ms(delay_ms) }
  var rig = Rig(settings, Options { drift_ppm: if is_fastest { 30_000 } else { 0 }, call_time: 0 })
  for turn in turns {
    {
      match turn {
        :wake(early) => rig.wake(delay_ms * (100 - early) * ms / 100)
        :change_when_woken(early, sensor, rate) => {
          rig.device.sleep_until_woken(delay_ms * (100 - early) * ms / 100)
          rig.set_rate(sensor, rate)
        }
        :change(sensor, rate) => {
          // The processor is held up for the whole delay, just after the rate has changed. A
          // drain's three calls come before that, and three more if the level is lowered.
          earlier_calls = 3 + 3 * Int(Int(rate) > Int(rig.reader.rate(sensor)))
          rig.device.plan(
            List.filled(earlier_calls, Mishap.smooth) + [Mishap.stall_after(delay_ms * ms)]
          )
          rig.set_rate(sensor, rate)
        }
      }
    } catch :no_room {}

    rig.device.plan([])
    for sensor in Sensor.all { rig.read(sensor) }
  }

  rig.finish()
  expect rig.device.dropped == 0 and rig.has_no_gaps()
}
