// Generated sessions. The rig checks every value, timestamp and gap against the chip's history.

import ../chip { Rate, Sensor }
import ../sampleclock { Settings }
import ../simulator { Mishap, Options }
import ./support/rig { Rig, ms, usual_error }
import ./support/setups { SmallCapacity, UsualDrift }
import ./support/wire { Fault, at_every_reading, in_order, most_readings }

type Millis = Int where 0 <= it <= 1_500
type Hitch = smooth | stall_before(u8) | stall_after(u8) | refused | reply_lost

type Step =
  | sleep(Millis)
  | drain
  | read(Sensor)
  | set_rate(Sensor, Rate)
  | plan([Hitch; 8])
  | hold_up_readings(millis: u8, is_after: Bool)
  | set_drift(UsualDrift)
  | brown_out

fn Hitch.mishap(self) -> Mishap {
  match self {
    :smooth => :smooth
    :stall_before(millis) => :stall_before(Int(millis) * ms)
    :stall_after(millis) => :stall_after(Int(millis) * ms)
    :refused => :refused
    :reply_lost => :reply_lost
  }
}

fn Step.faults(self) -> List<Fault> {
  match self {
    :plan(hitches) => in_order(hitches.map(hitch => hitch.mishap()))
    :hold_up_readings(millis, is_after) => {
      hitch: Hitch = if is_after { :stall_after(millis) } else { :stall_before(millis) }
      at_every_reading(hitch.mishap())
    }
    else => []
  }
}

fn Rig.perform(edit self, step: Step) {
  match step {
    :sleep(millis) => @wire.device.sleep(millis * ms)
    :drain => @drain()
    :read(sensor) => @read(sensor)
    :set_rate(sensor, rate) => @set_rate(sensor, rate)
    :plan(_) | :hold_up_readings(_, _) => @wire.plan(step.faults())
    :set_drift(drift_ppm) => @wire.device.set_drift(drift_ppm)
    :brown_out => @wire.device.brown_out()
  }
}

// The two things that can excuse more than the usual error. Other stalls, bus faults and resets
// excuse nothing.
type Excuses {
  // The longest stall that can have held up all four readings of a drain.
  held_up: Int = 0,

  // A change of drift is averaged over the time from one drain's start to the next one's end.
  least_drift: Int,
  most_drift: Int,
  last_drain: Int = 0,
  averaging: Int = 0,
}

fn Excuses.note_plan(edit self, faults: [Fault]) {
  stalls = faults.map(fault => match fault.mishap {
    :stall_before(time) | :stall_after(time) => time
    else => 0
  })

  for end in most_readings..=stalls.size {
    @held_up = max(@held_up, stalls[end - most_readings..end].min() else 0)
  }
}

fn Excuses.note_drift(edit self, drift_ppm: Int, now: Int) {
  @least_drift = min(@least_drift, drift_ppm)
  @most_drift = max(@most_drift, drift_ppm)
  @averaging = max(@averaging, (now - @last_drain) * (@most_drift - @least_drift) / 2_000_000)
}

// What's left of an error once it's mended: the default `reading_limit`, `clock_step` and 59 us.
const slack = 340_000

test "whatever happens, each sample is delivered in order and on time, or is in a gap" (
  queue_capacity: SmallCapacity,
  ring_capacity: SmallCapacity,
  first_counter: u32,
  drift_ppm: UsualDrift,
  record_us: u8,
  start_stalls: List<u8>,
  steps: List<Step>,
) {
  settings = Settings { queue_capacity, ring_capacity, worst_delay: 10ms }
  stalls = in_order(start_stalls.map(millis => Hitch.stall_after(millis).mishap()))
  var rig =
    Rig(settings, Options { first_counter, drift_ppm, record_time: Int(record_us) * 1_000 }, stalls)
  var excuses = Excuses { least_drift: drift_ppm, most_drift: drift_ppm }
  excuses.note_plan(stalls)
  rig.wire.plan([])
  rig.set_rate(:gyroscope, :hz_100)

  var has_met_trouble = false, drift = drift_ppm
  for step in steps {
    has_met_trouble |= step is :plan(_) | :brown_out
    excuses.note_plan(step.faults())
    if step is :set_drift(next) { drift = next }
    began = rig.wire.device.time
    var has_drained = step is :drain | :set_rate(_, _)
    rig.perform(step) catch problem {
      expect problem == :no_room or has_met_trouble
      has_drained = false
    }

    excuses.note_drift(drift, rig.wire.device.time)
    if has_drained { excuses.last_drain = began }
  }

  // Once the trouble has passed, the reader recovers, with at most one more report. That needn't be
  // on the first drain, since a reset that barely moves the counter can pass for drift at first.
  rig.wire.plan([])
  rig.wire.device.sleep(2_000 * ms)
  var reports = 0
  rig.finish() catch :clock_lost {
    reports += 1
    rig.finish()
  }

  excuses.note_drift(drift, rig.wire.device.time)
  excused = excuses.held_up + excuses.averaging
  expect rig.worst_error() <= usual_error + excused
  expect has_met_trouble or Sensor.all.all(sensor => rig.audit(sensor).uncounted_gaps == 0)

  // Whatever was excused has been mended by now.
  rig.forget_errors()
  rig.sample_again() catch :clock_lost {
    reports += 1
    rig.sample_again()
  }

  expect rig.worst_error() <= usual_error + min(excused, slack)
  expect reports <= Int(has_met_trouble)
}

fn Rig.sample_again(edit self) {
  @set_rate(:gyroscope, :hz_100)
  for _ in 0..2 { @wake() }
}
