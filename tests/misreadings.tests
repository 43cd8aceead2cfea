// One damaged reading of the counter in a call leaves every sample within 1 ms of the truth.

import ../chip { Rate }
import ../sampleclock { Settings }
import ../simulator { Options }
import ./support/rig { Rig, ms }
import ./support/setups { Drift, watch_after_two_wakeups, watch_chip, watch_settings }
import ./support/wire { Fault, at_call, at_reading, each_stall, most_readings }

test "bit 9 or 10 flipped in a drain's first reading misdates nothing" {
  var rig = watch_after_two_wakeups()
  rig.wire.plan(at_reading(0, :misread(u32(1 << each(10, 9)))))
  rig.wake() catch _ {}
  for _ in 0..3 {
    rig.wake() catch _ {}
  }

  rig.wake()
  rig.finish()
  expect rig.worst_error() <= ms
}

type Victim = start | set_rate | set_wait_limit | drain

// Only the call that meets the faults may fail. It's then made again, unless it's a drain.
fn run_session(settings: Settings, options: Options, rate: Rate, victim: Victim, faults: [Fault]) {
  var rig = Rig(settings, options, if victim == :start { faults } else { [] }) catch _ {
    Rig(settings, options)
  }

  rig.wire.plan(if victim == :set_rate { faults } else { [] })
  rig.set_rate(:accelerometer, rate) catch _ {
    expect victim == :set_rate
    rig.set_rate(:accelerometer, rate)
  }

  for wakeup in 0..7 {
    is_victim = victim is :drain | :set_wait_limit and wakeup == 2
    rig.wire.plan(if is_victim { faults } else { [] })
    if is_victim and victim == :set_wait_limit {
      limit = settings.worst_delay * 2
      rig.wire.device.sleep_until_woken()
      rig.set_wait_limit(:accelerometer, limit) catch _ {
        rig.set_wait_limit(:accelerometer, limit)
      }

      rig.wire.plan([])
    }

    rig.wake() catch _ { expect is_victim and victim == :drain }
  }

  rig.finish()
  expect rig.worst_error() <= ms and rig.audit(:accelerometer).times.size > 0
}

test "nor does any bit, in any reading of start, set_rate, set_wait_limit or a drain" {
  set_time_limit(120s)
  (victim, calls) =
    each((Victim.start, 7), (Victim.set_rate, 14), (Victim.set_wait_limit, 7), (Victim.drain, 5))
  faults = at_call(each(0..calls), :misread(u32(1 << each(0..32))))
  run_session(watch_settings, watch_chip, :hz_100, victim, faults)
}

type Prompt = Int where 0 <= it <= 250
type Running = Rate where it != :off

// Damage to the low bits is the hardest to see, and a chip at its tolerance never forgives it.
test "nor does any damage to one reading, at any drift, on any bus that's prompt" (
  drift_ppm: Drift,
  first_counter: u32,
  call_us: Prompt,
  record_us: u8,
  rate: Running,
  victim: Victim,
  bits: u32,
) {
  set_time_limit(120s)
  settings = Settings { queue_capacity: 32, worst_delay: 1ms }
  options = Options {
    drift_ppm,
    first_counter,
    call_time: call_us * 1_000,
    record_time: Int(record_us) * 1_000,
  }

  for position in 0..14 {
    for flipped in [bits, bits & 15] {
      run_session(settings, options, rate, victim, at_call(position, :misread(flipped)))
    }
  }
}

test "nor does it when the counter is read at the very start or end of each reading" {
  drift_ppm = each(-30_000, 30_000)
  record_time = 10_000 + 1_300 * each(0..16)  // This varies the counter's low bits.
  bits = u32(each(4, 8, 12, 15, 16))
  (damaged, slow) = each((0, 1), (1, 0))
  faults = at_reading(damaged, :misread(bits)) + at_reading(slow, each_stall(250_000))
  options = Options { drift_ppm, call_time: 0, record_time }
  run_session(Settings { queue_capacity: 32, worst_delay: 1ms }, options, :hz_400, :drain, faults)
}

test "a drain in which no two readings agree fails, and costs a counted gap" {
  var rig = watch_after_two_wakeups()
  rig.wire.plan(at_reading(0, :misread(1 << 10)) + at_reading(2, :misread(1 << 11)))
  expect rig.wake() fails :clock_lost
  rig.finish()
  expect rig.audit(:accelerometer).lost > 0 and rig.audit(:accelerometer).uncounted_gaps == 0
  expect rig.worst_error() <= ms
}

test "a damaged reading misdates nothing, even if another reading in that drain fails" {
  // The tries start again after the failure, so there can be more than the usual number.
  damage = at_reading(each(0..=most_readings), :misread(u32(1 << each(0, 3, 5, 10, 31))))
  faults = damage + at_reading(each(0..most_readings), :refused)
  run_session(watch_settings, watch_chip, :hz_100, :drain, faults)
}
