// A reading of the chip's counter fails or is damaged. One that fails never costs a sample, and one
// that's damaged leaves every sample within 1 ms of the truth.

import ../chip { Rate, Rates, Sensor }
import ../sampleclock { Settings }
import ../simulator { Mishap, Options }
import ./support/rig { Call, Rig, ms, rehearse, rehearse_start, usual_error }
import ./support/setups {
  UsualDrift, at_100_hz, usual_settings, watch_after_two_wakeups, watch_chip, watch_settings,
}
import ./support/wire {
  Fault, at_reading, count_readings, each_failure, each_reading, each_stall, level_calls,
  most_readings, refusing_readings, three_calls,
}

fn after_a_wakeup() -> Rig {
  var rig = at_100_hz()
  rig.wake()
  rig
}

test "a wakeup delivers its whole burst, though either reading fails" {
  var rig = after_a_wakeup()
  earlier = rig.audit(:accelerometer).times.size
  rig.wire.plan(at_reading(each_reading(three_calls), each_failure()))
  rig.wake()
  expect rig.wire.has_met_plan() and rig.audit(:accelerometer).times.size == earlier + 495
  for _ in 0..3 { rig.wake() }
  rig.finish()
  expect rig.has_no_gaps() and rig.worst_error() <= usual_error
}

test "if every reading fails, the burst is a counted gap" {
  var rig = after_a_wakeup()
  rig.wire.plan(refusing_readings())
  expect rig.wake() fails :bus_fault
  rig.wire.plan([])
  rig.wake()
  expect rig.audit(:accelerometer).lost == 495 and rig.audit(:accelerometer).uncounted_gaps == 0
}

type Micros = Int where 0 <= it <= 500

fn woken_at(rates: Rates, options: Options) -> Rig {
  var rig = Rig(Settings { queue_capacity: 1_024, worst_delay: 20ms }, options)
  for i, sensor in Sensor.all { rig.set_rate(sensor, rates[i]) }
  rig.wire.device.sleep_until_woken()
  rig
}

test "whichever reading fails in any call, every sample is delivered and dated as closely as ever" (
  drift_ppm: UsualDrift,
  first_counter: u32,
  call_us: Micros,
  rates: Rates,
  call: Call,
) {
  options = Options { drift_ppm, first_counter, call_time: call_us * 1_000 }
  for position in 0..count_readings(rehearse(woken_at(rates, options), call)) {
    var rig = woken_at(rates, options)
    rig.wire.plan(at_reading(position, :reply_lost))
    rig.make(call.without_lag()) catch :bus_fault {
      // A reading that only looks for a reset isn't tried again.
      expect rig.wire.traffic.calls.last_items(2) == level_calls
    }

    rig.wire.plan([])
    rig.finish()
    expect rig.has_no_gaps() and rig.worst_error() <= rig.error_bound()
  }
}

test "start succeeds whichever reading fails" {
  options = Options { call_time: each(20_000, 300_000), drift_ppm: each(-30_000, 30_000) }
  faults = at_reading(each_reading(rehearse_start(usual_settings, options)), each_failure())
  var rig = Rig(usual_settings, options, faults)
  rig.set_rate(:accelerometer, :hz_100)
  rig.wake()
  expect rig.has_no_gaps() and rig.worst_error() <= rig.error_bound()
}

test "bit 9 or 10 flipped in a drain's first reading misdates nothing" {
  var rig = watch_after_two_wakeups()
  rig.wire.plan(at_reading(0, :misread(u32(1 << each(10, 9)))))
  rig.wake() catch _ {}
  for _ in 0..3 {
    rig.wake() catch _ {}
  }

  rig.wake()
  rig.finish()
  expect rig.worst_error() <= ms
}

data Session { settings: Settings, options: Options, rate: Rate }

const watch = Session { settings: watch_settings, options: watch_chip, rate: :hz_100 }
const tiny_queue = Settings { queue_capacity: 32, worst_delay: 1ms }

fn Session.turn_on(self) -> Call { :set_rate(:accelerometer, @rate) }

// The calls after `start` that the faults can be aimed at.
fn Session.targets(self) -> List<Call> {
  [@turn_on(), :set_wait_limit(:accelerometer, @settings.worst_delay), :drain]
}

// Runs up to a call, which is made at the third wakeup unless it turns the sensor on.
fn Session.run_until(self, call: Call) -> Rig {
  var rig = Rig(@settings, @options)
  if call == @turn_on() { return rig }
  rig.make(@turn_on())
  for _ in 0..2 { rig.wake() }
  rig.wire.device.sleep_until_woken()
  rig
}

// Only the call that meets the faults may fail. It's then made again, unless it's a drain.
fn Session.expect_harmless(self, faults: [Fault], call: Call) {
  var rig = @run_until(call)
  rig.wire.plan(faults)
  rig.make(call) catch _ {
    if call != :drain { rig.make(call) }
  }

  rig.expect_sound_wakeups()
}

fn Session.expect_harmless_in_start(self, faults: [Fault]) {
  var rig = Rig(@settings, @options, faults) catch _ { Rig(@settings, @options) }
  rig.wire.plan([])
  rig.make(@turn_on())
  rig.expect_sound_wakeups()
}

fn Rig.expect_sound_wakeups(edit self) {
  @wire.plan([])
  @read_all()
  for _ in 0..7 { @wake() }
  @finish()
  expect @worst_error() <= ms and @audit(:accelerometer).times.size > 0
}

test "a flipped bit in any reading of start misdates nothing" {
  position = each_reading(rehearse_start(watch.settings, watch.options))
  watch.expect_harmless_in_start(at_reading(position, :misread(u32(1 << each(0..32)))))
}

test "a flipped bit in any reading of set_rate, set_wait_limit or a drain misdates nothing" {
  set_time_limit(120s)
  call = each(watch.targets())
  position = each_reading(rehearse(watch.run_until(call), call))
  watch.expect_harmless(at_reading(position, :misread(u32(1 << each(0..32)))), call)
}

type Prompt = Int where 0 <= it <= 250
type Running = Rate where it != :off

// Damage to the low bits is the hardest to see, and a chip at its tolerance never forgives it.
test "no damage to one reading misdates a sample, at any drift, on any bus that's prompt" (
  drift_ppm: UsualDrift,
  first_counter: u32,
  call_us: Prompt,
  record_us: u8,
  rate: Running,
  bits: u32,
) {
  set_time_limit(120s)
  options = Options {
    drift_ppm,
    first_counter,
    call_time: call_us * 1_000,
    record_time: Int(record_us) * 1_000,
  }

  session = Session { settings: tiny_queue, options, rate }
  for damage in [Mishap.misread(bits), :misread(bits & 15)] {
    for position in 0..count_readings(rehearse_start(tiny_queue, options)) {
      session.expect_harmless_in_start(at_reading(position, damage))
    }

    for call in session.targets() {
      for position in 0..count_readings(rehearse(session.run_until(call), call)) {
        session.expect_harmless(at_reading(position, damage), call)
      }
    }
  }
}

test "a damaged reading misdates nothing if the counter is read at the very start or end of a call" {
  drift_ppm = each(-30_000, 30_000)
  record_time = 10_000 + 1_300 * each(0..16)  // This varies the counter's low bits.
  bits = u32(each(4, 8, 12, 15, 16))
  (damaged, slow) = each((0, 1), (1, 0))
  faults = at_reading(damaged, :misread(bits)) + at_reading(slow, each_stall(250_000))
  options = Options { drift_ppm, call_time: 0, record_time }
  Session { settings: tiny_queue, options, rate: :hz_400 }.expect_harmless(faults, :drain)
}

test "a drain in which no two readings agree fails, and costs a counted gap" {
  var rig = watch_after_two_wakeups()
  rig.wire.plan(at_reading(0, :misread(1 << 10)) + at_reading(2, :misread(1 << 11)))
  expect rig.wake() fails :clock_lost
  rig.finish()
  expect rig.audit(:accelerometer).lost > 0 and rig.audit(:accelerometer).uncounted_gaps == 0
  expect rig.worst_error() <= ms
}

test "a damaged reading misdates nothing, even if another reading in that drain fails" {
  // The tries start again after the failure, so there can be more than the usual number.
  damage = at_reading(each(0..=most_readings), :misread(u32(1 << each(0, 3, 5, 10, 31))))
  faults = damage + at_reading(each(0..most_readings), :refused)
  watch.expect_harmless(faults, :drain)
}
