// The chip is reset while every sensor is off. Once one has been turned on, that costs nothing.

import ../chip { Rate, Sensor }
import ../sampleclock { Settings }
import ../simulator { Options }
import ./support/rig { Rig, ms, second }
import ./support/setups { short_queue, usual_settings }
import ./support/wire { Fault, at_call }

test "a reset that moves an idle chip's counter by a few ticks is reported once" {
  var rig = Rig(short_queue, Options { drift_ppm: -29_998 })
  rig.wire.device.sleep(20_000)
  rig.wire.device.brown_out()
  rig.wire.device.sleep(2 * second)
  var reports = 0
  for _ in 0..50 {
    rig.drain() catch :clock_lost { reports += 1 }
  }

  expect reports == 1
}

fn Rig.expect_harmless_reset(edit self) {
  @wire.device.brown_out()
  @wire.device.sleep(100 * ms)
  @set_rate(:accelerometer, :hz_100) catch _ { @set_rate(:accelerometer, :hz_100) }
  for _ in 0..100 { @wake() }
  @finish()
  expect @audit(:accelerometer).times.size == @wire.device.history(:accelerometer).size
}

test "an idle reset that hides in a step of the processor's clock fails no wakeup" {
  var rig = Rig(
    Settings { ..usual_settings, tolerance_ppm: 50, clock_step: 1ms },
    Options { drift_ppm: -45, clock_step: ms },
  )

  rig.wire.device.sleep(ms)
  rig.expect_harmless_reset()
  expect rig.worst_error() <= rig.error_bound()
}

test "an idle reset that passes for drift fails no wakeup" {
  options = Options {
    drift_ppm: -30_000,
    call_time: 160_000,
    first_counter: 0xffff_ffec,
    clock_step: 30_518,
  }

  var rig = Rig(usual_settings, options)
  rig.expect_harmless_reset()
  expect rig.worst_error() <= rig.error_bound()
}

// A reset only hides where it hardly moves the counter, and only hurts near the tolerance's ends.
type Counter = Int where -60 <= it <= 20
type Share = Int where 90 <= it <= 100
type Micros = Int where 0 <= it <= 300

data Scene {
  is_coarse: Bool,
  is_fast: Bool,
  drift_percent: Share,
  first_counter: Counter,
  call_us: Micros,
  was_on: Bool,
  idle_ms: u8,
}

// The faults are met by the calls from `start` on, until the accelerometer is on.
fn Scene.turn_on(self, faults: [Fault]) -> Rig {
  tolerance_ppm = if @is_coarse { 50 } else { 30_000 }
  clock_step = if @is_coarse { 1ms } else { 31us }
  small = Settings { queue_capacity: 16, worst_delay: 100ms, tolerance_ppm, clock_step }
  options = Options {
    drift_ppm: (if @is_fast { 1 } else { -1 }) * tolerance_ppm * @drift_percent / 100,
    first_counter: u32.wrap(@first_counter),
    call_time: @call_us * 1_000,
    clock_step: clock_step.micros() * 1_000,
  }

  var rig = Rig(small, options, faults) catch _ { Rig(small, options) }
  if @was_on {
    rig.insist(:gyroscope, :hz_0_78)
    rig.insist(:gyroscope, :off)
  }

  rig.wire.device.sleep(Int(@idle_ms) * ms)
  rig.insist(:accelerometer, :hz_6_25)
  rig.wire.plan([])
  rig
}

// One reset can fail two tries, as when it garbles a burst first.
fn Rig.insist(edit self, sensor: Sensor, rate: Rate) {
  for _ in 0..2 {
    @set_rate(sensor, rate) catch _ {
      @wire.device.sleep(2 * ms)
      continue
    }

    return
  }

  @set_rate(sensor, rate)
}

fn expect_harmless_in_any_call(scene: Scene) {
  for position in 0..scene.turn_on([]).wire.traffic.calls.size {
    var rig = scene.turn_on(at_call(position, :reset_before))

    // resets.tests covers a reset that cuts the sensor off.
    if rig.wire.device.rates == chip.all_off { continue }
    earlier = rig.wire.device.history(:accelerometer).size
    began = rig.wire.device.time
    for round in 0..20 { rig.wake(round * 137_000) }
    rig.finish()
    expect rig.audit(:accelerometer).true_times.count(taken => taken > began)
      == rig.wire.device.history(:accelerometer).size - earlier

    // The reset can hide an error of one more tick, reading and clock step.
    window = 41_000 + (scene.call_us + rig.settings.clock_step.micros()) * 1_000
    expect rig.worst_error() <= 2 * window
  }
}

test "an idle reset in any call, even the one that turns the sensor on, fails no wakeup" (
  scene: Scene,
) {
  expect_harmless_in_any_call(scene)
}

test "an idle reset that leaves timestamps ahead of a coarse clock doesn't keep failing the retries" {
  (first_counter, call_us, was_on) = each((-44, 26, true), (-45, 112, false))
  scene = Scene {
    is_coarse: true,
    is_fast: false,
    drift_percent: 90,
    first_counter,
    call_us,
    was_on,
    idle_ms: 0,
  }

  expect_harmless_in_any_call(scene)
}

test "a chip that stays just outside its tolerance is reported, however briefly its sensor is on" {
  rate = each(Rate.off, :hz_100)
  var rig = Rig(usual_settings, Options { drift_ppm: each(-30_500, 30_500) })
  {
    while rig.wire.device.time < second {
      for next in [rate, :off] {
        rig.set_rate(:accelerometer, next)
        rig.wire.device.sleep(10 * ms)
      }
    }
  } catch :clock_lost {}

  expect rig.wire.device.time < second
}
