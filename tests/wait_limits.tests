// Limits on how long a sample waits, and the bounds on a sleep.

import ../chip { Rate, Rates, Sensor }
import ../sampleclock { Settings, SleepBounds, Tolerance }
import ../simulator { Mishap, Options }
import ./support/rig { Call, Rig, Spare, ms, rehearse, second, usual_error }
import ./support/setups { Capacity, UsualDrift, at_100_hz, slow_bus, usual_settings }
import ./support/wire { Fault, Position, at_call, at_first, each_call, each_failure, failing_at }

// The examples are of a watch that always takes this long to wake.
const waking = 99 * ms

fn watching(limit: Duration?, drift_ppm: Int = 0) -> Rig {
  var rig = Rig(usual_settings, Options { drift_ppm })
  rig.set_rate(:accelerometer, :hz_6_25)
  if limit is not none { rig.set_wait_limit(:accelerometer, limit) }
  rig
}

test "a limit lowers the level until it's removed" {
  var rig = watching(none)
  expect Sensor.all.all(sensor => rig.reader.wait_limit(sensor) is none)
  expect rig.wire.device.wakeup_level == 509
  expect rig.reader.sleep_bounds() == SleepBounds { shortest: 69_995_200us, longest: 74_654_400us }
  rig.set_wait_limit(:accelerometer, 1s)
  expect rig.reader.wait_limit(:accelerometer) == 1s and rig.wire.device.wakeup_level == 6
  expect rig.reader.sleep_bounds() == SleepBounds { shortest: 620_800us, longest: 988_800us }
  rig.set_wait_limit(:accelerometer, none)
  expect rig.reader.wait_limit(:accelerometer) is none and rig.wire.device.wakeup_level == 509
}

test "no sample is late or lost and each sleep is in bounds, at either end of the tolerance" {
  var rig = watching(1s, each(-30_000, 30_000))
  for _ in 0..200 {
    rig.sleep_within_bounds()
    rig.wake(waking)
  }

  rig.finish()
  expect rig.longest_wait(:accelerometer) <= second
  expect rig.has_no_gaps() and rig.worst_error() <= usual_error
}

test "the level is as high as the limit allows, to the microsecond" {
  (limit, level) = each((924_000us, 6), (923_999us, 5), (24h * 365, 509), (100ms, 1))
  expect watching(limit).wire.device.wakeup_level == level
}

test "at level 1, a sleep can end at once" {
  rig = watching(100ms)
  expect rig.reader.sleep_bounds() == SleepBounds { shortest: 0us, longest: 164_800us }
}

test "a limit that's shorter than the delay is refused, with no call on the bus" {
  var rig = watching(100ms)
  earlier = rig.wire.traffic
  expect rig.set_wait_limit(each(Sensor.all), each(99_999us, 0s, -1s)) fails :too_soon
  expect Sensor.all.map(sensor => rig.reader.wait_limit(sensor)) == [100ms, none, none]
  expect rig.wire.traffic == earlier
}

test "setting or removing a limit drains the queue" {
  var rig = watching(1s)
  rig.wire.device.sleep(500 * ms)
  rig.set_wait_limit(each(Sensor.all), each(some(200ms), some(1s), none))
  rig.read(:accelerometer)
  expect rig.wire.device.queued() == 0 and rig.audit(:accelerometer).times.size == 3
}

test "another sensor's samples help to fill the queue, and a limit lasts while its sensor is off" {
  var rig = watching(1s)
  rig.set_rate(:gyroscope, :hz_100)
  expect rig.wire.device.wakeup_level == 94
  expect rig.reader.sleep_bounds() == SleepBounds { shortest: 834_200us, longest: 916_700us }
  rig.set_wait_limit(:gyroscope, 200ms)
  expect rig.wire.device.wakeup_level == 10
  expect rig.reader.sleep_bounds() == SleepBounds { shortest: 67_900us, longest: 103_000us }
  rig.set_rate(:gyroscope, :off)
  expect rig.wire.device.wakeup_level == 6
  rig.set_rate(:gyroscope, :hz_100)
  expect rig.wire.device.wakeup_level == 10
}

test "room decides the level when it's the tighter of the two" {
  var rig = watching(1s)
  rig.set_rate(:gyroscope, :hz_1600)
  expect rig.wire.device.wakeup_level == 344
  expect rig.set_rate(:gyroscope, :hz_6400) fails :no_room
  expect rig.wire.device.wakeup_level == 344
}

test "the records on a sample's own tick count too" {
  var rig = watching(1s)
  rig.set_wait_limit(:magnetometer, 100ms)
  expect rig.wire.device.wakeup_level == 6
  rig.set_rate(:magnetometer, :hz_0_78)
  expect rig.wire.device.wakeup_level == 3
  rig.set_rate(:accelerometer, :off)
  expect rig.wire.device.wakeup_level == 2
  rig.set_rate(:magnetometer, :off)
  expect rig.wire.device.wakeup_level == 510
  expect rig.reader.sleep_bounds()
    == SleepBounds { shortest: 631_974_400us, longest: 672_384_000us }
}

fn woken_with(sensor: Sensor, rate: Rate, drift_ppm: UsualDrift) -> Rig {
  var rig = watching(1s, drift_ppm)
  rig.set_rate(sensor, rate)
  rig.wake(waking)
  rig
}

// Has each call of a change fail in turn, and then none. It's only made again after a wakeup.
fn expect_limit_kept(sensor: Sensor, from: Rate, to: Rate, last_level: Int) {
  failure = each_failure()
  change = Call.set_rate(sensor, to)

  // A stall leaves one sample at 100 Hz in the queue as the rate changes.
  (drift_ppm, held_up) = each((0, 0), (-30_000, 10 * ms))
  stall = at_first(:read_queue, :stall_after(held_up))
  calls = rehearse(woken_with(sensor, from, drift_ppm), change, stall)
  for position in 0..=calls.size {
    var rig = woken_with(sensor, from, drift_ppm)
    rig.wire.plan(stall + failing_at(position, failure))
    if position < calls.size { expect rig.make(change) fails :bus_fault } else { rig.make(change) }
    rig.wire.plan([])
    rig.wake(waking)
    rig.make(change)
    expect rig.wire.device.wakeup_level == last_level
    rig.finish()
    expect rig.longest_wait(:accelerometer) <= second
  }
}

test "a limit is kept wherever another sensor's change fails" {
  (from, to, level) = each((Rate.hz_100, Rate.off, 6), (Rate.off, Rate.hz_100, 94))
  expect_limit_kept(:gyroscope, from, to, level)
}

test "a limit is kept wherever its own sensor's change fails" {
  (to, level) = each((Rate.off, 510), (Rate.hz_0_78, 2), (Rate.hz_200, 175))
  expect_limit_kept(:accelerometer, :hz_100, to, level)
}

test "a limit lasts through a reset" {
  var rig = watching(1s)
  rig.wake(waking)
  rig.wire.device.sleep(300 * ms)
  rig.wire.device.brown_out()
  reset_at = rig.wire.device.time
  expect rig.wake(waking) fails :clock_lost
  expect rig.wire.device.time - reset_at <= 1_400 * ms
  rig.set_rate(:accelerometer, :hz_6_25)
  expect rig.reader.wait_limit(:accelerometer) == 1s and rig.wire.device.wakeup_level == 6
}

test "wherever setting a limit fails, the old one stays and the looser is kept" {
  (limit, level) = each((500ms, 3), (2s, 13))
  var rig = watching(1s)
  call = Call.set_wait_limit(:accelerometer, limit - rig.settings.worst_delay)
  rig.wire.plan(failing_at(each_call(rehearse(watching(1s), call)), each_failure()))
  expect rig.make(call) fails :bus_fault
  rig.wire.plan([])
  rig.wake(waking)
  expect rig.reader.wait_limit(:accelerometer) == 1s and rig.wire.device.wakeup_level == 6
  rig.set_wait_limit(:accelerometer, limit)
  expect rig.wire.device.wakeup_level == level
  rig.finish()
  expect rig.longest_wait(:accelerometer) <= max(limit, 1s).ms() * ms
}

test "the sleep after a new limit is in bounds, even if the burst before it took longer" {
  var rig = at_100_hz(options: slow_bus)
  rig.wire.device.sleep_until_woken()
  rig.set_wait_limit(:accelerometer, 130ms)
  rig.sleep_within_bounds()
}

// The rest is a generated session of an application that always wakes within its stated delay.

data Turn {
  call: Call,
  sleeps_first: Bool,
  stall: Position?,
  fault: Position?,
  is_refused: Bool,
  fails_twice: Bool,
}

// The limit that governs a sensor's samples that are taken after `since`.
data Promise { sensor: Sensor, since: Int, limit: Duration? }

unique type Session { rig: Rig, promises: List<Promise> = [], has_failed: Bool = false }

// The simulator wakes up to a nanosecond after the signal.
fn Session.delay(self) -> Size { @rig.settings.worst_delay.micros() * 1_000 - 1 }

fn Session.make(edit self, call: Call) {
  :set_wait_limit(sensor, spare) = call else {
    @rig.make(call.without_lag()) catch :no_room { expect call is :set_rate(_, _) }
    return
  }

  limit = @rig.limit_with(spare)
  before = @promises.last_where(made => made.sensor == sensor)?.limit
  looser = if before is some(a) and limit is some(b) { some(max(a, b)) } else { none }
  @promises.push(Promise { sensor, since: @rig.wire.device.time, limit: looser })
  @rig.make(call)
  @promises.push(Promise { sensor, since: @rig.wire.device.time, limit })
}

fn Session.take_turn(edit self, turn: Turn) {
  var faults = List<Fault>()
  if turn.stall is some(at) { faults += at_call(at, :stall_after(@delay())) }
  if turn.fault is some(at) {
    failure: Mishap = if turn.is_refused { :refused } else { :reply_lost }
    faults += at_call(at, failure, count: if turn.fails_twice { 2 } else { 1 })
  }

  if turn.sleeps_first {
    if not @has_failed { @rig.sleep_within_bounds() }
    @rig.wire.device.sleep_until_woken(@delay())
  }

  @has_failed = false
  @rig.wire.plan(faults)

  // After a failure to turn on the first sensor, a drain reports :clock_lost.
  @make(turn.call) catch problem {
    expect problem is :bus_fault | :clock_lost
    @has_failed = true
  }

  @rig.wire.plan([])

  // A signal that came on before or during the call may have used up the delay.
  if @rig.wire.device.queued() >= @rig.wire.device.wakeup_level {
    @rig.drain() catch :clock_lost {}
  }

  @rig.read_all()
}

test "no sample is late and none overflows, whatever is changed, held up or fails" (
  queue_capacity: Capacity,
  delay_ms: u8,
  tolerance_ppm: Tolerance,
  is_fastest: Bool,
  first_counter: u32,
  rates: Rates,
  spares: [Spare?; 3],
  turns: List<Turn>,
) {
  var session = Session {
    rig: Rig(
      Settings { queue_capacity, worst_delay: Duration.from_ms(delay_ms) + 1us, tolerance_ppm },
      Options {
        drift_ppm: if is_fastest { tolerance_ppm } else { -tolerance_ppm },
        first_counter,
        call_time: 0,
      },
    ),
  }

  for i, sensor in Sensor.all {
    session.make(:set_wait_limit(sensor, spares[i]))
    session.make(:set_rate(sensor, rates[i]))
  }

  for turn in turns { session.take_turn(turn) }
  session.rig.wake(session.delay()) catch :clock_lost {}
  session.rig.finish()
  expect session.rig.wire.device.dropped == 0
  for sensor in Sensor.all {
    for taken in session.rig.audit(sensor).true_times {
      promise =
        try session.promises.last_where(made => made.sensor == sensor and made.since < taken)
      if promise.limit is some(limit) {
        expect session.rig.wait_of(taken) <= limit.micros() * 1_000
      }
    }
  }
}
