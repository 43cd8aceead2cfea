// Generated sessions of an application that sets limits and always wakes within its stated delay.

import ../chip { Rates, Sensor }
import ../sampleclock { Settings, Tolerance }
import ../simulator { Mishap, Options }
import ./support/rig { Call, Rig, Spare }
import ./support/setups { Capacity }
import ./support/wire { Fault, Position, at_call }

data Turn {
  call: Call,
  sleeps_first: Bool,
  stall: Position?,
  fault: Position?,
  is_refused: Bool,
  fails_twice: Bool,
}

// The limit that governs a sensor's samples that are taken after `since`.
data Promise { sensor: Sensor, since: Int, limit: Duration? }

unique type Session { rig: Rig, promises: List<Promise> = [], has_failed: Bool = false }

// The simulator wakes up to a nanosecond after the signal.
fn Session.delay(self) -> Size { @rig.settings.worst_delay.micros() * 1_000 - 1 }

fn Session.make(edit self, call: Call) {
  :set_wait_limit(sensor, spare) = call else {
    @rig.make(call.without_lag()) catch :no_room { expect call is :set_rate(_, _) }
    return
  }

  limit = @rig.limit_with(spare)
  before = @promises.last_where(made => made.sensor == sensor)?.limit
  looser = if before is some(a) and limit is some(b) { some(max(a, b)) } else { none }
  @promises.push(Promise { sensor, since: @rig.wire.device.time, limit: looser })
  @rig.make(call)
  @promises.push(Promise { sensor, since: @rig.wire.device.time, limit })
}

fn Session.take_turn(edit self, turn: Turn) {
  var faults = List<Fault>()
  if turn.stall is some(at) { faults += at_call(at, :stall_after(@delay())) }
  if turn.fault is some(at) {
    failure: Mishap = if turn.is_refused { :refused } else { :reply_lost }
    faults += at_call(at, failure, count: if turn.fails_twice { 2 } else { 1 })
  }

  if turn.sleeps_first {
    if not @has_failed { @rig.sleep_within_bounds() }
    @rig.wire.device.sleep_until_woken(@delay())
  }

  @has_failed = false
  @rig.wire.plan(faults)

  // After a failure to turn on the first sensor, a drain reports :clock_lost.
  @make(turn.call) catch problem {
    expect problem is :bus_fault | :clock_lost
    @has_failed = true
  }

  @rig.wire.plan([])

  // A signal that came on before or during the call may have used up the delay.
  if @rig.wire.device.queued() >= @rig.wire.device.wakeup_level {
    @rig.drain() catch :clock_lost {}
  }

  @rig.read_all()
}

test "no sample is late and none overflows, whatever is changed, held up or fails" (
  queue_capacity: Capacity,
  delay_ms: u8,
  tolerance_ppm: Tolerance,
  is_fastest: Bool,
  first_counter: u32,
  rates: Rates,
  spares: [Spare?; 3],
  turns: List<Turn>,
) {
  var session = Session {
    rig: Rig(
      Settings { queue_capacity, worst_delay: Duration.from_ms(delay_ms) + 1us, tolerance_ppm },
      Options {
        drift_ppm: if is_fastest { tolerance_ppm } else { -tolerance_ppm },
        first_counter,
        call_time: 0,
      },
    ),
  }

  for i, sensor in Sensor.all {
    session.make(:set_wait_limit(sensor, spares[i]))
    session.make(:set_rate(sensor, rates[i]))
  }

  for turn in turns { session.take_turn(turn) }
  session.rig.wake(session.delay()) catch :clock_lost {}
  session.rig.finish()
  expect session.rig.wire.device.dropped == 0
  for sensor in Sensor.all {
    for taken in session.rig.audit(sensor).true_times {
      promise =
        try session.promises.last_where(made => made.sensor == sensor and made.since < taken)
      if promise.limit is some(limit) {
        expect session.rig.wait_of(taken) <= limit.micros() * 1_000
      }
    }
  }
}
