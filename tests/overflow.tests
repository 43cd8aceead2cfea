// The queue doesn't overflow within the stated delay, on buses that take time and at any tolerance.
// `Rig.finish` checks how long the chip had been signaling whenever it dropped a record.

import ../chip { Rate, Sensor }
import ../sampleclock { Settings, Tolerance }
import ../simulator { Options }
import ./support/rig { Call, Rig, ms, rehearse }
import ./support/setups { Capacity, SmallCapacity, slow_bus, usual_settings }
import ./support/wire { Fault, Position, at_call, at_first, each_call }

type Share = Int where 0 <= it <= 100
type Turn = wake(Share) | change_when_woken(Share, Sensor, Rate) | change(Sensor, Rate)

test "a processor that wakes in time loses nothing" (
  queue_capacity: SmallCapacity,
  delay_ms: Share,
  is_fastest: Bool,
  turns: List<Turn>,
) {
  settings = Settings { queue_capacity, worst_delay: Duration.from_ms(delay_ms) }
  var rig = Rig(settings, Options { drift_ppm: if is_fastest { 30_000 } else { 0 }, call_time: 0 })
  for turn in turns {
    {
      match turn {
        :wake(early) => rig.wake(delay_ms * (100 - early) * ms / 100)
        :change_when_woken(early, sensor, rate) => {
          rig.wire.device.sleep_until_woken(delay_ms * (100 - early) * ms / 100)
          rig.set_rate(sensor, rate)
        }
        :change(sensor, rate) => {
          // The processor is held up for the whole delay, just after the rate has changed.
          rig.wire.plan(at_first(:set_rate, :stall_after(delay_ms * ms)))
          rig.set_rate(sensor, rate)
        }
      }
    } catch :no_room {}

    rig.wire.plan([])
    rig.read_all()
  }

  rig.finish()
  expect rig.wire.device.dropped == 0 and rig.has_no_gaps()
}

type Micros = Int where 0 <= it <= 700
type Millis = Int where 0 <= it <= 150
type Pace = fastest | nominal | slowest

data Board {
  queue_capacity: Capacity,
  tolerance_ppm: Tolerance,
  pace: Pace,
  call_us: Micros,
  record_us: Micros,
}

fn Board.start(self, worst_delay: Duration) -> Rig {
  drift_ppm = match @pace {
    :fastest => @tolerance_ppm
    :nominal => 0
    :slowest => -@tolerance_ppm
  }

  Rig(
    Settings { queue_capacity: @queue_capacity, worst_delay, tolerance_ppm: @tolerance_ppm },
    Options { drift_ppm, call_time: @call_us * 1_000, record_time: @record_us * 1_000 },
  )
}

fn Rig.make_and_read(edit self, call: Call, faults: [Fault] = []) {
  @wire.plan(faults)
  @make(call.without_lag()) catch :no_room { expect call is :set_rate(_, _) }
  @wire.plan([])
  @read_all()
}

test "the queue lasts out the delay, whichever call the processor is held up in" (
  board: Board,
  delay_ms: Millis,
  turns: List<(Call, Position)>,
) {
  var rig = board.start(Duration.from_ms(delay_ms))
  for (call, position) in turns {
    rig.wire.device.sleep_until_woken(delay_ms * ms)
    rig.make_and_read(call, at_call(position, :stall_after(delay_ms * ms)))
  }

  rig.finish()
}

fn expect_no_loss(board: Board, waking_ms: Millis, calls: [Call], spares_ms: [u8?] = []) {
  // On a slow bus, a drain reads the queue, tries the counter four times, sets the level and reads
  // the counter again. set_rate may lower the level before the next read.
  drain_us = (board.queue_capacity + 1) * board.record_us + 8 * board.call_us
  var rig = board.start(Duration.from_ms(waking_ms) + 1us * drain_us)
  for i, spare in spares_ms {
    rig.set_wait_limit(
      Sensor.all[i],
      spare.map(n => rig.settings.worst_delay + Duration.from_ms(n)),
    )
  }

  for call in calls {
    if call is :set_wait_limit(_, _) { continue }  // Every wait is judged by the limits above.
    if rig.wire.device.queued() < rig.wire.device.wakeup_level { rig.sleep_within_bounds() }
    rig.wire.device.sleep_until_woken(waking_ms * ms)
    rig.make_and_read(call)
  }

  // This reads every ring after each call, as an application has to on a busy bus.
  for sensor in Sensor.all { rig.make_and_read(:set_rate(sensor, :off)) }
  rig.finish()
  expect rig.wire.device.dropped == 0 and rig.has_no_gaps()

  // The simulator can wake a nanosecond later than it's asked to.
  for sensor in Sensor.all {
    limit = rig.reader.wait_limit(sensor) else continue
    expect rig.audit(sensor).true_times
      .all(taken => rig.wait_of(taken) - 1 <= limit.micros() * 1_000)
  }
}

test "nothing is lost on any bus, if the stated delay allows for a drain in progress" (
  board: Board,
  waking_ms: Millis,
  calls: List<Call>,
) {
  expect_no_loss(board, waking_ms, calls)
}

test "nothing is lost when a drain's calls take up nearly all of the stated delay" {
  board = Board { queue_capacity: 16, tolerance_ppm: 0, pace: :nominal, call_us: 653, record_us: 2 }
  var calls: List<Call> = [:set_highest_rate(:gyroscope), :set_highest_rate(:accelerometer)]
  calls.grow_by(7, :drain)
  calls += [:set_highest_rate(:magnetometer), :drain, :drain, :set_rate(:magnetometer, :hz_25)]
  expect_no_loss(board, 0, calls)
}

test "with wait limits, no sample is lost or late on any bus, if the delay allows for a drain" (
  board: Board,
  waking_ms: Millis,
  calls: List<Call>,
  spares_ms: [u8?; 3],
) {
  expect_no_loss(board, waking_ms, calls, spares_ms)
}

fn woken_late_on_a_slow_bus() -> Rig {
  var rig = Rig(Settings { ..usual_settings, worst_delay: 140ms }, slow_bus)
  rig.set_rate(:gyroscope, :hz_1600)
  rig.wire.device.sleep_until_woken(139 * ms)
  rig
}

test "what's queued during a long burst doesn't take the room that a faster rate needs" {
  faster = Call.set_rate(:gyroscope, :hz_3200)
  position = each_call(rehearse(woken_late_on_a_slow_bus(), faster))
  var rig = woken_late_on_a_slow_bus()
  rig.make_and_read(faster, at_call(position, :stall_after(each(0, 130 * ms))))
  rig.finish()
  expect rig.wire.device.dropped == 0
}

test "a rate that the bus can't carry leaves gaps, or is refused if the delay covers a drain" {
  var rig = Rig(Settings { queue_capacity: 512, worst_delay: 10ms }, slow_bus)
  rig.set_rate(:gyroscope, :hz_12800)
  for _ in 0..5 { rig.wake() }
  rig.finish()
  expect rig.wire.device.dropped > 0 and rig.audit(:gyroscope).lost > 0

  var careful = Rig(Settings { queue_capacity: 512, worst_delay: 92ms }, slow_bus)
  expect careful.set_rate(:gyroscope, each(Rate.hz_6400, :hz_12800)) fails :no_room
}

test "the default rings hold all that one call brings, on a bus that barely keeps up" {
  options = Options { record_time: 290_000 }
  var rig = Rig(Settings { queue_capacity: 512, worst_delay: 150ms }, options)
  rig.make_and_read(:set_rate(:gyroscope, :hz_3200))
  rig.wire.device.sleep_until_woken(150 * ms)
  rig.make_and_read(:set_rate(:magnetometer, :hz_25))
  expect rig.audit(:gyroscope).times.size > 2 * 512 and rig.has_no_gaps()
}

test "the first level lasts out a long delay with every sensor off" {
  settings = Settings { queue_capacity: 16, worst_delay: 5s, tolerance_ppm: 500_000 }
  var rig = Rig(settings, Options { ..slow_bus, drift_ppm: 500_000 })

  // Eight marks, 0.64 s apart, and a rate change can follow the six that don't wake anyone.
  expect rig.wire.device.wakeup_level == 7
  rig.wake(5_000 * ms)
  expect rig.wire.device.dropped == 0
}
