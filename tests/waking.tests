// The queue doesn't overflow within the stated delay, on buses that take time and at any tolerance.
// `Rig.finish` checks how long the chip had been signaling whenever it dropped a record.

import ../chip { Rate, Sensor }
import ../sampleclock { Settings, Tolerance }
import ../simulator { Options }
import ./support/rig { Rig, ms }
import ./support/setups { Capacity, slow_bus }
import ./support/wire { Fault, at_call }

type Micros = Int where 0 <= it <= 700
type Millis = Int where 0 <= it <= 150
type Position = Int where 0 <= it <= 17
type Pace = fastest | nominal | slowest

data Board {
  queue_capacity: Capacity,
  tolerance_ppm: Tolerance,
  pace: Pace,
  call_us: Micros,
  record_us: Micros,
}

fn Board.start(self, worst_delay: Duration) -> Rig {
  drift_ppm = match @pace {
    :fastest => @tolerance_ppm
    :nominal => 0
    :slowest => -@tolerance_ppm
  }

  Rig(
    Settings { queue_capacity: @queue_capacity, worst_delay, tolerance_ppm: @tolerance_ppm },
    Options { drift_ppm, call_time: @call_us * 1_000, record_time: @record_us * 1_000 },
  )
}

// The highest rate that's accepted leaves the least room.
type Action = drain | set_rate(Sensor, Rate) | set_highest_rate(Sensor)

fn Rig.act(edit self, action: Action, faults: [Fault] = []) {
  @wire.plan(faults)
  match action {
    :drain => @drain()
    :set_rate(sensor, rate) => @set_rate(sensor, rate) catch :no_room {}
    :set_highest_rate(sensor) => @set_rate(sensor, @highest_rate(sensor))
  }

  @wire.plan([])
  for sensor in Sensor.all { @read(sensor) }
}

// Tries the rates on another chip, so as to leave this one's queue as it is.
fn Rig.highest_rate(self, sensor: Sensor) -> Rate {
  var trial = Rig(@settings)
  for other in Sensor.all { trial.set_rate(other, @reader.rate(other)) }
  for rate in Rate.all {
    trial.set_rate(sensor, rate) catch :no_room {}
  }

  trial.reader.rate(sensor)
}

test "the queue lasts out the delay, whichever call the processor is held up in" (
  board: Board,
  delay_ms: Millis,
  turns: List<(Action, Position)>,
) {
  var rig = board.start(Duration.from_ms(delay_ms))
  for (action, position) in turns {
    rig.wire.device.sleep_until_woken(delay_ms * ms)
    rig.act(action, at_call(position, :stall_after(delay_ms * ms)))
  }

  rig.finish()
}

fn expect_no_loss(board: Board, waking_ms: Millis, actions: [Action], spares_ms: [u8?] = []) {
  // On a slow bus, a drain reads the queue, tries the counter four times, sets the level and reads
  // the counter again. set_rate may lower the level before the next read.
  drain_us = (board.queue_capacity + 1) * board.record_us + 8 * board.call_us
  var rig = board.start(Duration.from_ms(waking_ms) + 1us * drain_us)
  for i, spare in spares_ms {
    rig.set_wait_limit(
      Sensor.all[i],
      spare.map(n => rig.settings.worst_delay + Duration.from_ms(n)),
    )
  }

  for action in actions {
    if rig.wire.device.queued() < rig.wire.device.wakeup_level { rig.sleep_within_bounds() }
    rig.wire.device.sleep_until_woken(waking_ms * ms)
    rig.act(action)
  }

  // This reads every ring after each call, as an application has to on a busy bus.
  for sensor in Sensor.all { rig.act(:set_rate(sensor, :off)) }
  rig.finish()
  expect rig.wire.device.dropped == 0 and rig.has_no_gaps()

  // The simulator can wake a nanosecond later than it's asked to.
  for sensor in Sensor.all {
    limit = rig.reader.wait_limit(sensor) else continue
    expect rig.audit(sensor).true_times
      .all(taken => rig.wait_of(taken) - 1 <= limit.micros() * 1_000)
  }
}

test "nothing is lost on any bus, if the stated delay allows for a drain in progress" (
  board: Board,
  waking_ms: Millis,
  actions: List<Action>,
) {
  expect_no_loss(board, waking_ms, actions)
}

test "nor is it when the calls take up nearly all of that delay" {
  board = Board { queue_capacity: 16, tolerance_ppm: 0, pace: :nominal, call_us: 653, record_us: 2 }
  var actions: List<Action> = [:set_highest_rate(:gyroscope), :set_highest_rate(:accelerometer)]
  actions.grow_by(7, :drain)
  actions += [:set_highest_rate(:magnetometer), :drain, :drain, :set_rate(:magnetometer, :hz_25)]
  expect_no_loss(board, 0, actions)
}

test "nor is it with wait limits, and then no sample is late either" (
  board: Board,
  waking_ms: Millis,
  actions: List<Action>,
  spares_ms: [u8?; 3],
) {
  expect_no_loss(board, waking_ms, actions, spares_ms)
}

test "what's queued during a long burst doesn't take the room that a faster rate needs" {
  var rig = Rig(Settings { queue_capacity: 512, worst_delay: 140ms }, slow_bus)
  rig.set_rate(:gyroscope, :hz_1600)
  rig.wire.device.sleep_until_woken(139 * ms)
  rig.act(:set_rate(:gyroscope, :hz_3200), at_call(each(0..15), :stall_after(130 * ms)))
  rig.finish()
  expect rig.wire.device.dropped == 0
}

test "a rate that the bus can't carry leaves gaps, or is refused if the delay covers a drain" {
  var rig = Rig(Settings { queue_capacity: 512, worst_delay: 10ms }, slow_bus)
  rig.set_rate(:gyroscope, :hz_12800)
  for _ in 0..5 { rig.wake() }
  rig.finish()
  expect rig.wire.device.dropped > 0 and rig.audit(:gyroscope).lost > 0

  var careful = Rig(Settings { queue_capacity: 512, worst_delay: 92ms }, slow_bus)
  expect careful.set_rate(:gyroscope, each(Rate.hz_6400, :hz_12800)) fails :no_room
}

test "the default rings hold all that one call brings, on a bus that barely keeps up" {
  options = Options { record_time: 290_000 }
  var rig = Rig(Settings { queue_capacity: 512, worst_delay: 150ms }, options)
  rig.act(:set_rate(:gyroscope, :hz_3200))
  rig.wire.device.sleep_until_woken(150 * ms)
  rig.act(:set_rate(:magnetometer, :hz_25))
  expect rig.audit(:gyroscope).times.size > 2 * 512 and rig.has_no_gaps()
}

test "the first level lasts out a long delay with every sensor off" {
  settings = Settings { queue_capacity: 16, worst_delay: 5s, tolerance_ppm: 500_000 }
  var rig = Rig(settings, Options { ..slow_bus, drift_ppm: 500_000 })

  // Eight marks, 0.64 s apart, and a rate change can follow the six that don't wake anyone.
  expect rig.wire.device.wakeup_level == 7
  rig.wake(5_000 * ms)
  expect rig.wire.device.dropped == 0
}
