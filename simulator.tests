import ./records

fn microseconds(_sensor: Sensor, time: Int) -> Value {
  Value { x: i16.wrap(time / 1_000), y: -1, z: 2 }
}

// Returns a chip whose accelerometer runs at 100 Hz, and whose bus takes no time.
fn running(options: Options) -> SimulatedChip {
  var device = SimulatedChip(microseconds, Options { ..options, call_time: 0 })
  with Chip = edit device { Chip.set_rate(:accelerometer, :hz_100) }
  device
}

fn read_burst(edit device: SimulatedChip) -> List<u8> {
  var burst = List.filled(4_000, u8(0))
  size = with Chip = edit device { Chip.read_queue(edit burst) }
  burst.truncate(size)
  burst
}

test "a burst has a rate change's two marks, the samples and a closing mark" {
  var device = running(Options {})
  device.sleep(10_000_000)
  expect read_burst(edit device) == [
    8, 0, 0, 0, 0, 0, 0,
    8, 0, 0, 0, 0, 8, 0x80,
    1, 0x10, 0x27, 0xff, 0xff, 2, 0,
    8, 0, 1, 0, 0, 8, 0x90,
  ]

  expect device.queued() == 0
}

test "a fast chip samples early, and a slow one late" {
  var device = running(Options { drift_ppm: 10_000 })
  device.sleep(19_800_000)
  device.set_drift(-10_000)
  device.sleep(30_000_000)
  times = device.history(:accelerometer).map(taken => taken.time)
  expect times[..2] == [9_900_000, 19_800_000] and times[3] - times[2] == 10_100_000
}

test "a full queue drops its oldest records" {
  var device = running(Options { capacity: 2 })
  device.sleep(30_000_000)
  burst = read_burst(edit device)
  expect device.dropped == 3 and burst.size == 21
  expect records.value_at(burst, 0).x == 20_000 and records.value_at(burst, 7).x == 30_000
}

test "the counter wraps, and a mark is written as it does" {
  var device = running(Options { first_counter: 0xffff_ff00 })
  _ = read_burst(edit device)
  device.sleep(15_000_000)
  run = try records.first_run(read_burst(edit device))
  expect run.counts == [1, 0, 0] and run.mark.counter == 0
}

test "the processor is woken at the level" {
  var device = running(Options {})
  with Chip = edit device { Chip.set_wakeup_level(12) }
  device.sleep_until_woken()
  expect device.queued() == 12 and device.time / 1_000 == 100_000
}

test "a failed call may or may not reach the chip" {
  var device = running(Options {})
  device.plan([:refused, :reply_lost])
  expect read_burst(edit device) fails BusFault {}
  expect device.queued() == 2
  expect read_burst(edit device) fails BusFault {}
  expect device.queued() == 0
}

test "a long burst takes longer, and the chip samples meanwhile" {
  var device = running(Options { record_time: 1_000_000 })
  device.sleep(470_000_000)
  expect read_burst(edit device).size == 50 * 7
  expect device.time == 520_000_000 and device.queued() == 5
  expect read_burst(edit device).size == 6 * 7
  expect device.time == 526_000_000
}

test "a drop is timed from when the signal last came on" {
  var device = running(Options { capacity: 8 })
  with Chip = edit device { Chip.set_wakeup_level(5) }
  device.sleep(60_000_000)
  expect device.soonest_drop is none
  device.sleep(40_000_000)
  expect device.soonest_drop == 40_000_000

  // Lowering the level turns the signal on too.
  _ = read_burst(edit device)
  with Chip = edit device { Chip.set_wakeup_level(8) }
  device.sleep(75_000_000)
  with Chip = edit device { Chip.set_wakeup_level(1) }
  device.sleep(50_000_000)
  expect device.soonest_drop == 15_000_000
}

test "a brown-out just before a call keeps what the call set, and one just after it doesn't" {
  var device = running(Options {})
  (mishap, level) = each((Mishap.reset_before, 12), (Mishap.reset_after, 1))
  device.sleep(5_000)
  device.plan([mishap])
  with Chip = edit device { Chip.set_wakeup_level(12) }
  expect device.wakeup_level == level and device.rates == chip.all_off
  expect device.cut_off_at == 5_000
}
