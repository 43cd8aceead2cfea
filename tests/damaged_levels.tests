// The chip receives another level than it was sent, and doesn't say so.

import ../chip { Chip, Rates, Sensor }
import ../sampleclock { Settings }
import ../simulator { Options }
import ./support/rig { Rig, ms, second }
import ./support/setups { Capacity, UsualDrift, at_100_hz }
import ./support/wire { BusCall, level_calls, refusing_readings, three_calls }

data FlippedLevel { bits: Int }

FlippedLevel is Chip {
  forward now, read_counter, read_queue, set_rate

  fn set_wakeup_level(self, level: Int) { Chip.set_wakeup_level(level ^ @bits) }
}

fn with_damaged_level(from: Duration?, to: Duration?, bits: Int) -> Rig {
  var rig = at_100_hz()
  rig.set_wait_limit(:accelerometer, from)
  with Chip = edit rig.wire.device, Chip = FlippedLevel { bits } {
    rig.reader.set_wait_limit(:accelerometer, to)
  }

  rig
}

test "a level of 39 that arrives as 295 only breaks the limit for one wakeup" {
  var rig = with_damaged_level(none, 500ms, 256)
  expect rig.wire.device.wakeup_level == 295
  rig.wake()
  expect rig.wire.device.wakeup_level == 39

  delivered = rig.audit(:accelerometer).true_times.size
  for _ in 0..100 { expect rig.calls_to_wake() == three_calls }
  for taken in rig.audit(:accelerometer).true_times[delivered..] {
    expect rig.wait_of(taken) <= 500 * ms
  }
}

test "a level of 499 that arrives as 507 only loses samples once" {
  var rig = with_damaged_level(500ms, none, 8)
  expect rig.wire.device.wakeup_level == 507
  rig.wake(99 * ms)
  expect rig.audit(:accelerometer).lost == 5 and rig.wire.device.wakeup_level == 499

  for _ in 0..100 { expect rig.calls_to_wake(99 * ms) == three_calls }
  rig.account_for_samples()
  expect rig.audit(:accelerometer).lost == 5 and rig.audit(:accelerometer).uncounted_gaps == 0
}

test "a level of 499 that arrives as 243 loses nothing, and lasts until the level is next set" {
  var rig = with_damaged_level(500ms, none, 256)
  for _ in 0..10 { expect rig.calls_to_wake() == three_calls }
  expect rig.has_no_gaps() and rig.wire.device.dropped == 0 and rig.wire.device.wakeup_level == 243
  rig.set_wait_limit(:accelerometer, 500ms)
  expect rig.wire.device.wakeup_level == 39
}

test "a damaged level outlasts a wakeup that fails, and the next one mends it" {
  var rig = with_damaged_level(none, 500ms, 256)
  rig.wire.plan(refusing_readings())
  expect rig.wake() fails :bus_fault
  expect rig.wire.device.wakeup_level == 295

  rig.wire.plan([])
  rig.wake()
  expect rig.audit(:accelerometer).batches[0] == "gap of 293" and rig.wire.device.wakeup_level == 39
  expect rig.audit(:accelerometer).lost == 293 and rig.audit(:accelerometer).uncounted_gaps == 0
}

test "a watchdog's drain mends a level that's past the queue's size" {
  var rig = with_damaged_level(500ms, none, 512)
  expect rig.wire.device.wakeup_level == 1_011
  rig.wire.device.sleep(10 * second)
  rig.drain()
  expect rig.wire.device.wakeup_level == 499

  // Four of the 512 records that survive are marks.
  rig.account_for_samples()
  expect rig.audit(:accelerometer).lost == 492 and rig.audit(:accelerometer).uncounted_gaps == 0
}

test "the level is only set again for more records than waking in time could find" {
  // After 38 records, one tick and the 100 ms that follow can bring 11 samples and a mark.
  (queued, more) = each((50, List<BusCall>()), (51, level_calls))
  var rig = with_damaged_level(none, 500ms, 39 ^ queued)
  expect rig.calls_to_wake() == three_calls + more
}

type Level = Int where 0 <= it < 1_024

test "whatever level the chip has, a processor that wakes in time only loses samples once" (
  queue_capacity: Capacity,
  delay_ms: u8,
  drift_ppm: UsualDrift,
  rates: Rates,
  spare_ms: u8?,
  wrong: Level,
) {
  worst_delay = Duration.from_ms(delay_ms) + 1us
  var rig = Rig(Settings { queue_capacity, worst_delay }, Options { drift_ppm, call_time: 0 })
  rig.set_wait_limit(:accelerometer, spare_ms.map(n => worst_delay + Duration.from_ms(n)))
  for i, sensor in Sensor.all {
    rig.set_rate(sensor, rates[i]) catch :no_room {}
  }

  right = rig.wire.device.wakeup_level
  watchdog = rig.reader.sleep_bounds().longest.micros() * 1_000
  with Chip = edit rig.wire.device { Chip.set_wakeup_level(wrong) }
  for _ in 0..10 {
    dropped = rig.wire.device.dropped
    if rig.wire.device.wakeup_level > queue_capacity {
      while rig.wire.device.dropped == dropped { rig.wire.device.sleep(watchdog) }
    } else {
      rig.wire.device.sleep_until_woken(Int(delay_ms) * ms)
    }

    rig.drain()
    if rig.wire.device.dropped > dropped {
      expect dropped == 0 and rig.wire.device.wakeup_level == right
    }
  }

  rig.account_for_samples()
}
