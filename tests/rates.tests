// Changing a sensor's rate.

import ../chip { Chip, Rate, Rates, Sensor }
import ../sampleclock { Settings }
import ../simulator { Options }
import ./support/audit
import ./support/rig { Rig, ms, second, usual_error }
import ./support/setups {
  at_100_hz, short_queue_after_a_wakeup, usual_settings, with_three_sensors,
}
import ./support/wire { at_first }

test "a sensor can change its rate, stop and start again with no gap" {
  var rig = with_three_sensors(Options { drift_ppm: -20_000 })
  for rate in [Rate.hz_1600, :hz_0_78, :off, :hz_400] {
    rig.wire.device.sleep(33 * ms)
    rig.set_rate(:gyroscope, rate)
    expect rig.reader.rate(:gyroscope) == rate
    rig.wake(99 * ms)
  }

  rig.finish()
  expect rig.has_no_gaps() and rig.worst_error() <= usual_error
}

test "the samples from before and after time spent off come in one batch" {
  var rig = Rig(usual_settings)
  for (rate, millis) in [(Rate.hz_100, 105), (Rate.off, 1_000), (Rate.hz_100, 100)] {
    rig.set_rate(:accelerometer, rate)
    rig.wire.device.sleep(millis * ms)
  }

  rig.drain()
  rig.read(:accelerometer)
  audit = rig.audit(:accelerometer)
  expect audit.batches == ["0 to 19"] and audit.times.size == 20
  expect (audit.times[9] - 100 * ms).abs() <= usual_error
  expect (audit.times[10] - 1_110 * ms).abs() <= usual_error
}

test "a rate or a delay that the queue has no room for is refused" {
  var rig = with_three_sensors()
  expect rig.set_rate(:gyroscope, :hz_3200) fails :no_room
  expect rig.wire.device.rates[1] == :hz_100 and rig.reader.rate(:gyroscope) == :hz_100
  expect Rig(Settings { queue_capacity: 256, worst_delay: 1h }) fails :no_room
}

test "a queue needs three records to start, and four to turn a sensor on" {
  expect Rig(Settings { ..usual_settings, queue_capacity: 2 }) fails :no_room

  var three = Rig(Settings { ..usual_settings, queue_capacity: 3 })
  expect three.wire.device.wakeup_level == 1
  expect three.set_rate(:accelerometer, :hz_6_25) fails :no_room

  var four = Rig(Settings { ..usual_settings, queue_capacity: 4 })
  expect four.wire.device.wakeup_level == 2
  four.set_rate(:accelerometer, :hz_6_25)
  expect four.wire.device.wakeup_level == 1
  expect four.set_rate(:accelerometer, :hz_12_5) fails :no_room
  expect four.reader.rate(:accelerometer) == :hz_6_25 and four.wire.device.rates[0] == :hz_6_25
}

test "a rate change whose marks overflow leaves an uncounted gap" {
  var rig = short_queue_after_a_wakeup()
  rig.wire.plan(at_first(:set_rate, :stall_after(2 * second)))
  rig.set_rate(:accelerometer, :hz_400)
  rig.finish()
  expect rig.audit(:accelerometer).uncounted_gaps == 1 and rig.audit(:gyroscope).uncounted_gaps == 0
  expect rig.worst_error() <= usual_error
}

// The chip acknowledges a new rate, but changes nothing and writes no marks.
data Deaf {}

Deaf is Chip {
  forward now, read_counter, read_queue, set_wakeup_level

  fn set_rate(self, _sensor: Sensor, _rate: Rate) {}
}

fn Rig.set_ignored_rate(edit self, sensor: Sensor, rate: Rate) {
  with Chip = edit @wire.device, Chip = Deaf {} { @reader.set_rate(sensor, rate) }
}

fn after_a_second() -> Rig {
  var rig = at_100_hz()
  rig.wire.device.sleep(second)
  rig
}

test "a rate that's ignored fails, can be set again, and costs no sample" {
  (sensor, from, to) =
    each((Sensor.gyroscope, Rate.off, Rate.hz_100), (Sensor.accelerometer, Rate.hz_100, Rate.off))
  var rig = after_a_second()
  expect rig.set_ignored_rate(sensor, to) fails :bus_fault
  expect rig.reader.rate(sensor) == from
  rig.set_rate(sensor, to)
  expect rig.reader.rate(sensor) == to
  rig.wake()
  rig.finish()
  expect rig.has_no_gaps()
}

test "with every sensor off, an ignored rate can't be told from a reset" {
  var rig = Rig(usual_settings)
  expect rig.set_ignored_rate(:accelerometer, :hz_100) fails :clock_lost
}

test "no ignored change costs a sample, even if it's never made again" (
  rates: Rates,
  sensor: Sensor,
  rate: Rate,
) {
  if rates == chip.all_off or rate == rates[Int(sensor)] { return }
  var rig = Rig(Settings { queue_capacity: 64, worst_delay: 1ms })
  for i, other in Sensor.all { rig.set_rate(other, rates[i]) }
  level = rig.wire.device.wakeup_level
  expect rig.set_ignored_rate(sensor, rate) fails :bus_fault
  expect rig.wire.device.wakeup_level == level
  rig.wake(900_000)
  rig.finish()
  expect rig.has_no_gaps()
}
