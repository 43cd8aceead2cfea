// The chip acknowledges a new rate, but changes nothing and writes no marks.

import ../chip { Chip, Rate, Rates, Sensor }
import ../sampleclock { Settings }
import ./support/rig { Rig, second }
import ./support/setups { at_100_hz, usual_settings }

data Deaf {}

Deaf is Chip {
  forward now, read_counter, read_queue, set_wakeup_level

  fn set_rate(self, _sensor: Sensor, _rate: Rate) {}
}

fn Rig.set_ignored_rate(edit self, sensor: Sensor, rate: Rate) {
  with Chip = edit @wire.device, Chip = Deaf {} { @reader.set_rate(sensor, rate) }
}

fn after_a_second() -> Rig {
  var rig = at_100_hz()
  rig.wire.device.sleep(second)
  rig
}

test "a rate that's ignored fails, can be set again, and costs no sample" {
  (sensor, from, to) =
    each((Sensor.gyroscope, Rate.off, Rate.hz_100), (Sensor.accelerometer, Rate.hz_100, Rate.off))
  var rig = after_a_second()
  expect rig.set_ignored_rate(sensor, to) fails :bus_fault
  expect rig.reader.rate(sensor) == from
  rig.set_rate(sensor, to)
  expect rig.reader.rate(sensor) == to
  rig.wake()
  rig.finish()
  expect rig.has_no_gaps()
}

test "with every sensor off, it can't be told from a reset" {
  var rig = Rig(usual_settings)
  expect rig.set_ignored_rate(:accelerometer, :hz_100) fails :clock_lost
}

test "no ignored change costs a sample, even if it's never made again" (
  rates: Rates,
  sensor: Sensor,
  rate: Rate,
) {
  if rates == chip.all_off or rate == rates[Int(sensor)] { return }
  var rig = Rig(Settings { queue_capacity: 64, worst_delay: 1ms })
  for i, other in Sensor.all { rig.set_rate(other, rates[i]) }
  level = rig.wire.device.wakeup_level
  expect rig.set_ignored_rate(sensor, rate) fails :bus_fault
  expect rig.wire.device.wakeup_level == level
  rig.wake(900_000)
  rig.finish()
  expect rig.has_no_gaps()
}
