// The chip acknowledges a new rate, but changes nothing and writes no marks.

import ../chip { Chip, Rate, Sensor }
import ../sampleclock { Settings }
import ./rig { Rig, second }

const settings = Settings { queue_capacity: 512, worst_delay: 100ms }

data Deaf {}

Deaf is Chip {
  forward now, read_counter, read_queue, set_wakeup_level

  fn set_rate(self, _sensor: Sensor, _rate: Rate) {}
}

fn Rig.set_ignored_rate(edit self, sensor: Sensor, rate: Rate) {
  with Chip = edit @device, Chip = Deaf {} { @reader.set_rate(sensor, rate) }
}

fn after_a_second() -> Rig {
  var rig = Rig(settings)
  rig.set_rate(:accelerometer, :hz_100)
  rig.device.sleep(second)
  rig
}

test "a rate that's ignored fails, can be set again, and costs no sample" {
  (sensor, from, to) =
    each((Sensor.gyroscope, Rate.off, Rate.hz_100), (Sensor.accelerometer, Rate.hz_100, Rate.off))
  var rig = after_a_second()
  expect rig.set_ignored_rate(sensor, to) fails :bus_fault
  expect rig.reader.rate(sensor) == from
  rig.set_rate(sensor, to)
  expect rig.reader.rate(sensor) == to
  rig.wake()
  rig.finish()
  expect rig.has_no_gaps()
}

test "with every sensor off, it can't be told from a reset" {
  var rig = Rig(settings)
  expect rig.set_ignored_rate(:accelerometer, :hz_100) fails :clock_lost
}
