// The settings, chips and starting points that tests of several subjects share.

import ../../sampleclock { Settings }
import ../../simulator { Options }
import ./rig { Rig, usual_error }

// Any drift that's within the default tolerance.
pub type UsualDrift = Int where -30_000 <= it <= 30_000
pub type Capacity = Int where 8 <= it <= 512
pub type SmallCapacity = Int where 8 <= it <= 100

pub const usual_settings = Settings { queue_capacity: 512, worst_delay: 100ms }
pub const short_queue = Settings { ..usual_settings, queue_capacity: 128 }
pub const half_queue = Settings { ..usual_settings, queue_capacity: 256 }

expect Rig(usual_settings).error_bound() == usual_error

// A bus of 400 kHz, on which 512 records take about 80 ms.
pub const slow_bus = Options { call_time: 160_000, record_time: 157_500 }

// A watch has such a bus, a delay that allows for it, and a chip that's 2% fast.
pub const watch_settings = Settings { ..usual_settings, worst_delay: 200ms }
pub const watch_chip = Options { ..slow_bus, drift_ppm: 20_000, call_time: 100_000 }

// The accelerometer has just been turned on at 100 Hz.
pub fn at_100_hz(settings: Settings = usual_settings, options: Options = Options {}) -> Rig {
  var rig = Rig(settings, options)
  rig.set_rate(:accelerometer, :hz_100)
  rig
}

pub fn watch_after_two_wakeups() -> Rig {
  var rig = at_100_hz(watch_settings, watch_chip)
  for _ in 0..2 { rig.wake() }
  rig
}

// The counter is far from zero, so any reset shows in it.
pub fn short_queue_after_a_wakeup() -> Rig {
  var rig = at_100_hz(short_queue, Options { drift_ppm: 9_000, first_counter: 1_000_000 })
  rig.wake()
  rig
}

pub fn with_three_sensors(options: Options = Options {}) -> Rig {
  var rig = Rig(half_queue, options)
  rig.set_rate(:accelerometer, :hz_200)
  rig.set_rate(:gyroscope, :hz_100)
  rig.set_rate(:magnetometer, :hz_12_5)
  rig
}
