// Times draining and reading, for a usual queue and for the largest one. The simulator is far
// slower than the reader, so its answers are recorded first and then played back.

import sampleclock { Reader, Settings }
import ../chip { Chip, ClockTime, Rate, Sensor, Value }
import ../simulator { Options, SimulatedChip }

const total_records = 20_000_000

// A chip's answers, in order. A size is that of the next burst in `bytes`.
type Tape { answers: List<Int> = [], bytes: List<u8> = [], wakeups: List<ClockTime> = [] }

type Recorder { tape: Tape = Tape {} }

Recorder is Chip {
  forward set_rate, set_wakeup_level, now

  fn read_counter(edit self) -> u32 {
    counter = Chip.read_counter()
    @tape.answers.push(counter)
    counter
  }

  fn read_queue(edit self, edit burst: [u8]) -> Int {
    size = Chip.read_queue(edit burst)
    @tape.answers.push(size)
    @tape.bytes.extend(burst[..size])
    size
  }
}

type Player { tape: Tape, answer: Size = 0, byte: Size = 0, time: ClockTime = 0 }

Player is Chip {
  fn now(self) -> ClockTime { @time }
  fn set_rate(self, _sensor: Sensor, _rate: Rate) {}
  fn set_wakeup_level(self, _level: Int) {}

  fn read_queue(edit self, edit burst: [u8]) -> Int {
    size = @tape.answers[@answer]
    burst[..size].copy_from(@tape.bytes[@byte..@byte + size])
    @byte += size
    @answer += 1
    size
  }

  fn read_counter(edit self) -> u32 {
    @answer += 1
    u32(@tape.answers[@answer - 1])
  }
}

fn signal(_sensor: Sensor, time: Int) -> Value { Value { x: i16.wrap(time), y: 0, z: 0 } }

fn start(queue_capacity: Int) -> Reader {
  var reader = Reader.start(Settings { queue_capacity, worst_delay: 10ms })
  reader.set_rate(:accelerometer, :hz_1600)
  reader.set_rate(:gyroscope, :hz_800)
  reader.set_rate(:magnetometer, :hz_100)
  reader
}

fn record(capacity: Int, wakeups: Int) -> Tape {
  options = Options { capacity, drift_ppm: 15_000, call_time: 0, keeps_history: false }
  var device = SimulatedChip(signal, options), recorder = Recorder {}
  var reader = with Chip = edit device, Chip = edit recorder { start(capacity) }
  for _ in 0..wakeups {
    device.sleep_until_woken(9_000_000)
    recorder.tape.wakeups.push(device.time)
    with Chip = edit device, Chip = edit recorder { reader.drain() }
  }

  recorder.tape
}

fn measure(capacity: Int) {
  wakeups = total_records / capacity
  var player = Player { tape: record(capacity, wakeups) }, count = 0
  var reader = with Chip = edit player { start(capacity) }
  began = Clock.monotonic()
  for wakeup in 0..wakeups {
    player.time = player.tape.wakeups[wakeup]
    with Chip = edit player { reader.drain() }
    for sensor in Sensor.all {
      reader.read(sensor, batch => {
        :samples(samples) = batch else panic("every wakeup was in time")
        count += samples.size
      })
    }
  }

  ns = F64((Clock.monotonic() - began).micros()) * 1_000.0
  each = "{(ns / F64(count)).to_fixed(1)} ns a sample, {(ns / F64(wakeups) / 1e3).to_fixed(1)} us a wakeup"
  Console.print("A queue of {capacity}: {count.with_commas()} samples, {each}")
}

fn main() {
  measure(512)
  measure(65_536)
}
