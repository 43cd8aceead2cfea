// A reader on a simulated chip, which checks all that it delivers against what the chip really did.

import ../../chip { Chip, Rate, Sensor, Value }
import ../../sampleclock { Lag, Reader, Settings }
import ../../simulator { Options, SimulatedChip }
import ./audit { Audit, LagChange }
import ./wire { BusCall, Fault, Wire, at_first }

pub const ms = 1_000_000
pub const second = 1_000 * ms

// How far off a timestamp may be, with the default settings and chip.
pub const usual_error = 95_000

// Scrambles the time, so that every sample has its own value and all the bits are used.
fn scrambled(sensor: Sensor, time: Int) -> Value {
  bits = u64(time / 1_000 * 4 + Int(sensor)) *% 0x9e37_79b9_7f4a_7c15
  Value { x: i16.wrap(bits), y: i16.wrap(bits >> 16), z: i16.wrap(bits >> 32) }
}

pub unique type Rig {
  pub wire: Wire,
  pub reader: Reader,
  pub settings: Settings,
  call_time: Size,
  audits: List<Audit>,
}

pub fn Rig.new(settings: Settings, options: Options = Options {}, faults: [Fault] = []) -> Rig {
  device = SimulatedChip(scrambled, Options { ..options, capacity: settings.queue_capacity })
  var wire = Wire(device)
  wire.plan(faults)
  reader = with Chip = edit wire { Reader.start(settings) }
  Rig { wire, reader, settings, call_time: options.call_time, audits: List.filled(3, Audit {}) }
}

pub fn Rig.drain(edit self) {
  with Chip = edit @wire { @reader.drain() }
}

pub fn Rig.set_rate(edit self, sensor: Sensor, rate: Rate) {
  with Chip = edit @wire { @reader.set_rate(sensor, rate) }
}

pub fn Rig.set_wait_limit(edit self, sensor: Sensor, limit: Duration?) {
  with Chip = edit @wire { @reader.set_wait_limit(sensor, limit) }
}

pub fn Rig.set_lag(edit self, sensor: Sensor, lag: Lag) {
  began = @wire.device.time
  with Chip = edit @wire { @reader.set_lag(sensor, lag) }
  edit changes = @audits[Int(sensor)].lag_changes
  from = changes.last()?.to else 0s
  changes.push(LagChange { began, returned: @wire.device.time, from, to: lag })
}

// How much longer than `worst_delay` a wait limit is.
pub type Spare = Duration where 0s <= it <= 7s

// One of the reader's calls, as a value that a test can generate or pass on.
pub type Call =
  | drain
  | set_rate(Sensor, Rate)

  // A generated rate is seldom one of these two. The highest that's accepted leaves the least room.
  | set_highest_rate(Sensor)
  | turn_off(Sensor)
  | set_wait_limit(Sensor, Spare?)
  | set_lag(Sensor, Lag)

// A raised lag can cost samples, so this is for a test that expects to get them all.
pub fn Call.without_lag(self) -> Call {
  if self is :set_lag(sensor, _) { :set_lag(sensor, 0s) } else { self }
}

pub fn Rig.make(edit self, call: Call) {
  match call {
    :drain => @drain()
    :set_rate(sensor, rate) => @set_rate(sensor, rate)
    :set_highest_rate(sensor) => @set_rate(sensor, @highest_rate(sensor))
    :turn_off(sensor) => @set_rate(sensor, :off)
    :set_wait_limit(sensor, spare) => @set_wait_limit(sensor, @limit_with(spare))
    :set_lag(sensor, lag) => @set_lag(sensor, lag)
  }
}

// The same, and returns the calls that it made on the bus.
pub fn Rig.calls_to_make(edit self, call: Call) -> List<BusCall> {
  earlier = @wire.traffic.calls.size
  @make(call)
  copy @wire.traffic.calls[earlier..]
}

// Makes a call on a second rig, which was set up just as the one under test was. A test that tries
// a fault at each of these calls then leaves none out, however they change.
pub fn rehearse(take twin: Rig, call: Call, stalls: [Fault] = []) -> List<BusCall> {
  twin.wire.plan(stalls)
  twin.calls_to_make(call)
}

pub fn rehearse_start(settings: Settings, options: Options) -> List<BusCall> {
  Rig(settings, options).wire.traffic.calls
}

pub fn Rig.limit_with(self, spare: Spare?) -> Duration? {
  spare.map(time => @settings.worst_delay + time)
}

// Tries the rates on another chip, so as to leave this one's queue as it is.
fn Rig.highest_rate(self, sensor: Sensor) -> Rate {
  var trial = Rig(@settings)
  for i, other in Sensor.all { trial.set_rate(other, @wire.device.rates[i]) }
  for rate in Rate.all {
    trial.set_rate(sensor, rate) catch :no_room {}
  }

  trial.reader.rate(sensor)
}

pub fn Rig.read(edit self, sensor: Sensor) {
  @reader.read(sensor, batch => @audits[Int(sensor)].check(batch, @wire.device.history(sensor)))
}

pub fn Rig.read_all(edit self) {
  for sensor in Sensor.all { @read(sensor) }
}

// Sleeps until the chip's signal and `delay` more, and then drains and reads everything.
pub fn Rig.wake(edit self, delay: Size = 0) {
  @wire.device.sleep_until_woken(delay)
  @drain()
  @read_all()
}

// The same, and returns the calls that it made on the bus.
pub fn Rig.calls_to_wake(edit self, delay: Size = 0) -> List<BusCall> {
  @wire.device.sleep_until_woken(delay)
  calls = @calls_to_make(:drain)
  @read_all()
  calls
}

// Fails to set the level, so that the next drain has to. A sensor must be on already.
pub fn Rig.put_level_in_doubt(edit self) {
  @wire.plan(at_first(:set_level, :refused))
  faster = Rate.all[Int(@reader.rate(:magnetometer)) + 1]
  expect @set_rate(:magnetometer, faster) fails :bus_fault
}

// Turns the sensors off, and expects every sample that they took to be delivered or in a gap.
pub fn Rig.account_for_samples(edit self) {
  for sensor in Sensor.all {
    @set_rate(sensor, :off)
    @read(sensor)
    audit = @audit(sensor)
    unseen = @wire.device.history(sensor).size - audit.next
    expect unseen == 0 or (unseen > 0 and audit.is_in_uncounted_gap)
  }
}

pub fn Rig.finish(edit self) {
  @account_for_samples()

  // The queue only ever overflowed after the chip had signaled for longer than the stated delay.
  if @wire.device.soonest_drop is some(waited) {
    expect waited > @settings.worst_delay.micros() * 1_000
  }
}

pub fn Rig.audit(self, sensor: Sensor) -> read Audit { @audits[Int(sensor)] }

pub fn Rig.has_no_gaps(self) -> Bool {
  @audits.all(audit => audit.lost == 0 and audit.uncounted_gaps == 0)
}

pub fn Rig.worst_error(self) -> Int { @audits.map(audit => audit.worst_error).max() else 0 }

// How far off a timestamp may be on this rig: a slow tick with 3 us to spare, a call on the bus and
// a step of the processor's clock.
pub fn Rig.error_bound(self) -> Int { 44_000 + @call_time + @settings.clock_step.micros() * 1_000 }

// How long a delivered sample waited. A read begins as it reaches the chip, which is halfway
// through a call that isn't held up first.
pub fn Rig.wait_of(self, taken: Int) -> Int {
  called = taken - @call_time / 2
  @wire.traffic.reads[@wire.traffic.reads.partition_point(time => time < called)] - called
}

// Sleeps until the chip signals, and expects that to be within the reader's bounds. The simulator
// wakes up to a nanosecond after the signal.
pub fn Rig.sleep_within_bounds(edit self) {
  bounds = @reader.sleep_bounds()
  @wire.device.sleep_until_woken()
  slept = @wire.device.time - (@wire.traffic.reads[@wire.traffic.reads.size - 1] + @call_time / 2)
  expect bounds.shortest.micros() * 1_000 <= slept <= bounds.longest.micros() * 1_000 + 1
}

pub fn Rig.longest_wait(self, sensor: Sensor) -> Int {
  @audit(sensor).true_times.map(taken => @wait_of(taken)).max() else panic("nothing was delivered")
}

pub fn Rig.forget_errors(edit self) {
  for edit audit in @audits { audit.worst_error = 0 }
}
