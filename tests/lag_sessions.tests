// Generated sessions with lags, beside a twin that only drains wherever the first sets a lag.

import ../chip { Rate, Rates, Sensor }
import ../sampleclock { Lag, Problem, Sample, Settings }
import ../simulator { Mishap, Options }
import ./support/rig { Rig, ms }
import ./support/setups { Drift }
import ./support/wire { DrainPosition, at_call }

type Trouble = stall(u8) | refused | reply_lost | reset | misread(u32)

type Step =
  | sleep(u8)
  | wake
  | read(Sensor)
  | set_rate(Sensor, Rate)
  | set_wait_limit(Sensor, spare_ms: u8)
  | set_lag(Sensor, Lag)
  | set_short_lag(Sensor, micros: u16)
  | plan(DrainPosition, Trouble)

fn Trouble.mishap(self) -> Mishap {
  match self {
    :stall(millis) => :stall_after(Int(millis) * ms)
    :refused => :refused
    :reply_lost => :reply_lost
    :reset => :reset_before
    :misread(bits) => :misread(bits)
  }
}

fn Step.new_lag(self) -> (Sensor, Lag)? {
  match self {
    :set_lag(sensor, lag) => (sensor, lag)
    :set_short_lag(sensor, micros) => (sensor, 1us * micros)
    else => none
  }
}

fn Rig.attempt(edit self, step: Step, sets_lags: Bool) -> Problem? {
  {
    match step {
      :sleep(millis) => @wire.device.sleep(Int(millis) * ms)
      :wake => {
        @wire.device.sleep_until_woken()
        @drain()
      }
      :read(_) => {}
      :set_rate(sensor, rate) => @set_rate(sensor, rate)
      :set_wait_limit(sensor, spare_ms) => @set_wait_limit(sensor, 1ms * (1 + Int(spare_ms)))
      :set_lag(_, _) | :set_short_lag(_, _) => {
        if sets_lags and step.new_lag() is some((sensor, lag)) {
          @set_lag(sensor, lag)
        } else {
          @drain()
        }
      }
      :plan(position, trouble) => @wire.plan(at_call(position, trouble.mishap()))
    }
  } catch problem {
    return problem
  }

  none
}

fn Rig.unread(edit self, sensor: Sensor) -> List<Sample> {
  var unread = List<Sample>()
  @reader.read(sensor, batch => {
    if batch is :samples(samples) { unread.extend(samples) }
  })

  unread
}

// What an application would work out by hand for one sensor, reading the twin after every call.
type ByHand { lag: Lag = 0s, samples: List<Sample> = [] }

fn ByHand.add(edit self, sample: Sample) {
  time = sample.time - @lag.micros() * 1_000
  if @samples.last() is some(last) and time <= last.time { return }
  @samples.push(Sample { ..sample, time })
}

test "whatever happens, lags only move timestamps and leave out those that wouldn't increase" (
  drift_ppm: Drift,
  first_counter: u32,
  record_us: u8,
  rates: Rates,
  steps: List<Step>,
) {
  // The two aren't read at the same times, so the rings mustn't fill. A call reads at most five
  // queues.
  ring_capacity = 5 * 64 * (steps.size + 4)
  settings = Settings { queue_capacity: 64, worst_delay: 1ms, ring_capacity }
  options = Options { drift_ppm, first_counter, record_time: Int(record_us) * 1_000 }
  var rig = Rig(settings, options), twin = Rig(settings, options)
  var delivered = List.filled(3, List<Sample>()), expected = List.filled(3, ByHand {})
  opening = Sensor.all.map(sensor => Step.set_rate(sensor, rates[Int(sensor)]))
  for step in opening + steps + [Step.wake] {
    problem = rig.attempt(step, sets_lags: true)
    expect problem == twin.attempt(step, sets_lags: false)
    expect rig.wire.traffic == twin.wire.traffic
      and rig.reader.sleep_bounds() == twin.reader.sleep_bounds()
    for i, sensor in Sensor.all {
      for sample in twin.unread(sensor) { expected[i].add(sample) }
    }

    if problem is none and step.new_lag() is some((sensor, lag)) { expected[Int(sensor)].lag = lag }
    expect Sensor.all.all(sensor => rig.reader.lag(sensor) == expected[Int(sensor)].lag)
    if step is :read(sensor) { delivered[Int(sensor)] += rig.unread(sensor) }
  }

  for i, sensor in Sensor.all {
    expect delivered[i] + rig.unread(sensor) == expected[i].samples
  }
}
