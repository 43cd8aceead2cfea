// What a burst says about each sensor's samples. Only claims use this. It lists the ticks that were
// sampled one by one, and shares no code with timeline.stet, which is proved to agree with it.

import ./chip { Rate, Rates, Sensor, Value }
import ./drift { Line }
import ./layout
import ./ring { Fate }
import ./timeline { Lag, Lags }

// The last mark's tick and rates, and the fate of each sensor's samples up to it.
pub spec data Ledger { tick: Int, rates: Rates, logs: List<List<Fate>> } where logs.size == 3

// The last tick whose samples may be in the burst, and the line and lags that date them.
pub spec data Dating { last_tick: Int, line: Line, lags: Lags }

pub spec data Outcome { ledger: Ledger, is_whole: Bool }

// Enters a burst's runs, up to the first that the chip couldn't have written.
pub spec fn Ledger.with_burst(self, bytes: [u8], dating: Dating, is_first: Bool) -> Outcome {
  decreases bytes.size

  next = @with_run(bytes, dating, is_first)
    else return Outcome { ledger: self, is_whole: bytes.size == 0 }
  next.with_burst(bytes[layout.samples_end(bytes, 0) + 7..], dating, false)
}

// Goes on from an unrelated tick, after a gap of unknown length.
pub spec fn Ledger.restarted(self, tick: Int, rates: Rates) -> Ledger {
  Ledger { tick, rates, logs: @logs.map(log => log + [Fate.uncounted]) }
}

// Enters the samples up to the first mark. Overflow can only have taken some from a burst's first
// run.
pub spec fn Ledger.with_run(self, bytes: [u8], dating: Dating, is_first: Bool) -> Ledger? {
  mark = try layout.mark(bytes, layout.samples_end(bytes, 0))
  end = dating.last_tick - (dating.last_tick - mark.counter).floor_mod(1 << 32)
  if not @could_continue(bytes, mark.rates, end, is_first) { return none }
  @continued(bytes, mark.rates, end, dating.line, dating.lags)
}

pub spec fn Ledger.could_continue(
  self,
  bytes: [u8],
  rates: Rates,
  end: Int,
  may_have_lost: Bool,
) -> Bool {
  @tick <= end and every i in 0..3 {
    taken = sampled_ticks(rates[i], @tick, end).size
    present = layout.values(bytes, 0, Sensor.all[i]).size
    if may_have_lost { present <= taken } else { present == taken and @is_steady(i, rates, end) }
  }
}

pub spec fn Ledger.continued(
  self,
  bytes: [u8],
  rates: Rates,
  end: Int,
  line: Line,
  lags: Lags,
) -> Ledger {
  logs = [
    @continued_log(:accelerometer, bytes, rates, end, line, lags),
    @continued_log(:gyroscope, bytes, rates, end, line, lags),
    @continued_log(:magnetometer, bytes, rates, end, line, lags),
  ]

  Ledger { tick: end, rates, logs }
}

pub spec fn Ledger.continued_log(
  self,
  sensor: Sensor,
  bytes: [u8],
  rates: Rates,
  end: Int,
  line: Line,
  lags: Lags,
) -> [Fate] {
  i = Int(sensor)
  times = timestamps(sampled_ticks(rates[i], @tick, end), line, lags[i])
  values = layout.values(bytes, 0, sensor)
  @logs[i] + fates(times, values, @is_steady(i, rates, end), ring.last_time(@logs[i]))
}

// Whether a sensor is known to have kept one rate on all the ticks up to `end`.
spec fn Ledger.is_steady(self, i: Int, rates: Rates, end: Int) -> Bool {
  require 0 <= i < 3

  rates[i] == @rates[i] or end == @tick
}

// Each tick's own time, less the lag.
pub spec fn timestamps(ticks: [Int], line: Line, lag: Lag) -> [Int] {
  ticks.map(tick => line.exact_time_at(tick) - 1_000 * lag.micros())
}

// The values belong to the last of the times, and the rest are a gap. So is any value whose time
// isn't later than `previous`, which is that of the sensor's last sample.
pub spec fn fates(times: [Int], values: [Value], is_counted: Bool, previous: Int) -> [Fate] {
  lost = times.size - values.size
  if lost < 0 { return [] }
  gap: [Fate] = if is_counted { ring.all_lost(lost) } else { [:uncounted] }
  gap + range_list(0, values.size).map(n => {
    if times[lost + n] > previous { Fate.stored(times[lost + n], values[n]) } else { Fate.lost }
  })
}

// Whether the end of a log has stored each of these values that was taken after `time`.
pub spec fn stores_all_after(
  log: [Fate],
  time: Int,
  ticks: [Int],
  values: [Value],
  line: Line,
) -> Bool {
  values.size <= min(log.size, ticks.size) and every n, value in values {
    if line.exact_time_at(ticks[ticks.size - values.size + n]) > time {
      log[log.size - values.size + n] is :stored(_, stored) and stored == value
    }
  }
}

pub proof fn only_overlap_is_lost(
  earlier: Ledger,
  sensor: Sensor,
  bytes: [u8],
  rates: Rates,
  end: Int,
  line: Line,
  lags: Lags,
) {
  spec i = Int(sensor)
  spec ticks = sampled_ticks(rates[i], earlier.tick, end)
  spec values = layout.values(bytes, 0, sensor)
  spec log = earlier.continued_log(sensor, bytes, rates, end, line, lags)
  claim every time: Int {
    if values.size <= ticks.size
        and time >= ring.last_time(earlier.logs[i]) + 1_000 * lags[i].micros() {
      stores_all_after(log, time, ticks, values, line)
    }
  }
}

// The ticks on which a sensor takes a sample, after `start` and up to and including `end`.
pub spec fn sampled_ticks(rate: Rate, start: Int, end: Int) -> [Int] {
  decreases end - start

  if end <= start { return [] }
  earlier = sampled_ticks(rate, start, end - 1)
  if spacing(rate) is some(ticks) and end.floor_mod(ticks) == 0 { earlier + [end] } else { earlier }
}

// 25,600 ticks a second, divided by the rate.
spec fn spacing(rate: Rate) -> chip.Period? {
  match rate {
    :off => none
    :hz_0_78 => 32_768
    :hz_1_56 => 16_384
    :hz_3_13 => 8_192
    :hz_6_25 => 4_096
    :hz_12_5 => 2_048
    :hz_25 => 1_024
    :hz_50 => 512
    :hz_100 => 256
    :hz_200 => 128
    :hz_400 => 64
    :hz_800 => 32
    :hz_1600 => 16
    :hz_3200 => 8
    :hz_6400 => 4
    :hz_12800 => 2
  }
}

pub proof fn sampled_ticks_are_periodic(rate: Rate, start: Int, end: Int) {
  require start <= end
  decreases end - start

  spec ticks = sampled_ticks(rate, start, end)
  claim if rate.period() is some(period) {
    ticks.size == end.floor_div(period) - start.floor_div(period)
      and every n in 0..ticks.size { ticks[n] == (start.floor_div(period) + 1 + n) * period }
  } else {
    ticks.size == 0
  }

  prove rate.period() == spacing(rate)
  if start < end { sampled_ticks_are_periodic(rate, start, end - 1) }
}
