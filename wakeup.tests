import ./chip { Rate, Rates }

const budget = Budget { capacity: 512, worst_delay: 100ms, tolerance_ppm: 0 }

// 11 samples, a mark and a rate change can follow the 498 records that don't yet wake anyone.
expect budget.level_with_room([:hz_100, :off, :off]) == 499
expect budget.level_with_room(chip.all_off) == 510
expect budget.level_with_room([:hz_6400, :off, :off]) is none

test "a chip that may run fast gets more room" {
  expect budget.level_with_room([:hz_1600, :off, :off]) == 349
  expect Budget { ..budget, tolerance_ppm: 50_000 }.level_with_room([:hz_1600, :off, :off]) == 341
}

test "no level covers an endless delay" {
  endless = Budget {
    capacity: 65_536,
    worst_delay: Duration.from_seconds(1 << 50),
    tolerance_ppm: 0,
  }

  expect endless.level_with_room(chip.all_off) is none
}

test "the level just fits what arrives, counted tick by tick" (
  rates: [Rate; 3],
  capacity: QueueCapacity,
  delay_ms: u8,
  tolerance_ppm: Tolerance,
) {
  // Everything is due at once on tick 0, which is the worst tick to be woken on.
  var arrivals = 2, tick = 0
  while tick * 78_125 * (1_000_000 - tolerance_ppm) <= Int(delay_ms) * 2_000_000_000_000 {
    arrivals += Int(tick % 32_768 == 0)
    arrivals += rates.count(rate => rate != :off and tick % (65_536 >> Int(rate)) == 0)
    tick += 1
  }

  worst_delay = Duration.from_ms(delay_ms)
  match Budget { capacity, worst_delay, tolerance_ppm }.level_with_room(rates) {
    some(level) => expect level >= 1 and level - 1 + arrivals == capacity
    none => expect arrivals > capacity
  }
}

// The tick of each record that the chip queues from tick 0 on, until there are `extra` beyond those
// of one mark's period, after which they repeat.
fn record_ticks(rates: Rates, extra: Int) -> List<Int> {
  periods = rates.filter(rate => rate != :off).map(rate => 65_536 >> Int(rate)) + [32_768]
  step = periods.min() else panic("the marks have a period")
  var ticks = List<Int>(), tick = 0
  while ticks.size < extra or ticks[ticks.size - extra] <= 32_768 {
    ticks.grow_by(periods.count(period => tick % period == 0), tick)
    tick += step
  }

  ticks
}

// Tries each of the sensors' samples as the first in the queue.
fn Budget.has_late_sample(self, level: Int, rates: Rates, limits: Limits) -> Bool {
  ticks = record_ticks(rates, level)
  for i, rate in rates {
    limit = limits[i] else continue
    if rate == :off { continue }
    for n in 0..(1 << Int(rate)) / 2 {
      taken = n * (65_536 >> Int(rate))
      signal = ticks[ticks.partition_point(tick => tick < taken) + level - 1]
      wait_us = ((signal - taken) * (1_000_000 + @tolerance_ppm)).ceil_div(25_600)
      if wait_us * 1us + @worst_delay > limit { return true }
    }
  }

  false
}

test "the level is the highest at which no sample is late, tried sample by sample" (
  rates: [Rate; 3],
  capacity: QueueCapacity,
  delay_ms: u8,
  tolerance_ppm: Tolerance,
  spares: [u16?; 3],
) {
  drawn = Budget { capacity, worst_delay: Duration.from_ms(delay_ms), tolerance_ppm }
  for unit in [1us, 50us, 10ms] {
    var limits = no_limits
    for i, spare in spares {
      limits[i] = spare.map(n => drawn.worst_delay + unit * Int(n))
    }

    room = drawn.level_with_room(rates) else {
      expect drawn.level_for(rates, limits) is none
      return
    }

    level = try drawn.level_for(rates, limits)
    expect 1 <= level <= room and not drawn.has_late_sample(level, rates, limits)
    expect level == room or drawn.has_late_sample(level + 1, rates, limits)
  }
}

test "no limit is too long" {
  largest = Budget { capacity: 65_536, worst_delay: 0s, tolerance_ppm: 0 }
  rates: Rates = [:hz_12800, :hz_12800, :hz_12800]
  forever = Duration.from_seconds(1 << 50)
  expect largest.level_for(rates, [forever, forever, forever]) == 65_531
}

test "a change only lowers the level as far as a sample that's waiting needs" {
  limits: Limits = [1s, none, none]
  on: Rates = [:hz_100, :off, :off]
  expect budget.level_for_change(on, chip.all_off, no_limits) == 499
  expect budget.level_for_change(on, chip.all_off, limits) == 1
  expect budget.level_for_change(chip.all_off, on, limits) == 91

  // At 0.78 Hz each sample comes with a mark, but the last one at 100 Hz needn't.
  slow: Rates = [:hz_0_78, :off, :off]
  expect budget.level_for(slow, limits) == 2 and budget.level_for_change(on, slow, limits) == 1
}

test "the sleep's bounds are the tightest, tried for a read between each two records" (
  rates: [Rate; 3],
  level: QueueCapacity,
  tolerance_ppm: Tolerance,
) {
  ticks = record_ticks(rates, level)
  var fewest = Int.max_value(), most = 0
  for next in 1..=ticks.size - level {
    if ticks[next - 1] == ticks[next] { continue }
    signal = ticks[next + level - 1]
    fewest = min(fewest, signal - ticks[next])
    most = max(most, signal - ticks[next - 1])
  }

  bounds = Budget { ..budget, capacity: level, tolerance_ppm }.sleep_bounds(level, rates)
  expect 0 <= fewest * (1_000_000 - tolerance_ppm) - bounds.shortest.micros() * 25_600 < 25_600
  expect 0 <= bounds.longest.micros() * 25_600 - most * (1_000_000 + tolerance_ppm) < 25_600
}
