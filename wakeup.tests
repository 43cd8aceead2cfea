import ./chip { Rate }

const budget = Budget { capacity: 512, worst_delay: 100ms, tolerance_ppm: 0 }

// 11 samples, a mark and a rate change can follow the 498 records that don't yet wake anyone.
expect budget.level_for([:hz_100, :off, :off]) == 499
expect budget.level_for(chip.all_off) == 510
expect budget.level_for([:hz_6400, :off, :off]) is none

test "a chip that may run fast gets more room" {
  expect budget.level_for([:hz_1600, :off, :off]) == 349
  expect Budget { ..budget, tolerance_ppm: 50_000 }.level_for([:hz_1600, :off, :off]) == 341
}

test "no level covers an endless delay" {
  endless = Budget {
    capacity: 65_536,
    worst_delay: Duration.from_seconds(1 << 50),
    tolerance_ppm: 0,
  }

  expect endless.level_for(chip.all_off) is none
}

test "the level just fits what arrives, counted tick by tick" (
  rates: [Rate; 3],
  capacity: QueueCapacity,
  delay_ms: u8,
  tolerance_ppm: Tolerance,
) {
  // Everything is due at once on tick 0, which is the worst tick to be woken on.
  var arrivals = 2, tick = 0
  while tick * 78_125 * (1_000_000 - tolerance_ppm) <= Int(delay_ms) * 2_000_000_000_000 {
    arrivals += Int(tick % 32_768 == 0)
    arrivals += rates.count(rate => rate != :off and tick % (65_536 >> Int(rate)) == 0)
    tick += 1
  }

  worst_delay = Duration.from_ms(delay_ms)
  match Budget { capacity, worst_delay, tolerance_ppm }.level_for(rates) {
    some(level) => expect level >= 1 and level - 1 + arrivals == capacity
    none => expect arrivals > capacity
  }
}
