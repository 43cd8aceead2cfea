const second = 1_000_000_000

// When a tick begins, on a chip whose ticks are shorter than nominal by `drift_ppm`.
fn true_time(tick: Int, drift_ppm: Int) -> Int {
  Int(i128(tick) * 78_125 * (1_000_000 - drift_ppm) / 2_000_000)
}

// A reading that's made 10 us into a tick, and takes 20 us.
fn reading_at(tick: Int, drift_ppm: Int) -> Reading {
  time = true_time(tick, drift_ppm)
  Reading { counter: u32.wrap(tick), before: time, after: time + 20_000 }
}

// Takes in a reading, moves `point` up to it, and returns the pace that it moved at.
fn Tracker.follow(edit self, edit point: Point, reading: Reading, slack: Size = 80_000) -> Pace {
  expect @observe(reading)
  pace = @steer(point, slack)
  point = Point { tick: @tick, time: Line { origin: point, pace }.time_at(@tick) }
  pace
}

expect Line { origin: Point { tick: 5, time: 7 }, pace: nominal_pace }.time_at(25_605) == second + 7

test "the estimate stays in the window, across wraps of the counter" {
  drift_ppm = each(-30_000, -123, 0, 29_000, 30_000)
  step = each(3, 1_000, 50_000, 3 << 30, 5 << 32)
  var tracker = Tracker(30_000, reading_at(0, drift_ppm))
  var point = tracker.first_point(0)
  for round in 1..200 {
    _ = tracker.follow(edit point, reading_at(round * step, drift_ppm))
    expect (point.time - true_time(round * step, drift_ppm)).abs() <= 41_000
  }
}

test "once the pace is learned, a reading that's held up for 80 ms does no harm" {
  var tracker = Tracker(30_000, reading_at(0, 20_000))
  var point = tracker.first_point(0)
  for round in 1..20 {
    _ = tracker.follow(edit point, reading_at(round * 25_600, 20_000))
  }

  var reading = reading_at(20 * 25_600, 20_000)
  if each(true, false) { reading.before -= 80_000_000 } else { reading.after += 80_000_000 }
  _ = tracker.follow(edit point, reading)
  expect (point.time - true_time(20 * 25_600, 20_000)).abs() <= 41_000
}

test "an error within the slack is mended gradually, within the tolerance" {
  var tracker = Tracker(30_000, Reading { counter: 0, before: 0, after: 100_000_000 })
  var point = tracker.first_point(0)
  for round in 1..40 {
    pace = tracker.follow(edit point, reading_at(round * 2_560, 0), slack: 50_000_000)
    expect (pace - nominal_pace).abs() / (nominal_pace / 1_000_000) <= 30_000
  }

  expect (point.time - true_time(39 * 2_560, 0)).abs() <= 41_000
}

test "a larger error is mended in twice its own time, even on a chip that's at its limit" {
  (tolerance_ppm, drift_ppm) =
    each((0, 0), (50, 20), (30_000, 30_000), (500_000, 500_000), (500_000, -500_000))
  var tracker = Tracker(tolerance_ppm, reading_at(0, drift_ppm)), tick = 0
  var point = Point { tick: tracker.tick, time: each(-50_000_000, 50_000_000) }
  step = each(7, 100, 6_000)
  while true_time(tick, drift_ppm) < 100_000_000 {
    tick += step
    _ = tracker.follow(edit point, reading_at(tick, drift_ppm), slack: 0)
  }

  expect (point.time - true_time(tick, drift_ppm)).abs() <= 60_000
}

test "prompt readings never take the pace outside the tolerance" {
  drift_ppm = each(-30_000, 30_000)
  step = each(1, 1_000)
  var tracker = Tracker(30_000, reading_at(0, drift_ppm))
  var point = tracker.first_point(0)
  for round in 1..2_000 {
    // The counter is read at any point of its tick, and of the call.
    before = true_time(round * step, drift_ppm) + round * 7_919 % 57_000 - 20_000 + 1
    reading = Reading { counter: u32(round * step), before, after: before + 20_000 }
    expect tracker.shortest <= tracker.follow(edit point, reading) <= tracker.longest
  }
}

test "a clock just outside the tolerance is noticed, however often it's read" {
  drift_ppm = each(-30_100, 30_100)
  var tracker = Tracker(30_000, reading_at(0, drift_ppm)), tick = 10
  while tracker.observe(reading_at(tick, drift_ppm)) {
    tick += 10
    expect tick < 25_600
  }
}

test "a mark from just before a reading is told from one that's older or later" {
  tracker = Tracker(0, reading_at(0, 0))
  reading = Reading { counter: 2, before: 990_000, after: 1_000_000 }
  expect tracker.could_precede(2, 1_000_000, reading)
  expect tracker.could_precede(0xffff_ffe8, 0, reading)
  expect not tracker.could_precede(0xffff_ffe7, 0, reading)
  expect not tracker.could_precede(3, 0, reading)
}

type Share = Int where -100 <= it <= 100

test "a reading is taken in if just one number of wraps fits, and refused otherwise" (
  tolerance_ppm: Tolerance,
  drift_percent: Share,
  counter: u32,
) {
  drift_ppm = tolerance_ppm * drift_percent / 100
  for wraps in 0..50 {
    ticks = wraps * (1 << 32) + counter
    slept = true_time(ticks, drift_ppm)

    // How far the time slept is from fitting one wrap more or fewer.
    clearance = min(
      true_time(ticks + (1 << 32), tolerance_ppm) - slept,
      if wraps == 0 { second } else { slept - true_time(ticks - (1 << 32), -tolerance_ppm) },
    )

    var tracker = Tracker(tolerance_ppm, reading_at(0, drift_ppm))
    first = tracker.tick
    if tracker.observe(reading_at(ticks, drift_ppm)) {
      expect clearance > 0 and tracker.tick == first + ticks
    } else {
      expect clearance <= 20_000 + tick_limit  // A reading can't tell times apart by less.
    }
  }
}
