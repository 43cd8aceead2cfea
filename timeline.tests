import ./drift { Reading }

const accelerometer: [u8] = [1, 0, 0, 0, 0, 0, 0]
const gyroscope: [u8] = [2, 0, 0, 0, 0, 0, 0]

// A mark on a tick that's given as hundredths of a second.
fn mark(hundredths: Int, accelerometer_rate: Rate, gyroscope_rate: Rate = :off) -> List<u8> {
  fields = 256 * hundredths + (Int(accelerometer_rate) << 32) + (Int(gyroscope_rate) << 36)
  var check = 0
  for group in 0..11 { check ^= (fields >> (4 * group)) & 15 }
  concat([[u8(8)][..], u64(fields + (check << 44)).le_bytes()[..6]])
}

// A chip with a perfect clock, which started at time 0 and has now run for 10 seconds.
fn perfect_tracker() -> Tracker {
  Tracker(0, Reading { counter: 256_000, before: 10_000_000_000, after: 10_000_000_000 })
}

fn Timeline.feed(edit self, parts: [[u8]]) -> Bool {
  var tracker = perfect_tracker()
  pace = tracker.steer(@last_mark, 0)
  @unpack(concat(parts), tracker, pace)
}

// Starts the accelerometer at 100 Hz and the gyroscope at 50 Hz.
fn started() -> Timeline {
  var timeline = Timeline(Point { tick: perfect_tracker().tick_of(0), time: 0 }, 16)
  expect timeline.feed([mark(0, :off), mark(0, :hz_100, :hz_50)])
  timeline
}

// Describes what's waiting, with times in milliseconds.
fn Timeline.read_all(edit self, sensor: Sensor) -> Text {
  var words = List<Text>()
  while @peek(sensor) is some(batch) {
    words.push(match batch {
      :samples(samples) => samples.map(sample => "{F64(sample.time) / 1e6}").join(" ")
      :gap(:lost(count)) => "lost:{count}"
      :gap(:uncounted) => "lost:some"
    })

    @release(sensor)
  }

  words.join(" ")
}

test "mixed samples are separated and dated" {
  var timeline = started()
  expect timeline.feed([
    accelerometer,
    accelerometer,
    gyroscope,
    accelerometer,
    mark(3, :hz_100, :hz_50),
  ])
  expect timeline.read_all(:accelerometer) == "10 20 30"
  expect timeline.read_all(:gyroscope) == "20"
  expect timeline.read_all(:magnetometer) == ""
}

test "samples keep their own times after an overflow" {
  var timeline = started()
  expect timeline.feed([accelerometer, mark(1, :hz_100, :hz_50)])
  expect timeline.feed([gyroscope, accelerometer, mark(9, :hz_100, :hz_50)])
  expect timeline.read_all(:accelerometer) == "10 lost:7 90"
  expect timeline.read_all(:gyroscope) == "lost:3 80"
}

test "each side of a rate change has its own spacing" {
  var timeline = started()
  change = mark(1, :hz_100, :hz_50) + mark(1, :hz_400, :off)
  after = accelerometer.repeat(4)
  expect timeline.feed([accelerometer, change, after, mark(2, :hz_400, :off)])
  expect timeline.read_all(:accelerometer) == "10 12.5 15 17.5 20"
  expect timeline.read_all(:gyroscope) == ""
}

test "a gap that hides a rate change isn't given a count" {
  var timeline = started()
  expect timeline.feed([accelerometer, accelerometer, mark(9, :hz_200, :hz_50)])
  expect timeline.read_all(:accelerometer) == "lost:some 85 90"
  expect timeline.read_all(:gyroscope) == "lost:4"
}

test "a run that the chip couldn't have written is refused, and becomes a gap" {
  var timeline = started()
  bad = each(
    concat([accelerometer.repeat(2), gyroscope, mark(2, :hz_100, :hz_50)]),  // One too many.
    concat([gyroscope, mark(2, :hz_100, :hz_50)]),  // One is missing, after a mark.
    concat([accelerometer, gyroscope, mark(2, :hz_50, :hz_50)]),  // The rate changes unmarked.
    mark(0, :hz_100, :hz_50),  // Time goes back.
    concat([accelerometer, gyroscope]),
  )

  expect not timeline.feed([accelerometer, mark(1, :hz_100, :hz_50), bad])
  expect timeline.feed([accelerometer, mark(3, :hz_100, :hz_50)])
  expect timeline.read_all(:accelerometer) == "10 lost:1 30"
  expect timeline.read_all(:gyroscope) == "lost:1"
}

// Two hundredths of a second of both sensors, up to `hundredths`.
fn Timeline.feed_until(edit self, hundredths: Int) {
  expect @feed([accelerometer, accelerometer, gyroscope, mark(hundredths, :hz_100, :hz_50)])
}

test "a lag is taken off its own sensor's later samples" {
  var timeline = started()
  timeline.set_lag(:accelerometer, 25ms)
  timeline.feed_until(2)
  timeline.set_lag(:accelerometer, 1ms)
  timeline.feed_until(4)
  expect timeline.read_all(:accelerometer) == "-15 -5 29 39"
  expect timeline.read_all(:gyroscope) == "20 40"
}

test "a raised lag costs just the samples whose timestamps would repeat or go back" {
  (lag, expected) = each(
    (9_999us, "10 20 20.001 30.001 40.001 50.001"),
    (10ms, "10 20 lost:1 30 40 50"),
    (35ms, "10 20 lost:3 25"),
    (10s, "10 20 lost:4"),
  )

  var timeline = started()
  timeline.feed_until(2)
  timeline.set_lag(:accelerometer, lag)
  for hundredths in [4, 6] { timeline.feed_until(hundredths) }
  expect timeline.read_all(:accelerometer) == expected
  expect timeline.read_all(:gyroscope) == "20 40 60"
}
