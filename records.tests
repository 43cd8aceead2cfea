// These bytes were worked out by hand from the layout in chip.stet.
const burst: [u8] = [
  1, 0x01, 0x00, 0xff, 0xff, 0x00, 0x80,
  4, 0xff, 0x7f, 0x34, 0x12, 0x08, 0x00,
  1, 0x08, 0x08, 0x08, 0x08, 0x08, 0x08,
  8, 0x78, 0x56, 0x34, 0x12, 0x08, 0x66,
]

const mark = Mark { counter: 0x1234_5678, rates: [:hz_100, :off, :hz_25] }

expect Rate.hz_100.period() == 256 and Rate.hz_0_78.period() == 32_768
expect Rate.hz_12800.period() == 2 and Rate.off.period() is none

test "a run counts each sensor's samples up to its mark" {
  expect first_run(burst) == Run { counts: [2, 0, 1], mark, size: 28 }
  expect first_run(concat([burst[21..], burst])) == Run { counts: [0, 0, 0], mark, size: 7 }
  expect closing_mark(burst) == mark
}

test "values are signed and little-endian" {
  expect value_at(burst, 0) == Value { x: 1, y: -1, z: -32_768 }
  expect value_at(burst, 7) == Value { x: 32_767, y: 0x1234, z: 8 }
}

test "a burst that's cut short is refused" {
  short = burst[..each(0..28)]
  expect first_run(short) is none and closing_mark(short) is none
}

test "any one flipped bit in a tag or a mark is noticed" {
  var damaged = copy burst
  damaged[each(0, 7, 14, 21, 22, 23, 24, 25, 26, 27)] ^= 1 << each(0..8)
  expect first_run(damaged) is none
}
