// Makes all of the reader's calls on the bus, and checks what comes back as far as that can be done
// without knowing anything of earlier bursts.

import ./chip { BusFault, Chip, Rate, Sensor }
import ./drift { Reading }
import ./layout
import ./records { Mark }
import ./sampleclock { Problem, Settings }

// A bus that's always slower than `reading_limit` mustn't keep a drain from ending.
const most_readings = 4

// A burst of `size` bytes that was asked for at `started`, and a reading of the counter after it.
// `widened` is that reading with room for any damage that could have gone unseen.
pub data Fetched { size: Size, closing: Mark, started: Int, reading: Reading, widened: Reading }

// The closing mark took no room in the queue.
pub fn Fetched.queued(self) -> Int { @size / chip.record_size - 1 }

pub spec fn Fetched.describes(self, buffer: [u8]) -> Bool {
  @size <= buffer.size
    and layout.mark(buffer[..@size], @size - 7) == @closing
    and @widened.includes(@reading)
    and @reading.width() >= 0
}

// The queue is read first, since it's filling. The counter is read by a short call of its own,
// which gives a narrow window, and is later than every sample.
pub fn fetch(edit buffer: [u8], settings: Settings) -> Fetched fails Problem {
  claim if succeeds { result.describes(buffer) } else { never fails :no_room }
  claim Chip.read_queue.calls.size == 1
  claim if succeeds {
    any Chip.read_queue(burst) returned size { burst == buffer and size == result.size }
      and last checked_reading returned checked
      and result.reading == checked.reading
      and result.widened
        == checked.reading.widened(checked.witness else checked.reading, settings.tolerance_ppm)
  }

  // It takes two failed readings for a fault to cost a burst that was read whole.
  claim if fails :bus_fault {
    Chip.read_queue failed or take_reading.calls.count(call => call.result is none) >= 2
  }

  started = now()
  size = Chip.read_queue(edit buffer) catch BusFault(_) { fail :bus_fault }

  // The burst can't be read again, but the counter can. Starting over checks it as well as ever.
  Checked { reading, witness } = checked_reading(settings) catch :bus_fault {
    checked_reading(settings)
  }

  if reading.width() < 0 { fail :clock_lost }  // The processor's clock went back.
  widened = reading.widened(witness else reading, settings.tolerance_ppm)

  if not 0 <= size <= buffer.size { fail :garbled }
  closing = records.closing_mark(buffer[..size]) else fail :garbled
  if not drift.could_ever_precede(closing.counter, started, widened) { fail :garbled }
  Fetched { size, closing, started, reading, widened }
}

// A reading, and the next one if they were both prompt.
data Checked { reading: Reading, witness: Reading? }

// A reading has no check of its own, so it's only used if it agrees with the one before or after
// it. Timestamps can be off by as much as it's wide, so if none are prompt, the quickest is used.
fn checked_reading(settings: Settings) -> Checked fails Problem {
  claim if succeeds and result.witness is some(witness) {
    take_reading.calls.size >= 2
      and take_reading.calls[take_reading.calls.size - 2].result == result.reading
      and take_reading.calls[take_reading.calls.size - 1].result == witness
      and witness.follows(result.reading, settings.tolerance_ppm)
      and result.reading.width() <= prompt_width(settings)
      and witness.after - result.reading.before <= 2 * prompt_width(settings)
  }

  claim if succeeds and result.witness is none {
    take_reading returned result.reading and take_reading.calls.size == 4 and every i in 1..4 {
      if take_reading.calls[i - 1].result is some(earlier)
          and take_reading.calls[i].result is some(later)
          and later.follows(earlier, settings.tolerance_ppm) {
        not are_prompt(earlier, later, settings)
          and result.reading.width() <= min(earlier.width(), later.width())
      }
    }
  }

  claim if succeeds {
    any i in 1..take_reading.calls.size {
      take_reading.calls[i - 1].result is some(earlier)
        and take_reading.calls[i].result is some(later)
        and later.follows(earlier, settings.tolerance_ppm)
        and (result.reading == earlier or result.reading == later)
    }
  }

  // Two prompt readings are enough, if they agree and one comes straight after the other.
  claim if take_reading.calls.size > 2
      and take_reading.calls[0].result is some(first)
      and take_reading.calls[1].result is some(second) {
    not second.follows(first, settings.tolerance_ppm)
      or second.before > first.after
      or max(first.after - first.before, second.after - second.before)
        > 1_000 * (settings.reading_limit.micros() + settings.clock_step.micros())
  }

  var earlier = take_reading(settings), quickest: Reading? = none
  for _ in 1..most_readings {
    later = take_reading(settings)
    if later.follows(earlier, settings.tolerance_ppm) {
      if are_prompt(earlier, later, settings) {
        return Checked { reading: earlier, witness: later }
      }

      quickest = quicker(quickest else earlier, quicker(earlier, later))
    }

    earlier = later
  }

  reading = quickest else fail :clock_lost
  Checked { reading, witness: none }
}

// The greatest width of a reading that wasn't held up.
pub fn prompt_width(settings: Settings) -> Size {
  (settings.reading_limit + settings.clock_step).micros() * 1_000
}

fn are_prompt(earlier: Reading, later: Reading, settings: Settings) -> Bool {
  earlier.width() <= prompt_width(settings)
    and later.after - earlier.before <= 2 * prompt_width(settings)
}

fn quicker(a: Reading, b: Reading) -> Reading {
  if b.width() < a.width() { b } else { a }
}

pub fn take_reading(settings: Settings) -> Reading fails Problem {
  // The counter is read between the two times, and the second allows for the clock's step.
  claim before Chip.read_counter { now.calls.size == 1 }
  claim if succeeds {
    Chip.read_counter returned result.counter
      and now.calls.size == 2
      and now.calls[0].result == result.before
      and now.calls[1].result == result.after - 1_000 * settings.clock_step.micros()
  }

  before = now()
  counter = Chip.read_counter() catch BusFault(_) { fail :bus_fault }
  Reading { counter, before, after: now() + settings.clock_step.micros() * 1_000 }
}

// Claims count the calls of this, which leaves a provider free to call `Chip.now` itself.
fn now() -> Int { Chip.now() }

pub fn send_rate(sensor: Sensor, rate: Rate) fails Problem {
  Chip.set_rate(sensor, rate) catch BusFault(_) { fail :bus_fault }
}

pub fn send_level(level: Int) fails Problem {
  Chip.set_wakeup_level(level) catch BusFault(_) { fail :bus_fault }
}
