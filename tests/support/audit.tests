// Checks each batch that's read against the samples that the chip really took.

import ../../sampleclock { Batch, Lag }
import ../../simulator { Taken }

// A call of `set_lag` that succeeded.
pub data LagChange { began: Int, returned: Int, from: Lag, to: Lag }

// What an application has been given for one sensor.
pub data Audit {
  // The place in the chip's history of the first sample that's neither delivered nor counted lost.
  next: Int = 0,
  is_in_uncounted_gap: Bool = false,
  times: List<Int> = [],
  true_times: List<Int> = [],
  numbers: List<Int> = [],
  lost: Int = 0,
  uncounted_gaps: Int = 0,
  worst_error: Int = 0,
  lag_changes: List<LagChange> = [],

  // Each batch in turn, as "0 to 495", "gap of 12" or "uncounted gap".
  batches: List<Text> = [],
}

// How far a timestamp is from the truth, with its lag added back. A sample that was taken while the
// lag was being set may have either.
fn Audit.error_of(self, time: Int, taken: Int) -> Int {
  change = @lag_changes.last_where(made => made.began < taken) else return (time - taken).abs()
  with_old = (time + change.from.micros() * 1_000 - taken).abs()
  with_new = (time + change.to.micros() * 1_000 - taken).abs()
  if taken > change.returned { with_new } else { min(with_old, with_new) }
}

pub fn Audit.check(edit self, batch: Batch, history: [Taken]) {
  match batch {
    :gap(:lost(count)) => {
      expect count > 0
      @next += count
      @lost += count
      @batches.push("gap of {count}")
    }
    :gap(:uncounted) => {
      @is_in_uncounted_gap = true
      @uncounted_gaps += 1
      @batches.push("uncounted gap")
    }
    :samples(samples) => {
      @batches.push("{samples[0].number} to {samples[samples.size - 1].number}")
      if @is_in_uncounted_gap {
        while history[@next].value != samples[0].value { @next += 1 }
        @is_in_uncounted_gap = false
      }

      for sample in samples {
        taken = history[@next]
        expect sample.value == taken.value
        if @times.last() is some(previous) { expect sample.time > previous }
        @times.push(sample.time)
        @true_times.push(taken.time)
        @numbers.push(sample.number)
        @worst_error = max(@worst_error, @error_of(sample.time, taken.time))
        @next += 1
      }
    }
  }
}
