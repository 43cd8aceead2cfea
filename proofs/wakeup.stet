part of wakeup

proof fn mark_tick_brings_most(rate: Rate, ticks: Size) {
  spec most = samples_taken(rate, chip.mark_period, chip.mark_period + ticks)
  claim every first: Int, more: Int {
    if first > 0 and 0 <= more <= ticks { samples_taken(rate, first, first + more) <= most }
  }
}

proof fn first_sample_gets_least_help(rates: Rates, period: Period, spare: Size) {
  require any rate: Rate { rate.period() == period }
  claim every taken: Int, last: Int {
    if taken > 0 and taken % period == 0 and taken + spare <= last {
      records_due(rates, period, period + spare) <= records_due(rates, taken, last)
    }
  } by {
    helps_first_sample_least(rates[0], period, spare, taken, last)
    helps_first_sample_least(rates[1], period, spare, taken, last)
    helps_first_sample_least(rates[2], period, spare, taken, last)
    helps_first_sample_least(:hz_0_78, period, spare, taken, last)  // This is the marks' rate.
  }
}

proof fn helps_first_sample_least(
  helper: Rate,
  period: Period,
  spare: Size,
  taken: Int,
  last: Int,
) {
  require any rate: Rate { rate.period() == period }
  require taken > 0 and taken % period == 0 and taken + spare <= last
  claim samples_taken(helper, period, period + spare) <= samples_taken(helper, taken, last)

  prove every rate: Rate {
    if rate.period() == period {
      samples_taken(helper, period, period + spare) <= samples_taken(helper, taken, last)
    }
  } by {
    cases rate
  }
}

proof fn slower_takes_fewer(faster: Rate, slower: Rate) {
  claim every first: Int, more: Int {
    if Int(slower) <= Int(faster) and first > 0 and more >= 0 {
      samples_taken(slower, first, first + more) <= samples_taken(faster, first, first + more)
    }
  } by {
    cases faster
    cases slower
  }
}

proof fn least_help_is_enough(
  budget: Budget,
  before: Rates,
  after: Rates,
  period: Period,
  limit: Duration,
  spare: Size,
) {
  require is_one_change(before, after)
  require budget.is_in_time(spare, limit) and not budget.is_in_time(spare + 1, limit)
  claim every i in 0..3 {
    every level: Int {
      if before[i].period() == period
          and level
            <= records_due(before, period, period) + records_due(after, period + 1, period + spare)
          and budget.keeps_limit(level, before, period, limit)
          and (if after[i].period() is some(next) {
            budget.keeps_limit(level, after, next, limit)
          }) {
        budget.keeps_limit_across(level, before, after, period, limit)
      }
    }
  } by {
    prove level <= records_due(before, period, period + spare)
    prove if after[i].period() is some(next) { level <= records_due(after, next, next + spare) }
    prove every taken: Int, change: Int, last: Int {
      if 0 < taken <= change <= last and taken % period == 0 and taken + spare <= last {
        level <= records_due(before, taken, change) + records_due(after, change + 1, last)
      }
    } by {
      gets_least_help(before, after, i, period, spare, taken, change, last)
    }
  }
}

// The fewest records that come with a sensor's first sample before a change, after it or across it.
spec fn least_help(before: Rates, after: Rates, i: Int, period: Period, spare: Size) -> Int {
  across = records_due(before, period, period) + records_due(after, period + 1, period + spare)
  least = min(records_due(before, period, period + spare), across)
  next = after.get(i)?.period() else return least
  min(least, records_due(after, next, next + spare))
}

proof fn gets_least_help(
  before: Rates,
  after: Rates,
  i: Int,
  period: Period,
  spare: Size,
  taken: Int,
  change: Int,
  last: Int,
) {
  require is_one_change(before, after) and 0 <= i < 3 and before[i].period() == period
  require 0 < taken <= change <= last <= Int.max_value()
    and taken % period == 0
    and taken + spare <= last
  claim least_help(before, after, i, period, spare)
    <= records_due(before, taken, change) + records_due(after, change + 1, last)

  prove records_due(after, taken, last)
    == records_due(after, taken, change) + records_due(after, change + 1, last)

  if every j in 0..3 { Int(before[j]) <= Int(after[j]) } {
    slower_queues_fewer(after, before, change + 1, last)
    first_sample_gets_least_help(before, period, spare)
  } else if after[i].period() is some(next) and taken % next == 0 {
    slower_queues_fewer(before, after, taken, change)
    first_sample_gets_least_help(after, next, spare)
  } else {
    // The sample is one that the new rate wouldn't take, and so is the first.
    slower_queues_fewer(before, after, taken + 1, change)
    first_sample_gets_least_help(after, period, spare)
    prove records_due(before, taken, taken) == records_due(after, taken, taken) + 1
    prove records_due(before, period, period) <= records_due(after, period, period) + 1
  }
}

proof fn slower_queues_fewer(faster: Rates, slower: Rates, first: Int, last: Int) {
  require 0 < first <= last + 1
    and last <= Int.max_value()
    and every i in 0..3 { Int(slower[i]) <= Int(faster[i]) }
  claim records_due(slower, first, last) <= records_due(faster, first, last)

  slower_takes_fewer(faster[0], slower[0])
  slower_takes_fewer(faster[1], slower[1])
  slower_takes_fewer(faster[2], slower[2])
}

proof fn lower_keeps_limits(budget: Budget, rates: Rates, limits: Limits, level: Int) {
  require budget.keeps_limits(level, rates, limits)
  claim every i in 0..3 {
    every lower: Int {
      if lower <= level and limits[i] is some(limit) and rates[i].period() is some(period) {
        budget.keeps_limit(lower, rates, period, limit)
      }
    }
  }
}

proof fn sleeps_are_between(rates: Rates, level: Int, fewest: Int, most: Int) {
  require is_signal_tick(rates, chip.mark_period - 1, level, chip.mark_period + fewest)
  require is_signal_tick(rates, 0, level, most)
  claim every emptied: Int, signal: Int {
    if is_signal_tick(rates, emptied, level, signal) { fewest < signal - emptied <= most }
  } by {
    samples_are_between(rates[0], emptied, signal, fewest, most)
    samples_are_between(rates[1], emptied, signal, fewest, most)
    samples_are_between(rates[2], emptied, signal, fewest, most)
    samples_are_between(:hz_0_78, emptied, signal, fewest, most)  // This is the marks' rate.
  }
}

proof fn samples_are_between(rate: Rate, emptied: Int, signal: Int, fewest: Int, most: Int) {
  require 0 <= emptied < signal and most > 0
  claim if signal - emptied <= fewest {
    samples_taken(rate, emptied + 1, signal)
      <= samples_taken(rate, chip.mark_period, chip.mark_period + fewest - 1)
  }

  claim if signal - emptied > most {
    samples_taken(rate, emptied + 1, signal - 1) >= samples_taken(rate, 1, most)
  }
}
