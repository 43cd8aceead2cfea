part of wakeup

proof fn first_sample_gets_least_help(rates: Rates, period: Period, spare: Size) {
  require any rate: Rate { rate.period() == period }
  claim every taken: Int, last: Int {
    if taken > 0 and taken % period == 0 and taken + spare <= last {
      records_due(rates, period, period + spare) <= records_due(rates, taken, last)
    }
  } by {
    helps_first_sample_least(rates[0], period, spare, taken, last)
    helps_first_sample_least(rates[1], period, spare, taken, last)
    helps_first_sample_least(rates[2], period, spare, taken, last)
    helps_first_sample_least(:hz_0_78, period, spare, taken, last)  // This is the marks' rate.
  }
}

proof fn helps_first_sample_least(
  helper: Rate,
  period: Period,
  spare: Size,
  taken: Int,
  last: Int,
) {
  require any rate: Rate { rate.period() == period }
  require taken > 0 and taken % period == 0 and taken + spare <= last
  claim samples_taken(helper, period, period + spare) <= samples_taken(helper, taken, last)

  prove every rate: Rate {
    if rate.period() == period {
      samples_taken(helper, period, period + spare) <= samples_taken(helper, taken, last)
    }
  } by {
    cases rate
    cases helper
  }
}
