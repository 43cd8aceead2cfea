// Takes in each burst that's read. This is the only way that samples reach the rings.

part of sampleclock

// Dates the burst that's in the buffer, and puts its samples in the rings.
fn Reader.take_in(edit self, fetched: Fetched) fails Problem {
  proved require fetched.describes(@buffer)
  claim if succeeds {
    @requested == fetched.closing.rates
      and @requested == @timeline.rates
      and (@requested == old @requested or @requested == old @timeline.rates)
  }

  spec burst = (old @buffer)[..fetched.size]
  claim @has_entered(burst, old self, is_whole: succeeds)
    or (fails and @has_entered_nothing(old self))
  claim if fails :clock_lost { @has_entered_nothing(old self) } else { succeeds or fails :garbled }
  claim if succeeds {
    @is_on_time(fetched.reading) and @is_on_time(fetched.widened)
  }

  claim if fails :garbled { @requested == old @requested }

  pace = @follow_clock(fetched)
  if not @timeline.unpack(@buffer[..fetched.size], @tracker, pace) { fail :garbled }
  @requested = fetched.closing.rates
}
