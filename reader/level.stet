// Gives the chip the wakeup level that wakeup.stet chooses.

part of sampleclock

// Whether a drain that has taken in this burst has to send the level. It can't be read back, so
// it's also sent whenever there's a reason to doubt that the chip has it.
fn Reader.needs_level(self, level: Int, fetched: Fetched) -> Bool {
  // A reset leaves the chip's level at 1. With every sensor off that can go unnoticed, and a new
  // rate could then hide it for good.
  may_have_been_reset = @requested == chip.all_off or @is_level_stale

  // A queue that's too full is the only sign that a write of the level was damaged.
  may_be_damaged = fetched.queued() > @settings.budget().most_queued(level, @requested)
  @level != level or may_have_been_reset or may_be_damaged
}

fn Reader.set_level(edit self, level: Int) fails Problem {
  @level = none
  bus.send_level(level)
  @level = level
  @is_level_stale = false
}

fn Settings.budget(self) -> Budget {
  // The claims about levels use this too, so they wouldn't notice a slip here.
  claim result.capacity == @queue_capacity
    and result.worst_delay == @worst_delay
    and result.tolerance_ppm == @tolerance_ppm

  Budget { capacity: @queue_capacity, worst_delay: @worst_delay, tolerance_ppm: @tolerance_ppm }
}
