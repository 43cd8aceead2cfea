// Gives the chip the wakeup level that wakeup.stet chooses.

part of sampleclock

fn Reader.set_level(edit self, level: Int) fails Problem {
  @level = none
  bus.send_level(level)
  @level = level
}

fn Settings.budget(self) -> Budget {
  // The claims about levels use this too, so they wouldn't notice a slip here.
  claim result.capacity == @queue_capacity
    and result.worst_delay == @worst_delay
    and result.tolerance_ppm == @tolerance_ppm

  Budget { capacity: @queue_capacity, worst_delay: @worst_delay, tolerance_ppm: @tolerance_ppm }
}
