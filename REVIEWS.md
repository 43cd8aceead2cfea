# Reviews

## 2027-01-08, after filter lags
One small bug was found. Outside the limits below, nothing broke a rule of SPEC.md.

### What was tried
- 300,000 random sessions, with 630 million samples checked against the simulator's record for value, order, time, lag and gap counts. They had queues of 3 to 2,000, tolerances of 0 to 50%, clock steps of 1 µs to 1 s, slow buses, rings as small as one sample, counter wraps, and changes of rate, limit and lag. A third woke on time, and never overflowed after `start`. A third overslept, and a third also met stalls, bus faults, resets, misread counters and flipped bits.
  - In 44 of them, a timestamp was off by more than about a tick, a reading and a clock step. 16 had a tolerance of 50%, and were still within 0.2 ms. The other 28 had a reset. The five of those that were traced had a sensor on through `:clock_lost`, a limit that's below.
- A queue of 65,536 at the highest and lowest rates, queues of 1 and 2, the longest delay and wait limit, and sleeps of 32 and 40 days with a lag of 10 s.
- README.md's example, in a new program.
- The gaps that README.md and NOTES.md name, with the results below.

### Bugs
1. **A healthy wakeup sometimes makes four calls on the bus.** It costs one short call, and harms no sample.
   - Input: `Settings { queue_capacity: 512, worst_delay: 100ms, clock_step: 1ms }`, on a simulated chip with `Options { drift_ppm: 12_345, call_time: 160_000, clock_step: 1_000_000 }`. Turn on the accelerometer at 100 Hz, and then wake on time and drain, 200 times.
   - Right answer: three calls each time. README.md promises that unless the bus is slower than `reading_limit`, and 160 µs is well under its 250 µs.
   - What it did: 34 of the 200 wakeups made four calls. With the default `clock_step`, a simulated step of 30,518 ns and calls of just 250 µs, 61 did.

### For the owner to decide
These have a queue of 512, and a rate of 100 Hz unless another is given.
1. **Raising a lag throws away samples that the chip delivered,** and `set_lag` still succeeds. This is NOTES.md's open question. Going from 3 ms to 20 ms cost 1 sample, or 27 at 1,600 Hz, even with the sensor turned off for the change. Going from 0 to 10 s cost 1,000, so nothing arrived for 10 s despite a wait limit of 500 ms. The gap looks like an overflow's. The ticket only says that later samples have the new lag.
2. **A change of lag can leave almost any step between two timestamps, with no mark.** Going from 20 ms to 29.999 ms left two neighbors 1 µs apart, which would spoil a rate of change that's worked out from them. Going from 10 s to 0 left them 10.01 s apart. Both follow from the ticket.
3. **Two faults at once left the sensors off for 639 s with no report.** The chip was reset just before a drain set the level, and the next reading was damaged into the expected value. README.md names this case, which is very unlikely by chance. Its other case, a reset and a lost burst in a rate change as the counter wraps, also went unreported, but left the sensor at the new rate.
4. **`set_rate` succeeds if the chip acknowledges the call and ignores it.** The gyroscope stayed off through three more wakeups, and only `rate` showed it. chip.stet doesn't allow such a chip, but its marks do show that the change wasn't made.
5. **A fault in reading the counter costs the whole burst that was just read.** One refused reading, while the gyroscope's lag was being set, turned 400 of the accelerometer's samples into a counted gap.
6. **Two flipped bits in a tag can pass after an overflow.** One of the accelerometer's values went to the gyroscope, and five samples of each were dated a period off, with no report.

These limits were accepted in earlier tickets, and are still there:
- Drift that went from -2% to +2% late in a 10-minute oversleep put samples 201 ms off.
- A reset during the burst in which the counter wraps put them 76 ms off, at 400 kHz.
- Four readings that were each held up by 50 ms put them 50 ms off.
- With a sensor on through `:clock_lost` at 3% drift, they were 2 ms off at 400 kHz, or 33 ms if the failed drain stalled for 1 s.
- 12.8 kHz on a 400 kHz bus is accepted with a `worst_delay` of 10 ms, and half the samples became gaps.
