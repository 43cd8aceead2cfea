# Reviews

## 2027-01-08, after filter lags
One small bug was found. Outside the limits below, nothing broke a rule of SPEC.md.

### What was tried
- 300,000 random sessions, with 630 million samples checked against the simulator's record for value, order, time, lag and gap counts. They had queues of 3 to 2,000, tolerances of 0 to 50%, clock steps of 1 µs to 1 s, slow buses, rings as small as one sample, counter wraps, and changes of rate, limit and lag. A third woke on time, and never overflowed after `start`. A third overslept, and a third also met stalls, bus faults, resets, misread counters and flipped bits.
  - In 44 of them, a timestamp was off by more than about a tick, a reading and a clock step. 16 had a tolerance of 50%, and were still within 0.2 ms. The other 28 had a reset. The five of those that were traced had a sensor on through `:clock_lost`, a limit that's below.
- A queue of 65,536 at the highest and lowest rates, queues of 1 and 2, the longest delay and wait limit, and sleeps of 32 and 40 days with a lag of 10 s.
- README.md's example, in a new program.
- The gaps that README.md and NOTES.md name, with the results below.

### Bugs
1. **A healthy wakeup sometimes makes four calls on the bus.** It costs one short call, and harms no sample.
   - Input: `Settings { queue_capacity: 512, worst_delay: 100ms, clock_step: 1ms }`, on a simulated chip with `Options { drift_ppm: 12_345, call_time: 160_000, clock_step: 1_000_000 }`. Turn on the accelerometer at 100 Hz, and then wake on time and drain, 200 times.
   - Right answer: three calls each time. README.md promises that unless the bus is slower than `reading_limit`, and 160 µs is well under its 250 µs.
   - What it did: 34 of the 200 wakeups made four calls. With the default `clock_step`, a simulated step of 30,518 ns and calls of just 250 µs, 61 did.

### For the owner to decide
These have a queue of 512, and a rate of 100 Hz unless another is given.
1. **Raising a lag throws away samples that the chip delivered,** and `set_lag` still succeeds. This is NOTES.md's open question. Going from 3 ms to 20 ms cost 1 sample, or 27 at 1,600 Hz, even with the sensor turned off for the change. Going from 0 to 10 s cost 1,000, so nothing arrived for 10 s despite a wait limit of 500 ms. The gap looks like an overflow's. The ticket only says that later samples have the new lag.
2. **A change of lag can leave almost any step between two timestamps, with no mark.** Going from 20 ms to 29.999 ms left two neighbors 1 µs apart, which would spoil a rate of change that's worked out from them. Going from 10 s to 0 left them 10.01 s apart. Both follow from the ticket.
3. **Two faults at once left the sensors off for 639 s with no report.** The chip was reset just before a drain set the level, and the next reading was damaged into the expected value. README.md names this case, which is very unlikely by chance. Its other case, a reset and a lost burst in a rate change as the counter wraps, also went unreported, but left the sensor at the new rate.
4. **`set_rate` succeeds if the chip acknowledges the call and ignores it.** The gyroscope stayed off through three more wakeups, and only `rate` showed it. chip.stet doesn't allow such a chip, but its marks do show that the change wasn't made.
5. **A fault in reading the counter costs the whole burst that was just read.** One refused reading, while the gyroscope's lag was being set, turned 400 of the accelerometer's samples into a counted gap.
6. **Two flipped bits in a tag can pass after an overflow.** One of the accelerometer's values went to the gyroscope, and five samples of each were dated a period off, with no report.

These limits were accepted in earlier tickets, and are still there:
- Drift that went from -2% to +2% late in a 10-minute oversleep put samples 201 ms off.
- A reset during the burst in which the counter wraps put them 76 ms off, at 400 kHz.
- Four readings that were each held up by 50 ms put them 50 ms off.
- With a sensor on through `:clock_lost` at 3% drift, they were 2 ms off at 400 kHz, or 33 ms if the failed drain stalled for 1 s.
- 12.8 kHz on a 400 kHz bus is accepted with a `worst_delay` of 10 ms, and half the samples became gaps.

## 2027-01-08, a second look
The code is as it was for the review above, so its bug and its limits still stand. One more small bug was found.

### What was tried
- 220,000 random sessions, with 380 million samples, in a program that imports the package. They ran on a second model of the chip, written from chip.stet, which does what the simulator can't. It acts at any moment in a call, varies the order of a tick's samples, fails partway through a read and leaves rubbish in the buffer. The processor's clock started at up to 2^60 ns, and the chip was often running before `start`.
  - They checked values, order, gap counts and the reports of resets, with bus faults, flipped bits, misread counters and resets that came in quick succession. Those with no faults also checked sleeps and overflow, and waits if they woke on time. 40,000 had stalls and wandering drift, and didn't check how close timestamps were.
  - Three went past about a tick, a reading and a clock step, each after several resets within a few milliseconds. Two were still within 0.45 ms, and the third led to the bug below.
- A released program that imports the package. Two simulated years at 12.5 Hz and 3% drift gave 813 million samples with no gap, all within 58 µs, in the same memory as one day.
- The demo, and the benchmark. It took 17 to 23 ns a sample here, where README.md says 5. The commit that gave that figure took 15 to 23 ns, so most of the difference isn't from later changes.
- The named gaps that the review above left out, and the outline of a real driver, with the results below.

### Bugs
1. **A reset while every sensor is off can cost a whole burst, many seconds later.** It's rare, and the loss is reported. It was only seen with the counter near zero, as it is just after power comes on, and a chip near the slow end of its tolerance.
   - Input: `Settings { queue_capacity: 512, worst_delay: 100ms, tolerance_ppm: 50, clock_step: 1ms }`, on a simulated chip with `Options { drift_ppm: -45, clock_step: 1_000_000 }`. Call `start`, sleep for 1 ms, call `brown_out`, and sleep for 100 ms. Turn on the accelerometer at 100 Hz, which succeeds, and then wake on time and drain, 100 times.
   - Right answer: every sample, as in the same session with no reset. NOTES.md says that such a reset can go unreported or cause one `:garbled`, and that "No sample is lost by it."
   - What it did: three wakeups succeeded. The fourth, 20 s after the reset, failed with `:clock_lost`, and 495 samples became an uncounted gap.
   - With the default tolerance and clock step, the first wakeup lost 496. That was with `Options { drift_ppm: -30_000, call_time: 160_000, clock_step: 30_518, first_counter: 0xffff_ffec }`, and the reset straight after `start`.

### For the owner to decide
These have a queue of 512, and a rate of 100 Hz unless another is given.
1. **One damaged write of the level breaks a wait limit until the level next changes,** with no report. A flipped bit turned 39 into 295 as a limit of 500 ms was set. Samples then waited up to 2.9 s, and 100 wakeups never set the level again. README.md takes the chip's level to be the last one that it was given.
2. **A stuck bit in the counter misdates samples on a slow bus.** With bit 10 of every reading stuck at 0, at 400 kHz, 50 drains all succeeded and samples were up to 40 ms off. On the default bus, half of them failed with `:garbled` instead. At 100 kHz, a stall of 50 ms and then one flipped bit put samples 9 ms off. README.md promises nothing in either case.
3. **A processor's clock that's wrong for one drain can stop the reader for as long as it was ahead.** When it was an hour ahead, the next 728 drains failed with `:clock_lost`, so an hour of samples was lost. When it was 100 ms ahead, the drain succeeded, with samples up to 100 ms off. README.md assumes that this clock is right.
4. **A record that's missing before a burst's first mark passes for overflow.** With the 101st left out, the drain succeeded, the gap came first, and the 100 samples before the hole were dated a period late. NOTES.md leaves it to the driver to fail such a read.
5. **Changing drift misdates samples even if every wakeup is on time.** One sensor at 0.78 Hz sleeps for 5.5 minutes, and a change of 0.1% halfway through put samples 82 ms off. At 100 Hz, a chip that ran 20% slow for half a second put them 76 ms off, with no `:clock_lost`. README.md says that drift is averaged over a sleep.
6. **A driver can't use a call that waits,** since the `Chip` port's calls aren't declared to. One that used `io.read` and `io.save` didn't compile, though `io.open`, which blocks, was accepted. README.md doesn't mention this.
7. **The simulator panics if its queue is larger than the reader was told.** With the default `Options` and a `queue_capacity` of 256, a wakeup that was 1 s late stopped in `read_queue` with a range error. README.md doesn't say that the two have to match.
