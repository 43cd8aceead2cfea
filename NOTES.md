# Notes
README.md explains the terms, such as *level*, *burst*, *mark* and *reading*.

## Rules that must always hold
1. Each sensor's timestamps strictly increase.
2. I get each sensor's values as the chip took them: unchanged, in order, once, and never another sensor's.
3. Wherever samples were lost I get a gap, in the right place, and any count that it gives is right, however long I slept. The samples beside it keep their own times, and nothing is stretched to cover it.
4. A timestamp, with its lag added back, stays close to when the sample was really taken, however long the chip's clock drifts.
5. If I wake within the delay that I stated, the chip's queue never overflows and no sample waits longer than its sensor's limit, even while a rate changes, and even if that change fails on the bus. The level is never lower than that needs.
6. On a healthy chip, every sleep is within the bounds that I was given.
7. A reset never leaves my sensors off without my being told promptly. I get `:clock_lost` from the call during which it happened, from the retry if that call failed another way, or from a wakeup that's signaled by the chip's first mark after it.
8. Once turning a sensor on has succeeded, an earlier reset with every sensor off fails no call and costs me no sample.
9. After a successful drain that found an overflow, the chip has been given the right level again, and rule 7 still holds. A damaged write of the level can break rules 5 and 6 until it's mended.
10. One damaged reading of the counter never gives me badly dated samples, and one failed reading, alone, never costs me a sample.
11. If setting a rate succeeds, the chip has reported that rate.
12. A sample has the lag that its own sensor had when it was taken, or either lag if one was being set. A lag only costs me a sample whose timestamp would break rule 1.

## Other rules

### The chip
- The chip frees its queue's room as a read begins. A real chip needs a driver that presents it that way, and fails a read if records were dropped from the middle of it.
- The chip writes a mark every 1.28 s even with every sensor off, so an idle chip still wakes the processor when those fill the queue.
- One flipped bit in a tag or a mark is detected, but two can pass. Values have no checksum, and are delivered as the bus gave them.

### Batches and gaps
- Time spent off isn't a gap, and nor is a change of lag that costs no sample, so one batch can span either. A batch also ends where its ring's memory does, with no sample lost.
- A gap is uncounted if the marks of that sensor's rate change were lost, or if the reader restarted its clock, which gives all three sensors one. A gap that's still unread when an uncounted one follows it loses its count too.
- A gap is reported as soon as it's known, even if no sample follows it yet, so two can come in a row.
- A raised lag costs samples until as much time as it was raised by has passed since that sensor's last sample. Time spent off counts, and so does a gap. Lowering the lag again ends the loss that much sooner.
- Setting a lag drains the queue even if the lag stays the same, and fails just as that drain does.

### Readings and errors
- The counter is read until two readings in a row agree, the first is prompt, and the two together take at most twice as long as a prompt one may. A coarse clock that steps during a reading can make it look slow. After four tries, the quickest that agrees with a neighbor is used, and the samples can be off by as much as it took, with no report.
- If a reading fails, the tries start again, once for each burst, which adds up to four calls. A reading that only looks for a reset isn't tried again. It gives `:bus_fault`, with the burst already in the rings.
- With one damaged reading, a call either recovers or fails and shows the cost as a gap. The bound of 1 ms needs steady drift, prompt readings, and the default tolerance, clock step and reading limit. Nothing is promised if several readings in a call are damaged.
- A tick is never dated as longer or shorter than the tolerance allows, unless that would leave timestamps further from a reading than `reading_limit`, `clock_step` and 59 µs together. While such an error is mended, a tick is dated as no less than half its shortest length, and no more than twice its longest.
- On a slow bus, part of an error is passed on to the next burst. That part is the burst's share of the time between wakeups, such as a sixtieth for 80 ms in 5 s.

### The level
- A drain sends the level if it has changed or failed to be sent, if the queue was too full, if a rate has been sent since, or if every sensor is off. With a sensor on, it then reads the counter again, and if that doesn't rule out a reset, it reads the queue again.
- A queue is too full if it has more records than one less than the level, plus the most that the fastest chip can write on one tick and in `worst_delay` after it. A drain that fails doesn't remember that, so a damaged level then lasts for another wakeup.
- A damaged level that never leaves the queue too full lasts until the level is next sent, and loses nothing. A low one wakes me early, and one that's a little high can keep a sample past its limit for those few records.
- If changing a rate fails, the level that suits both rates can stay until the next drain, so one wakeup may come early. If changing a limit fails, the reader keeps the old limit, and the chip may have the level for either until the next drain.
- A sleep is timed from the last read of the queue in a call. Its bounds aren't promised after `:bus_fault`, `:garbled` or `:clock_lost`, until a call succeeds. A signal that comes and goes during a call doesn't end a sleep.

### A lost clock
- `:clock_lost` restarts the reader's clock, with two exceptions. If timestamps would go back, a later drain does it, and reports `:clock_lost` again, unless they're only a little ahead after a reset with every sensor off. If the chip was only too fast during one burst, the burst was held up for a day or more, or no two readings agreed, the clock goes on, and the next drain counts that burst as lost.
- A sleep of any length is counted if just one number of the counter's wraps fits it, within the tolerance. If several fit, the drain fails with `:clock_lost`, even with every sensor off.
- A chip that stays outside its tolerance keeps failing with `:clock_lost`, and each such drain's samples are dropped. `start` can fail with it too. If ticks are less than half their nominal length, it may be `:garbled` instead.
- If sensors stay on through `:clock_lost`, the first samples after it can also be off by the drift over the time that the failed drain took.
- If the chip is still idle after an attempt to turn the first sensor on, that's reported once as `:clock_lost`, since a reset would look the same. It comes from that call if the chip ignored it, and from the next drain if it failed on the bus.

### Resets
- A reset while every sensor is off can cause `:garbled` or `:clock_lost`, even more than once, until a sensor is on. If it passes for drift instead, timestamps can be off by half as much again as usual, or by twice as much if it's during or just before the call that turns the first sensor on. That's mended as fast as the tolerance allows, which is never on a chip that's at its very limit.
- A reset during the very burst in which the counter wraps can misdate that burst by up to its time on the bus. The reset is still reported, at the chip's first mark.
- Two faults at once can hide a reset. The last reading of a drain that sets the level may be damaged into just what the counter would have shown, and the sensors then stay off until marks alone reach the level, which takes about ten minutes for a queue of 512. Or a failed call may lose a rate change's marks, when the reset left both the counter and the rates as expected.
