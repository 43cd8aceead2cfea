# Notes

## Rules that must always hold
1. Each sensor's timestamps strictly increase.
2. I get each sensor's values as the chip took them: unchanged, in order, once, and never another sensor's.
3. Wherever samples were lost I get a gap, in the right place, and any count that it gives is right, however long I slept.
4. Samples beside a gap keep their own times. Nothing is stretched to cover it.
5. If my processor wakes within the delay that I stated, the chip's queue never overflows, even while a rate changes.
6. A timestamp, with its lag added back, stays close to when the sample was really taken, however long the chip's clock drifts.
7. A reset never leaves my sensors off without my being told promptly. I get `:clock_lost` from the call during which it happened, from the retry if that call failed another way, or from a wakeup that's signaled by the chip's first mark after it.
8. One damaged reading of the counter never gives me badly dated samples. README.md has the limits.
9. If I wake within the delay that I stated, no sample waits longer than its sensor's limit, even while a rate changes, and even if that change fails on the bus.
10. Limits never cost me the room for that delay, and never make the level lower than it has to be.
11. On a healthy chip, every sleep is within the bounds that I was given.
12. A sample has the lag that its sensor had when it was taken, or either lag if one was being set. Setting a lag never changes another sensor's samples, or a sample that was taken before the call.
13. A lag only costs me a sample whose timestamp would break rule 1. If I never set one, lags change nothing.
14. After a successful drain that found an overflow, the chip has been given the right level again, and rule 7 still holds. A damaged write of the level can break rules 5, 9 and 11 until it's mended, as README.md says.
15. If setting a rate succeeds, the chip has reported that rate.
16. One failed reading of the counter, alone, never costs me a sample.
17. Once turning a sensor on has succeeded, an earlier reset with every sensor off fails no call and costs me no sample.

## Other rules
- The chip is the one in chip.stet, and frees its queue's room as a read begins. A real chip needs a driver that presents it that way, and fails a read if records were dropped from the middle of it.
- A full ring drops its oldest samples, and marks a gap.
- The waking delay ends when the read of the queue begins, and includes a drain that's still on the bus. The reader isn't told the bus's speed, so it accepts a rate that the bus can't carry unless `worst_delay` allows for a drain.
- If every reading of the counter is held up, the samples are still delivered. They can be off by as much as the quickest reading took, with no report.
- Time that a sensor spends off isn't a gap, so the samples before and after it can be in one batch.
- A gap is uncounted if the marks of that sensor's rate change were lost, or if the reader restarted its clock, which gives all three sensors one. A gap that's still unread when an uncounted one follows it loses its count too.
- A gap is reported as soon as it's known, even if no sample follows it yet, so two can come in a row.
- A batch also ends where its ring's memory does. If there's no gap between two batches, no sample was lost between them.
- The counter is read until two readings in a row agree and are prompt: the first within `reading_limit`, and both within twice that, so being held up between them counts as a slow reading. After four tries, the quickest that agrees with a neighbor is used. If a reading fails, the tries start again, once for each burst.
- A tick is never dated as longer or shorter than the tolerance allows, unless that would leave timestamps further from a reading than `reading_limit`, `clock_step` and 59 µs together. Such an error is brought within that much by the first prompt reading that comes twice the error or more later, which is usually the next wakeup's. Until then, a tick is dated as no less than half its shortest length, and no more than twice its longest.
- On a slow bus, the samples that are taken during a burst come before its reading, so part of an error is passed on to the next burst. That part is the burst's share of the time between wakeups, such as a sixtieth for 80 ms in 5 s.
- If more than one number of the counter's wraps fits the time slept, within the tolerance, the drain fails with `:clock_lost`, even with every sensor off. If just one fits, the gap is counted.
- `:clock_lost` restarts the reader's clock, with two exceptions. If timestamps would go back, a later drain does it, and reports `:clock_lost` again, unless they're only a little ahead after a reset with every sensor off. If the chip was only too fast during one burst, the burst was held up for a day or more, or no two readings agreed, the clock goes on, and the next drain counts that burst as lost.
- If sensors stay on through `:clock_lost`, the first samples after it can also be off by the drift over the time that the failed drain took.
- A chip that stays outside its tolerance keeps failing with `:clock_lost`, and each such drain's samples are dropped. `start` can fail with it too. If ticks are less than half their nominal length, it may be `:garbled` instead.
- If turning on the first sensor fails on the bus and the chip is still idle, the next drain reports `:clock_lost` once, since a reset would look the same.
- A queue is too full if it has more records than one less than the level, plus the most that the fastest chip can write on one tick and in `worst_delay` after it. A drain that fails doesn't remember that, so a damaged level then lasts for another wakeup.
- With a sensor on, a drain leaves alone a level that's already right, unless the queue was too full. If it does set the level, it reads the counter again, and if that doesn't rule out a reset, it reads the queue again.
- The first drain after a change of rate always sets the level, and so does any drain with every sensor off. A reset that went unnoticed could otherwise leave the chip's level at 1 for good.
- While a rate changes, the level is the highest that has room and keeps every limit, whenever the change is made and even if it isn't. If the call fails, that level can stay until the next drain, so one wakeup may come early.
- If setting or removing a limit fails, the reader keeps the old limit. The chip may have the level for either until the next drain.
- A raised lag costs samples until as much time as it was raised by has passed since that sensor's last sample. Time spent off counts, and so does a gap. Lowering the lag again ends the loss that much sooner.
- A change of lag isn't marked unless it costs samples, so one batch can have samples with different lags.
- Setting a lag drains the queue even if the lag stays the same, and fails just as that drain does.
- A sleep is timed from the last read of the queue in a call. Its bounds aren't promised after `:bus_fault`, `:garbled` or `:clock_lost`, until a call succeeds. A signal that comes and goes during a call doesn't end a sleep.
- A reset while every sensor is off can pass for drift, and go unreported, or cause `:garbled` or `:clock_lost`, even more than once, until a sensor is on.
- Such a reset, if it's unreported, can leave timestamps off by half as much again as a tick, a reading and a clock step, or by twice as much if it's during or just before the call that turns the first sensor on. That's mended as fast as the tolerance allows, which is never on a chip that's at its very limit.
- The chip writes a mark every 1.28 s even with every sensor off, so an idle chip still wakes the processor when those fill the queue.
- One flipped bit in a tag or a mark is detected, but two can pass. Values have no checksum, and are delivered as the bus gave them.
