# sampleclock

A wearable's processor sleeps while its motion sensor queues hundreds of samples with almost no timestamps. This package drains that queue into one ring for each sensor, and works out when each sample was taken, allowing for clock drift, rate changes and overflow. It takes each sensor's filter lag off those times, and then tells the chip how full its queue may get before the next wakeup, so that it neither overflows nor keeps a sample waiting longer than you allow. You read batches in place, with any gaps marked between them.

## Using it
Add it to a Stet program with `stet add PATH/TO/THIS/FOLDER wear/sampleclock`.

```stet
import wear/sampleclock { Reader, Settings }
import wear/sampleclock/chip { Chip, Sensor, Value }
import wear/sampleclock/simulator { Options, SimulatedChip }

fn at_rest(_sensor: Sensor, _time: Int) -> Value { Value { x: 0, y: 0, z: 16_384 } }

fn main() {
  var device = SimulatedChip(at_rest, Options { capacity: 512, drift_ppm: 20_000 })
  var reader = with Chip = edit device {
    Reader.start(Settings { queue_capacity: 512, worst_delay: 100ms })
  }

  with Chip = edit device {
    // The filter lags by 20 ms, so the sample that's taken at 10 ms is dated at about -10 ms.
    reader.set_lag(:accelerometer, 20ms)
    reader.set_rate(:accelerometer, :hz_100)
  }

  // The second wakeup is a whole second late.
  for delay_ns in [0, 1_000_000_000] {
    device.sleep_until_woken(delay_ns)
    with Chip = edit device { reader.drain() }
    reader.read(:accelerometer, batch => match batch {
      :samples(samples) => Console.print("{samples.size} samples from {samples[0].time} ns")
      :gap(:lost(count)) => Console.print("{count} samples were lost")
      :gap(:uncounted) => Console.print("some samples may have been lost")
    })
  }

  // From here on a sample waits at most half a second, and not five.
  with Chip = edit device { reader.set_wait_limit(:accelerometer, 500ms) }
  bounds = reader.sleep_bounds()
  Console.print("a sleep lasts from {bounds.shortest} to {bounds.longest}")
}
```

| Call | What it does |
|-|-|
| `Reader.start(settings)` | Takes over the chip, with every sensor off. |
| `set_rate(sensor, rate)` | Sets a rate from 0.78 Hz to 12.8 kHz, or `:off`. It fails with `:no_room` if the queue could overflow within `worst_delay`. If the chip ignores the call, it fails with `:bus_fault` and costs no sample, or with `:clock_lost` if every sensor is off. |
| `drain()` | Moves the queue into the rings, and leaves the right level for the next wakeup. |
| `read(sensor, visit)` | Lends `visit` each batch or gap, oldest first. A sample has a `number`, a `time` and a `value`. |
| `rate(sensor)` | Returns the rate as of the last drain. |
| `set_wait_limit(sensor, limit)` | Drains the queue, and limits how long that sensor's later samples wait. `none` removes the limit. It fails with `:too_soon`, and does nothing, if the limit is shorter than `worst_delay`. |
| `wait_limit(sensor)` | Returns the limit. There's none at first. |
| `set_lag(sensor, lag)` | Drains the queue, and takes `lag` off the timestamps of that sensor's later samples. A `Lag` is a Duration from 0 to 10 s, in whole microseconds. If it fails, the lag is as it was. |
| `lag(sensor)` | Returns the lag, with no call on the bus. It's 0 at first. |
| `sleep_bounds()` | Returns the `shortest` and `longest` times from when a read of the queue begins until the chip next signals, for choosing a sleep mode and setting a watchdog. It goes by the limits and rates as of the last drain, and makes no call on the bus. |

`Settings` in sampleclock.stet also has the chip's clock tolerance (3% by default), the resolution of the processor's clock, the time that a reading of the counter may take and the size of the rings.

**A sample's `time` is when it was taken, less its sensor's lag,** in nanoseconds on the processor's clock. So it's the time of the motion that the value shows, and may be negative soon after the processor starts. Samples that were taken before `set_lag` keep the old lag, even if you haven't read them, and those taken during it may have either. A lag can be set while its sensor is off, and lasts through rate changes, time spent off and `:clock_lost`. Waits, the level and the sleep's bounds don't depend on it. Wherever this page says how close a timestamp is to the truth, that's with its lag added back.

**Raising a lag can cost samples.** Timestamps never repeat or go back, so any samples whose timestamps would are left out, as a counted gap. That lasts until as much time as you added has passed since that sensor's last sample, whether it's on or off. At 100 Hz, going from 20 ms to 22 ms costs nothing, and going to 55 ms costs three samples. Lowering a lag makes one step between timestamps longer, with no gap.

`worst_delay` runs from the chip's signal until the read of the queue begins, and the chip can signal while the previous drain is still on the bus. So add the time that a full queue takes to drain, which is about 80 ms for 512 records at 400 kHz. A rate that the bus can't carry is then refused too.

A sample's wait runs from when it's taken until the read of the queue that takes it begins. If you wake within `worst_delay`, no wait exceeds its sensor's limit, even while a rate changes or after that change fails on the bus. **A limit doesn't cover the burst's own time on the bus,** so allow for that if you need a sample in hand by a deadline. A limit lasts through rate changes, time spent off and `:clock_lost`, and has no effect while its sensor is off. If `set_wait_limit` fails with anything but `:too_soon`, call it again. Until then, only the looser of the old and new limits is promised.

**The level can't be read back, so a damaged write of it isn't reported.** If a drain succeeds and finds the queue fuller than waking within `worst_delay` could have left it, as after any overflow, it gives the chip its level again. So a level that's too high can cost one wakeup's samples a gap or a longer wait. That has limits:
- A level that's too low can last until it's next set, and wakes you early.
- A level that's past the queue's size never signals, so **you need a watchdog that drains.** Set it for longer than `sleep_bounds().longest`.
- A level that's only a little too high lasts while the queue is no fuller than a wakeup in time could leave it. It loses nothing meanwhile, but a sample can wait past its limit for those few extra records.

A reader can go on after any failure, and shows the samples that it cost as a gap. After `:bus_fault` or `:garbled`, make the call again. After `:clock_lost`, the chip was reset, it drifted beyond its tolerance or you slept for too long, so set your rates again, and start over if that reports it too. A reset that turns a sensor off is reported by the call that it happened in, by that call's retry, or by a wakeup at the chip's first mark, about 1.28 s later. A reset while every sensor is off may go unreported, or fail calls up to and including the one that turns the first sensor on. Once that call has succeeded, the reset fails no later call and costs no sample.

The chip's counter wraps every 47 hours. **At the default tolerance, a sleep of up to 32 days is always counted.** After a longer one, more than one number of wraps may fit the time slept. Then the drain fails with `:clock_lost`, drops what was queued and leaves uncounted gaps.

A burst during which the counter wraps is delivered like any other. **A reset during that very burst can misdate it by up to its time on the bus,** which is about 80 ms for 512 records at 400 kHz, since the counter moves so little that it passes for drift. The reset is still reported, by a wakeup at the chip's first mark.

For real hardware, implement the five calls of the `Chip` port. chip.stet has them, and the format of the records. The simulator can drift, take its time over a burst, stall, fail a call, misread its counter and brown out, for your own tests.

demo/main.stet is a pedometer: `stet build demo/main.stet -o tmp/demo && tmp/demo`. bench/main.stet builds the same way, and measured about 5 ns a sample on an x86-64 server, or 3 µs for a queue of 512, not counting the bus.

## How it works
1. Each sensor samples at a fixed period of the chip's counter, so samples are counted back from the clock mark that follows them. Those that were due before the oldest survivor are the gap (timeline.stet).
2. Each drain reads the counter between two readings of the processor's clock, and then again as a check. It tries again if the two disagree or were held up. A line from the previous mark into that window turns ticks into times (drift.stet), and each sensor's lag is taken off those.
3. The wakeup level leaves room for all that the chip can write during `worst_delay`, at the fast end of its tolerance. It's also no more than the chip is sure to write from a limited sensor's sample until `worst_delay` before that limit, at the slow end (wakeup.stet).

With steady drift, a timestamp is off by at most about one tick (39 µs), one reading of the counter and one step of the processor's clock. A reading takes at most `reading_limit` (250 µs), unless four in a row are held up. Drift that changes during a sleep is averaged over that sleep. NOTES.md says how soon those two errors are mended, and what `:clock_lost` or an unreported reset can add.

**One failed reading of the counter, alone, never costs a sample.** The readings start again, which adds up to four calls on the bus, and your call succeeds with its samples dated as closely as ever. A reading that only looks for a reset after the level is set isn't tried again. It gives `:bus_fault`, and the burst is already in the rings. If a second reading fails, or another is damaged, the call may fail and show the cost as a gap.

One damaged reading of the counter in a call of `start`, `drain`, `set_rate`, `set_wait_limit` or `set_lag` leaves every sample within 1 ms of the truth. The call recovers, or fails and shows what that cost as a gap. That takes steady drift, prompt readings, and the default tolerance, clock step and reading limit. **Nothing is promised if several readings in one call are damaged, or the sound ones are held up.**

With a sensor on, a healthy wakeup within `worst_delay` makes **three calls on the bus, whenever your clock shows each reading taking at most `reading_limit`:** the queue, and the counter twice. **Otherwise it makes five at most.** That happens on a slower bus, and when a coarse clock steps during a reading, since it can't then show that the reading was prompt. Being held up for more than a clock step between the two readings counts as a slow one too. With every sensor off, a wakeup also sets the level. One that finds the queue too full sets it and then looks for a reset.

## What's proved
Each of these is proved of one call, going by what the chip answered. The next section says what that leaves out. The numbers are those of the rules in NOTES.md.

A *burst* is what one read of the queue returns. A *mark* is a record in it that gives the chip's counter and rates. A *reading* is a look at that counter, timed by the processor's clock, and it's *prompt* if it takes no longer than `reading_limit`.

- **Order (1).** Each sensor's timestamps strictly increase, within a batch and from one batch to the next, however its lag changes.
- **Values (2).** After `start`, a call that succeeds puts every sample that it read in its own sensor's ring, unchanged, once and in order, and adds no other. The one exception is a sample that a raised lag costs, which is counted as lost. `read` hands over each of a sensor's unread samples once and in order, and leaves the other sensors alone. It only leaves out the oldest of a full ring, which it gives as a gap.
- **Gaps (3).** Each sample that was due, going by the marks, is either kept or counted in a gap. If the marks of a rate change were lost, the gap is uncounted. `read` gives each gap in its place, and any count agrees with the marks. What a failed drain leaves out is counted by the next one, or marked by an uncounted gap.
- **Wraps (3).** With steady drift within the tolerance, a sound reading is never given the wrong number of the counter's wraps, however long the sleep. It's only refused if another number fits too.
- **No stretching (4).** A sample gets the time of its own tick, less its lag, however many before it were lost. All of a burst's ticks are dated at one even pace, and no later call changes a timestamp.
- **Room (5).** The level that `start`, `drain` or `set_wait_limit` sets leaves room for the worst delay and the marks of one rate change, at the rates that the chip reported and any drift within the tolerance. A rate is only changed under a level that's safe for both the old and the new, and only raised once the queue has been emptied under that level. `:no_room` means that no level is safe.
- **Limits (9, 10).** A level keeps a limit if the chip is sure to signal at least `worst_delay` before any sample's limit is up, at any drift within the tolerance.
  - A call that succeeds leaves the highest level that has room and keeps every limit, at the rates that the chip reported.
  - A rate is only changed under the highest level that does so at the old rates, at the new ones, and for a sample that waits across the change.
  - Only a `set_wait_limit` that succeeds changes a limit, and just that sensor's. It gives `:too_soon` exactly when the limit is shorter than `worst_delay`, and then changes nothing and makes no call on the bus.
- **A damaged level (14).** A drain that succeeds, and finds the queue full or fuller than waking in time could leave it, has sent the chip the right level. NOTES.md says how full that is. With a sensor on, it's the only reason that a successful drain repeats a level which isn't in doubt.
- **Sleeps (11).** For the level and rates that a successful call leaves, `sleep_bounds` covers a read at any moment and any drift within the tolerance, and neither bound could be a microsecond tighter.
- **Accuracy (6).** This is for a drain that succeeds, with no damaged reading, and with drift that has been steady and within the tolerance since the previous burst. A reading's *window* is the time that it took, plus one clock step and 59 µs. That's at most 340 µs by default, unless all four tries were held up. Apart from a few nanoseconds of rounding:
  - The error at the reading is no more than the window, or the error at the end of the previous burst if that's larger.
  - However large that earlier error was, once twice as much time has passed, what's left is no more than this window plus the widest prompt one, or 680 µs by default.
  - The errors of the samples in between go evenly from the one to the other.
- **Damaged readings (8).** A reading only dates samples if it agrees with the one before or after it. If the two were prompt and either was sound, the bounds above hold with a wider window, of at most 730 µs by default.
- **Failed readings (16).** Once a burst has been read, it's only given up with `:bus_fault` if two readings fail.
- **Lags (12, 13).** Each lag is 0 after `start`. Only a `set_lag` that succeeds changes one, and just that sensor's.
  - `set_lag` first makes one drain under the old lags. It makes no other call on the bus, and fails only if that drain does.
  - A lag costs a sample exactly when its timestamp wouldn't be later than that of the sensor's last. That can only start with a raise, and lasts no longer than the time that was added, so a lag that stays 0 costs nothing.
  - That lags change nothing else, such as what later calls answer, is only tested.
- **Rates.** If a drain finds that a sensor no longer has the rate that you set, it never accepts the new one without failing with `:clock_lost`, whatever else fails in that call. `set_rate` only succeeds if the chip's latest mark gives the rate that you asked for.
- **Resets (7).** Only one part of this rule is proved. Setting the level just after a reset could put off the wakeup that reports it. So with a sensor on, a `drain` that sets the level only succeeds if it then rules out a reset, by the counter or by another burst's marks. That `set_rate` and `set_wait_limit` do so too is only tested, and so is that any reset is reported in time.
- **Memory.** Moving a burst's samples into the rings doesn't allocate.

layout.stet, ledger.stet and accuracy.stet define the right answers, separately from the code that works them out.

## Where the proofs stop
- They're about the bytes and times that the port returned. It's assumed that the chip does what chip.stet says, that the bus doesn't damage a value, more than one bit of a tag or a mark, or more than one reading in a call, and that the processor's clock is right.
- They cover one call at a time. That a whole session never overflows within the delay, keeps its limits and its sleeps' bounds, or stays close to the truth, is only tested. They take the chip's level to be the last one that it was given, and that it's set again after a reset is only tested.
- The count of wraps is proved for a reading. That each mark in the burst then gets the right wrap is only tested, and so is the time that's given to the first mark after `start` or `:clock_lost`.
- Two faults at once can still hide a reset. One way is that the last reading of a drain that sets the level is damaged into just what the counter would have shown. The sensors can then stay off unreported until marks alone reach the level, which is about ten minutes for a queue of 512. The other is that a failed call loses a rate change's marks, when the reset left both the counter and the rates as expected.
- They don't say that `start`, `drain`, `set_rate`, `set_wait_limit` or `set_lag` succeeds on a healthy chip. Two parts of that are proved: a sound burst is unpacked whole, and a steady clock within the tolerance is accepted if its wraps can be counted.
- `read` is proved for the closures in this package, one of which checks everything that it's given (proved.stet). That a batch stays if your closure fails is only tested, and so is the size of the rings.

## What's only tested
These are compared with the simulator's own record of what it sampled, in examples and in generated sessions with slow buses, stalls, bus faults, changes of drift and resets. Nothing has run on real hardware.
- That every sample which was really taken is delivered or in a gap, and that the reader recovers from faults.
- That the queue never overflows until the chip has signaled for longer than the stated delay, at any tolerance, on buses of up to 700 µs a record, and with a stall in any call.
- That no delivered sample waited longer than its limit, and that each sleep after a call that succeeded is within its bounds. That's tested on those buses, and on an instant bus with a stall or a fault in any call.
- That a healthy wakeup makes three calls if its readings are shown to be prompt, and otherwise at most five.
- That a rate which the chip ignores costs no sample.
- That whatever level the chip received, waking in time or by a watchdog overflows the queue at most once.
- That each sample has the lag that was in force when it was really taken. Beside a session that only drains where another sets a lag, the levels, sleeps' bounds, failures and number of calls on the bus are the same, and timestamps differ by exactly the lag.
- That timestamps are within 95 µs of the truth when a call takes 20 µs, at up to 3% drift, for as long as a week. Bus faults, reported resets between calls and stalls of a millisecond or more add nothing to that, unless all four readings are held up. That adds at most the shortest of the four stalls, and a change of drift adds at most half the change times the time between drains. After a calm two seconds, at most 340 µs of either is left on the generated sessions' buses.
- That a reset just before or after any call on the bus is reported by the chip's first mark, even as the counter wraps.
- That a reset with every sensor off fails no call and costs no sample once a sensor has been turned on, and that a chip which stays outside its tolerance is reported even if it's mostly idle.
- That one damaged reading, in any call, keeps a whole session within 1 ms and makes no later call fail.
- That a call with one failed reading succeeds, unless that reading only looks for a reset, and that its samples are dated as closely as ever.
- That a sleep of 32 days is counted, at either end of the default tolerance.
- That drift beyond the tolerance is never reported as damaged records, on any of those buses.
- That wrong answers from the chip don't cause a panic. Indexes and arithmetic that aren't proved are checked at run time.
