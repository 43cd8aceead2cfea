# sampleclock

To save power, a wearable's processor sleeps while its motion sensor chip queues hundreds of samples with almost no timestamps. This package drains that queue into one ring for each sensor, and works out when each sample was taken, allowing for clock drift, rate changes, overflow and filter lag. It then tells the chip how full its queue may get before it signals for the next wakeup. That number of records is the *level*. You read batches of samples in place, with any gaps marked between them.

The package comes with a simulated chip. It hasn't run on real hardware.

## Reading a sensor
Add the package to a Stet program with `stet add PATH/TO/THIS/FOLDER wear/sampleclock`. Put this in src/main.stet, and run it with `stet run src/main.stet`.

```stet
import wear/sampleclock { Reader, Settings }
import wear/sampleclock/chip { Chip, Sensor, Value }
import wear/sampleclock/simulator { Options, SimulatedChip }

fn at_rest(_sensor: Sensor, _time: Int) -> Value { Value { x: 0, y: 0, z: 16_384 } }

fn main() {
  // This chip's clock runs 2% fast.
  var device = SimulatedChip(at_rest, Options { capacity: 512, drift_ppm: 20_000 })
  var reader = with Chip = edit device {
    Reader.start(Settings { queue_capacity: 512, worst_delay: 100ms })
  }

  with Chip = edit device { reader.set_rate(:accelerometer, :hz_100) }

  // The first wakeup is on time, and the second is a whole second late.
  for delay_ns in [0, 1_000_000_000] {
    device.sleep_until_woken(delay_ns)
    with Chip = edit device { reader.drain() }
    reader.read(:accelerometer, batch => match batch {
      :samples(samples) => Console.print("{samples.size} samples from {samples[0].time} ns")
      :gap(:lost(count)) => Console.print("{count} samples were lost")
      :gap(:uncounted) => Console.print("some samples may have been lost")
    })
  }
}
```

It prints:

```text
496 samples from 9823598 ns
89 samples were lost
508 samples from 5742867821 ns
```

`worst_delay` is the longest that you take from the chip's signal until the read of the queue begins, and the level leaves room for it. The late wakeup let the queue overflow, so its oldest samples became a gap. A sample has a `number`, a `value` and a `time`, which is in nanoseconds on the processor's clock.

demo/main.stet is a longer example, a pedometer. Run it from this folder with `stet run demo/main.stet`.

## The calls
| Call | What it does |
|-|-|
| `Reader.start(settings)` | It takes over the chip, with every sensor off. |
| `set_rate(sensor, rate)` | It drains the queue, and sets a rate from 0.78 Hz to 12.8 kHz, or `:off`. |
| `drain()` | It moves the queue into the rings, and leaves the right level for the next wakeup. |
| `read(sensor, visit)` | It lends `visit` each batch or gap, oldest first. |
| `set_wait_limit(sensor, limit)` | It drains the queue, and limits how long that sensor's later samples wait in it. `none` removes the limit. |
| `set_lag(sensor, lag)` | It drains the queue, and takes a filter's lag of 0 to 10 s, in whole microseconds, off the timestamps of that sensor's later samples. They may then be negative. |
| `rate(sensor)`, `wait_limit(sensor)`, `lag(sensor)` | They return the rate as of the last drain, the limit and the lag, with no call on the bus. |
| `sleep_bounds()` | It returns the `shortest` and `longest` times from when a read of the queue begins until the chip next signals, as of the last drain and with no call on the bus. |

A sensor starts with no limit and no lag. Both can be set while it's off, and they last through rate changes, time spent off and resets. A limit has no effect while its sensor is off. A lag doesn't affect waits, the level or the sleep's bounds.

`Settings` in sampleclock.stet also has the chip's clock tolerance (3% by default), the step of the processor's clock (31 µs), the `reading_limit` that one look at the chip's clock may take (250 µs) and the size of the rings.

## After a failure
A reader can go on after any failure, and shows the samples that it cost as a gap.

| Failure | What happened | What to do |
|-|-|-|
| `:bus_fault` | A call on the bus failed, or the chip ignored a new rate. | Make the call again. |
| `:garbled` | The chip's records were damaged. | Make the call again. |
| `:clock_lost` | The chip was reset, it drifted beyond its tolerance, or you slept for too long. More rarely, no two looks at its clock agreed, the processor's clock went back, or an attempt to turn the first sensor on had no effect. | Set your rates again, since the sensors may be off. Start over if that reports it too. |
| `:no_room` | The queue could overflow within `worst_delay`. The rate is as it was. | Choose a lower rate or a shorter delay. |
| `:too_soon` | The wait limit is shorter than `worst_delay`. Nothing was done. | Choose a longer limit. |

A `set_lag` that fails leaves the lag as it was. After a `set_wait_limit` that fails, only the looser of the old and new limits is promised until you make the call again.

## Limits to allow for
- **You need a watchdog that drains.** Set it for longer than `sleep_bounds().longest`. The level can't be read back, and one that's damaged on the bus may never signal. A drain that finds the queue too full sends the level again, so the damage costs one wakeup's samples a gap or a longer wait.
- **Add a drain's own time to `worst_delay`,** since the chip can signal while the previous drain is still on the bus. That's about 80 ms for 512 records at 400 kHz. Otherwise a rate that the bus can't carry is accepted, and leaves gaps.
- **A wait limit only lasts until the read of the queue begins,** and needs you to wake within `worst_delay`. Allow for the time on the bus too, if you need a sample in hand by a deadline.
- **Read the rings after each call.** A full ring drops its oldest samples, and marks a gap.
- **Raising a lag can cost samples.** A sample whose timestamp would repeat or go back is left out, and counted in a gap. At 100 Hz, going from 20 ms to 22 ms costs nothing, and going to 55 ms costs three samples.
- **A timestamp, with its lag added back, is off by up to about 95 µs** with steady drift. That's one tick of the chip's clock (39 µs), one step of the processor's and one call on the bus, taken as 20 µs. Drift that changes during a sleep is averaged over that sleep, which adds up to half the change times the sleep's length.
- **Don't sleep for more than 32 days,** at the default tolerance. The chip's clock wraps every 47 hours, and if the wraps can't be counted, the drain fails with `:clock_lost` and drops what was queued.
- **A reset can take about 1.28 s to be reported,** and one that comes while every sensor is off may never be. It can instead fail calls until the first sensor has been turned on.

NOTES.md has the rules for rarer faults.

## The simulator and real chips
The simulator can drift, take its time on the bus, stall, fail a call, misread its clock and brown out, for your own tests. **Its `capacity` has to match `queue_capacity`.** With a `capacity` of 512 and a `queue_capacity` of 256, a late wakeup stops the program with a range error.

For real hardware, write a driver that implements the five calls of the `Chip` port. chip.stet has them, and the format of the records. **A driver can use calls that block, but not ones that wait.** For example, `io.open` is accepted, and `io.read` doesn't compile.

To time the reader, run `stet build bench/main.stet -o tmp/bench && tmp/bench`. The best that it has measured on an x86-64 server is 5 ns a sample, not counting the bus. Other runs gave up to 23 ns.

## How it works
The chip's clock is a *counter* of ticks. A *burst* is what one read of the queue returns, and a *mark* is a record in it that gives the counter and the rates. A *reading* is a look at the counter, timed by the processor's clock. It's *prompt* if that clock shows it taking no longer than `reading_limit`.

1. Each sensor samples at a fixed period of the counter, so samples are counted back from the mark that follows them. Those that were due before the oldest survivor are the gap (timeline.stet).
2. Each drain takes a reading, and a second as a check. It tries again if they disagree, were held up or failed (bus.stet). A line from the previous mark to that reading turns ticks into times (drift.stet), unless the chip was reset (reader/resets.stet).
3. The level leaves room for all that the fastest chip can write during `worst_delay`, and is low enough that the slowest chip signals in time for every wait limit (wakeup.stet).

With a sensor on, a healthy wakeup within `worst_delay` makes three calls on the bus if both readings are prompt, and at most five otherwise. Being held up between the two readings counts as a slow reading.

## What's proved
Each of these is proved of one call, going by what the chip answered. layout.stet, ledger.stet and accuracy.stet define the right answers, separately from the code that works them out.

- **Order.** Each sensor's timestamps strictly increase, however its lag changes.
- **Values.** After `start`, a call that succeeds puts every sample that it read in its own sensor's ring, unchanged, once and in order, apart from those that a raised lag costs. `read` hands over each unread sample once and in order, apart from those that a full ring dropped.
- **Gaps.** Each sample that the marks show was due is either kept or in a gap, even if a drain fails. `read` gives each gap in its place, and any count agrees with the marks.
- **No stretching.** A sample gets the time of its own tick, less its lag, however many before it were lost. A burst is dated at one even pace, and no later call changes a timestamp.
- **The level.** A call that succeeds leaves the highest level that has room for `worst_delay` and keeps every wait limit, at any drift within the tolerance. A rate is only changed under a level that does so before, after and across the change. `:no_room` means that no level is safe. A successful drain that finds the queue too full has sent the level again.
- **Sleeps.** After a call that succeeds, `sleep_bounds` covers any drift within the tolerance, and neither bound could be a microsecond tighter.
- **Accuracy.** This is for a drain that succeeds, with steady drift within the tolerance. A reading's *window* is the time that it took, plus a clock step and 59 µs. The error at a sound reading is no more than its window or the previous burst's error, whichever is larger. If the time since that burst is at least twice its error, what's left is no more than this window plus the widest prompt one, which is 340 µs by default. The errors in between go evenly from the one to the other, apart from a few nanoseconds of rounding.
- **Readings.** A reading only dates samples if it agrees with a neighbor. If the two were prompt and either was sound, the bounds above hold with a window of 730 µs by default. It takes two failed readings to give up a burst with `:bus_fault`. With steady drift within the tolerance, a sound reading is never given the wrong number of wraps.
- **Rates, limits and lags.** `set_rate` only succeeds once the chip has reported the rate, and a drain never accepts a rate that you didn't set without failing with `:clock_lost`. Only a successful `set_wait_limit` or `set_lag` changes a limit or a lag, and just that sensor's. A lag costs a sample exactly when its timestamp wouldn't increase.
- **Resets.** With a sensor on, a `drain` that sets the level only succeeds if it then rules out a reset.
- **Memory.** Moving a burst's samples into the rings doesn't allocate.

The proofs assume that the chip does what chip.stet says and has the last level that it was sent, and that the processor's clock is right. They also assume that the bus doesn't damage a value, more than one bit of a tag or a mark, or more than one reading in a call. `read` is proved for this package's own closures, one of which checks all that it's given (proved.stet).

## What's only tested
Examples and generated sessions compare what's delivered with the simulator's own record, on slow buses and with stalls, faults, changes of drift and resets. They test these things.

- Calls succeed on a healthy chip, the reader recovers from faults, and wrong answers from the chip don't cause a panic.
- Over a whole session, every sample that was taken is delivered or in a gap, and has the lag that was then in force. Lags change nothing else.
- If you wake in time, the queue never overflows, no sample waits past its limit, and each sleep is within its bounds. A damaged level overflows the queue at most once.
- Timestamps stay within 95 µs for a week, with steady drift of up to 3% and calls of 20 µs. So do the first ones after `start` or a reported reset. A sleep of 32 days is counted, and each mark gets the right wrap.
- One damaged reading keeps a session within 1 ms of the truth. One failed reading costs no sample, and nor does a rate that the chip ignores.
- A reset that turns a sensor off is reported in time, wherever in a call it comes, and the level is set again. One with every sensor off costs nothing once a sensor is on.
- Drift beyond the tolerance is reported as `:clock_lost`, even on a chip that's mostly idle.
- A healthy wakeup makes three calls, or at most five.
- A batch stays if your closure fails, and the rings have the size that you asked for.
