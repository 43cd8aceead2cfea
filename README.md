# sampleclock

A wearable's processor sleeps while its motion sensor queues hundreds of samples with almost no timestamps. This package drains that queue into one ring for each sensor, and works out when each sample was taken, allowing for clock drift, rate changes and overflow. It then tells the chip how full its queue may get before the next wakeup. You read batches in place, with any gaps marked between them.

## Using it
Add it to a Stet program with `stet add PATH/TO/THIS/FOLDER wear/sampleclock`.

```stet
import wear/sampleclock { Reader, Settings }
import wear/sampleclock/chip { Chip, Sensor, Value }
import wear/sampleclock/simulator { Options, SimulatedChip }

fn at_rest(_sensor: Sensor, _time: Int) -> Value { Value { x: 0, y: 0, z: 16_384 } }

fn main() {
  var device = SimulatedChip(at_rest, Options { capacity: 512, drift_ppm: 20_000 })
  var reader = with Chip = edit device {
    Reader.start(Settings { queue_capacity: 512, worst_delay: 100ms })
  }

  with Chip = edit device { reader.set_rate(:accelerometer, :hz_100) }

  // The second wakeup is a whole second late.
  for delay_ns in [0, 1_000_000_000] {
    device.sleep_until_woken(delay_ns)
    with Chip = edit device { reader.drain() }
    reader.read(:accelerometer, batch => match batch {
      :samples(samples) => Console.print("{samples.size} samples from {samples[0].time} ns")
      :gap(:lost(count)) => Console.print("{count} samples were lost")
      :gap(:uncounted) => Console.print("some samples may have been lost")
    })
  }
}
```

| Call | What it does |
|-|-|
| `Reader.start(settings)` | Takes over the chip, with every sensor off. |
| `set_rate(sensor, rate)` | Sets a rate from 0.78 Hz to 12.8 kHz, or `:off`. It fails with `:no_room` if the queue could overflow within `worst_delay`. |
| `drain()` | Moves the queue into the rings, and sets the next wakeup level. |
| `read(sensor, visit)` | Lends `visit` each batch or gap, oldest first. A sample has a `number`, a `time` in nanoseconds on the processor's clock, and a `value`. |
| `rate(sensor)` | Returns the rate as of the last drain. |

`Settings` in sampleclock.stet also has the chip's clock tolerance (3% by default), the resolution of the processor's clock and the size of the rings.

A reader can go on after any failure, and shows the samples that it cost as a gap. After `:bus_fault` or `:garbled`, make the call again. After `:clock_lost`, the chip was reset or drifted beyond its tolerance, so set your rates again.

For real hardware, implement the five calls of the `Chip` port. chip.stet has them, and the format of the records. The simulator can drift, stall, fail a call and brown out, for your own tests.

demo/main.stet is a pedometer: `stet build demo/main.stet -o tmp/demo && tmp/demo`. bench/main.stet builds the same way, and measured about 5 ns a sample on an x86-64 server, or 3 µs for a queue of 512, not counting the bus.

## How it works
1. Each sensor samples at a fixed period of the chip's counter, so samples are counted back from the clock mark that follows them. Those that were due before the oldest survivor are the gap (timeline.stet).
2. Each drain reads the counter between two readings of the processor's clock. A line from the previous mark into that window turns ticks into times (drift.stet).
3. The wakeup level leaves room for all that the chip can write during `worst_delay`, at the fast end of its tolerance (wakeup.stet).

With steady drift, a timestamp is off by at most about one tick (39 µs), one bus call and one step of the processor's clock. Drift that changes during a sleep is averaged over that sleep.

## What's proved
These hold for calls that return.
- Each sensor's timestamps strictly increase, within a batch and from one batch to the next, whatever the chip sends.
- A ring gives out the samples that were put in it, unchanged and in order, apart from the oldest ones that it drops when full. A batch has no sample missing inside it, and a counted gap is exactly the numbers that were skipped.
- Between two marks at the same rate, each sample that was due is either stored or counted as lost. The nth gets the time of the nth period, however many before it were lost.
- The wakeup level leaves room for the worst delay, on any tick and at any drift within the tolerance, and no higher level does. That includes room for the marks of one rate change. A drain that succeeds sets such a level for the rates that the chip reported, and a rate is only changed under a level that's safe for both the old and the new.
- Unpacking a burst doesn't allocate.

## What's only tested
These are compared with the simulator's own record of what it sampled, in examples and in generated sessions with stalls, bus faults and resets.
- Decoding the records, and so that each value reaches the right ring unchanged. Also that `read` hands over each of a ring's batches once.
- That the marks, the periods and the count of samples due are worked out rightly, and so that a gap is where samples were really lost, and is uncounted when it has to be.
- How close timestamps are to the truth: within 95 µs on a 20 µs bus with no stalls, at up to 3% drift.
- Recovery from faults, and that wrong answers from the chip don't cause a panic. Indexes and arithmetic that aren't proved are checked at run time.
