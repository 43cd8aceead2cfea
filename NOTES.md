# Notes

## Open questions
- **Which chip?** SPEC.md names none. The package defines one in chip.stet, modeled on common motion sensors: one oscillator drives a tick counter and three sensors, and a full queue drops its oldest records. A real chip needs a driver that presents it that way.
- **What if an application falls behind?** SPEC.md speaks only of the chip's overflow. A full ring here drops its oldest samples too, and marks the gap in the same way.
- **Where does the waking delay end?** It's taken to run from the chip's wakeup signal until the read of the queue begins.

## Rules that must always hold
1. Each sensor's timestamps strictly increase.
2. I get each sensor's values as the chip took them: unchanged, in order, once, and never another sensor's.
3. Wherever samples were lost I get a gap, in the right place, and any count that it gives is right.
4. Samples beside a gap keep their own times. Nothing is stretched to cover it.
5. If my processor wakes within the delay that I stated, the chip's queue never overflows, even while a rate changes.
6. A timestamp stays close to when the sample was really taken, however long the chip's clock drifts.
