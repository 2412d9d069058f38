# Notes

## Open questions
- **What should a wait do when its time has already passed?** A wrapping clock can't tell a time
  that's just behind it from one that's almost a whole lap ahead, so carrying on could run code
  early. Here `until` never carries on: it branches to a label that the firmware names for being
  late. Is that what the radio's developers want?
- **Is work that ends on the deadline's own cycle on time?** Here it is, with a slack of 0.
- **Should entering a handler cost anything?** "On the very cycle" is taken literally, so it's free,
  and the instruction that was under way is abandoned.

## Rules that must always hold
1. An inner budget can never extend the deadline around it.
2. Nothing after a timed wait runs early, even when the clock wraps.
3. When several deadlines expire together, the outermost handler runs and the inner ones are
   discarded.
4. A missed deadline traps on that very cycle. Nothing in the budget is sent after it, and work that
   fits is never interrupted.
5. Skipping an idle wait changes nothing: every stamp and slack is what it would be if I had counted
   each cycle.
6. My firmware never sees an input before it arrives, and none is lost or read twice.
7. Bad firmware is refused or faults. It never crashes the program that's trying it.
