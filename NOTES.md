# Notes

## Open questions
- **Should a run have a limit on its instructions?** It only has one on cycles, so firmware that spins
  or polls, with a distant `until`, keeps the caller busy for about 2 s for each billion cycles.
- **What should a wait do when its time has already passed?** A wrapping clock can't tell a time
  that's just behind it from one that's almost a whole lap ahead, so carrying on could run code
  early. Here `until` never carries on: it branches to a label that the firmware names for being
  late. So it does for a time that's 2^31 or more cycles ahead, which is 21 s at 100 MHz, and a
  `deadline` that far ahead traps at once. Is that what the radio's developers want?
- **Is work that ends on the deadline's own cycle on time?** Here it is, with a slack of 0.
- **Should entering a handler cost anything?** "On the very cycle" is taken literally, so it's free,
  and the instruction that was under way is abandoned.

## Rules that must always hold
1. An inner budget can never extend the deadline around it.
2. Nothing after a timed wait runs early, even when the clock wraps.
3. When several deadlines expire together, the outermost handler runs and the inner ones are
   discarded.
4. A missed deadline traps on that very cycle. Nothing in the budget is sent after it, and work that
   fits is never interrupted.
5. Skipping an idle wait changes nothing: every stamp and slack is what it would be if I had counted
   each cycle.
6. My firmware never sees an input before it arrives, and none is lost or read twice.
7. Bad firmware is refused or faults, and never crashes the program that's trying it. When I run it in
   pieces, it can't make memory keep growing from one piece to the next.
8. A budget whose time had passed when it opened is never reported as met, and nothing in it is sent.
9. No more than 256 budgets are ever open.

## Other rules
- Inputs may be given in any order. Those on one channel for the same cycle are read in the order
  given, and one from before `start` is already waiting.
- A `recv` with no input to come and no budget around it waits for good, and the state stays `running`.
- If one input in a call of `add_inputs` is too late, none of them is added.
- A `run_until` for a cycle that's already been simulated does nothing. One for a cycle before `start`
  runs no instruction, and reports `start` as its cycle. Either way, and after a halt or a fault too,
  `add_inputs` then counts every cycle up to the one asked for as simulated.
- An instruction faults as it finishes, so a deadline that comes first traps it instead. Running
  outside the program faults at once, even on a deadline's cycle.
- A 257th budget faults even if its time has passed. Budgets that have ended, in any way, don't count.
- Halting or faulting leaves budgets open. They're reported with the slack that they had then.
- A program is refused before it runs if any instruction, reached or not, has an unknown opcode, writes
  to r0 or a register that doesn't exist, or names a label outside the program. Unused fields are
  ignored.
