# Notes

## Open questions
- Should a value that's 2^32 or more from 0, as in `adjust 5_000_000_000`, be refused with its instruction's
  range? I took it that it keeps the refusal that it had, with its line and "doesn't fit in 32 bits", as it
  does for `sleep` and `budget`. That also goes for a constant or a running sum that's so large, even if the
  finished value would be in range.

## Rules that must always hold
1. An inner budget can never extend the deadline around it.
2. Nothing after a timed wait runs early, even when the clock wraps. `until` and `slot` go by the machine's
   own clock, wherever `adjust` has moved it. That clock can only judge a time that's within 2^31 cycles, so
   an `until` for a time that's 2^31 or more cycles ahead goes to its late label at once.
3. When several deadlines expire together, the outermost handler runs and the inner ones are
   discarded.
4. A missed deadline traps on that very cycle. Nothing in the budget is sent after it, and work that
   fits is never interrupted.
5. Skipping an idle wait changes nothing: every stamp and slack is what it would be if I had counted
   each cycle.
6. My firmware never sees an input before it arrives, and none is lost or read twice.
7. Bad firmware is refused or faults, and never crashes the program that's trying it. When I run it in
   pieces, it can't make memory keep growing from one piece to the next.
8. A budget whose time had passed when it opened is never reported as met, and nothing in it is sent.
   For a `deadline`, that holds if it passed no more than 2^31 cycles ago. One that passed longer ago looks as
   if it's still to come.
9. No more than 256 budgets are ever open.
10. On a network, every message is reported once, as it leaves the air. Nobody hears it earlier, or
    twice, or if it collided.
11. Each machine does just what it would do alone, with the messages that it heard as inputs. Neither the
    size of my pieces nor the order of the machines changes what happens.
12. Rules 1 to 9 hold on a network too. Firmware that floods the radio or never reads it can't make
    memory keep growing from piece to piece.
13. Moving a machine's clock never moves another machine's clock, an input's arrival or the network's slots.
14. Firmware that doesn't use `adjust` keeps its bytes, its answers and its speed.
15. No firmware can make a one-call run hold more than 16,777,216 outputs and ended budgets, and one that
    isn't refused reports just what a processor would in one piece.
16. Once it's set up, the demo sends one message in slot or lights its lamp in each frame, and never both.
17. An open `deadline` keeps its true cycle when the clock moves.

## Other rules
- A run has no limit on instructions. Its last cycle bounds it.
- Budgets that are still open don't count toward a report's limit, and nor does a `send` or an `end` that faults.
- Work that ends on the deadline's own cycle is on time, with a slack of 0.
- Entering a handler costs nothing.
- Inputs may be given in any order. Those on one channel for the same cycle are read in the order
  given, and one from before `start` is already waiting.
- A `recv` with no input to come and no budget around it waits for good, and the state stays `running`.
- An input is kept until it's read, as rule 6 needs, and so is one that's added after a halt or a fault.
  Rule 7 doesn't count the memory of the inputs that I add.
- If one input in a call of `add_inputs` is too late, none of them is added.
- A `run_until` for a cycle that's already been simulated does nothing. One for a cycle before `start`
  runs no instruction, and reports `start` as its cycle. Either way, and after a halt or a fault too,
  `add_inputs` then counts every cycle up to the one asked for as simulated.
- An instruction faults as it finishes, so a deadline that comes first traps it instead. Running
  outside the program faults at once, even on a deadline's cycle.
- A 257th budget faults even if its time has passed. Budgets that have ended, in any way, don't count.
- Halting or faulting leaves budgets open. They're reported with the slack that they had then.
- A program is refused before it runs if any instruction, reached or not, has an unknown opcode, writes
  to r0 or a register that doesn't exist, or names a label outside the program. Unused fields are
  ignored.
- A move is limited only by where it leaves the offset. So `adjust -2147483648` faults unless the offset
  is above 0.
- After a move back, `until` and `slot` can wait again for a time that the clock has already shown. A slot
  that a move forward jumps over is missed until the next frame.

On a network:
- A message that a full listener loses never becomes its input, so rule 6 doesn't cover it. A message
  that collided isn't lost by anyone, and nor is one that comes after a listener has stopped.
- Each message is kept until it leaves the air, so a flood's memory grows for one airtime, and then stops.
- A batch of inputs is for one machine. One for no such machine is refused even if it's empty.
- A machine that doesn't listen can't be given inputs on the radio channel either.
- A message from a machine with no slot is out of slot. So is one that spans two of its sender's slots,
  which touch if they fill the frame. One can be in a slot that began before the starting cycle.
- A slot of 100 cycles from 100 has ended once cycle 200 has been simulated. A message stamped 199 keeps
  it from being silent, even while that's still on the air, and one stamped 200 doesn't.
- The airtime may be longer than the frame, though no machine can then have a slot.
- If a setup has several mistakes, the refusal gives one of them.
