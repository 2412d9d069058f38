# Notes

## Rules that must always hold
These hold for a processor on its own, and for each machine on a network.

1. An inner budget can never extend the deadline around it.
2. Nothing after a timed wait runs early, even when the clock wraps. `until` and `slot` go by the machine's
   own clock, wherever `adjust` has moved it. That clock can only judge a time that's within 2^31 cycles, so
   an `until` for a time that's 2^31 or more cycles ahead goes to its late label at once.
3. When several deadlines expire together, the outermost handler runs and the inner ones are discarded.
4. A missed deadline traps on that very cycle. Nothing in the budget is sent after it, and work that
   fits is never interrupted.
5. A budget whose time had passed when it opened is never reported as met, and nothing in it is sent.
   For a `deadline`, that holds if it passed no more than 2^31 cycles ago. One that passed longer ago looks as
   if it's still to come.
6. My firmware never sees an input before it arrives, and none is lost or read twice.
7. Moving a machine's clock never moves the true cycle of an open budget, even one that `deadline` opened. Nor
   does it move another machine's clock, an input's arrival or the network's slots.
8. How I run it changes nothing. Every stamp and slack is what it would be if I had counted each cycle of an
   idle wait. Pieces of any size give the same results, and so does a one-call run that isn't refused.
9. Bad firmware is refused or faults, and never crashes the program that's trying it.
10. Firmware can't make memory keep growing. No more than 256 budgets are ever open, and a one-call run never
    holds more than 16,777,216 outputs and ended budgets. Nothing keeps growing from one piece to the next, even
    if firmware floods the radio or never reads it. That doesn't count the inputs that I add.

These are about networks.

11. Every message is reported once, as it leaves the air. Nobody hears it earlier, or twice, or if it collided.
12. Each machine does just what it would do alone, with the messages that it heard as inputs. The order of the
    machines doesn't change what happens.
13. Once it's set up, the demo sends one message in slot or lights its lamp in each frame, and never both.

## Other rules
- Budgets that are still open don't count toward a report's limit, and nor does a `send` or an `end` that faults.
- An input from before `start` is already waiting. One that's added after a halt or a fault is kept like any other.
- A `recv` with no input to come and no budget around it waits for good, and the state stays `running`.
- A `run_until` for a cycle that's already been simulated does nothing, and one for a cycle before `start`
  reports `start` as its cycle. Either way, and after a halt or a fault too, `add_inputs` then counts every
  cycle up to the one asked for as simulated.
- An instruction faults as it finishes, so a deadline that comes first traps it instead. Running
  outside the program faults at once, even on a deadline's cycle.
- A 257th budget faults even if its time has passed.
- Halting or faulting leaves budgets open. They're reported with the slack that they had then.
- A program is refused before it runs if any instruction, reached or not, has an unknown opcode, writes
  to r0 or a register that doesn't exist, or names a label outside the program. Unused fields are
  ignored.
- A move is limited only by where it leaves the offset. So `adjust -2147483648` faults unless the offset
  is above 0.
- After a move back, `until` and `slot` can wait again for a time that the clock has already shown. A slot
  that a move forward jumps over is missed until the next frame.

On a network:
- A message that a full listener loses never becomes its input, so rule 6 doesn't cover it. A message
  that collided isn't lost by anyone, and nor is one that comes after a listener has stopped.
- A batch of inputs for no such machine is refused even if it's empty.
- A machine that doesn't listen can't be given inputs on the radio channel either.
- A message from a machine with no slot is out of slot. So is one that spans two of its sender's slots,
  which touch if they fill the frame. One can be in a slot that began before the starting cycle.
- A slot of 100 cycles from 100 has ended once cycle 200 has been simulated. A message stamped 199 keeps
  it from being silent, even while that's still on the air, and one stamped 200 doesn't.
- The airtime may be longer than the frame, though no machine can then have a slot.
- If a setup has several mistakes, the refusal gives one of them.
