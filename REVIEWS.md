# Reviews

## 2027-01-07, at b40ff55

**No bug found.**

### What I tried
I called the package from another project. Below, `|` separates lines of assembly.

- 8,000 random processors and networks, against a model of my own. Every field of every report agreed. They
  used every instruction, reached every fault, and had moved clocks, ties, collisions, full listeners, late
  batches and copies made mid-run. They started at 0 and near 2^31, 2^32 and 2^62, in pieces of any size.
- About 70 odd pieces of assembly, bad bytes, extreme slots and frames, 65,536 and 65,537 instructions, and
  a sum of a million terms. Each was read rightly or refused.
- 500,000 inputs added one at a time, tied, reversed or shuffled, took 0.2 s. Memory stayed level over 20,000
  pieces, and the worst flood stopped growing at 1.5 GB, within README.md's 1.9.

### For the owner to decide
These look deliberate, but could hurt a user. The worst is first.

1. **A time that passed more than 2^31 cycles ago looks as if it's still to come.** That's 21 s at 100 MHz.
   `sleep 2147483747 | deadline 100, late | send r0, 9 | end | late: halt` sends, and is reported as `met`
   with a slack of 2,147,483,642. With a sleep one cycle shorter, it's `missed`. `until` likewise waits for
   the next lap, and doesn't go to `late`. A 32-bit clock can't tell the two apart, but rule 8 in NOTES.md
   has no such exception. Should it have?
2. **An open `deadline` ignores `adjust`,** which is the open question in NOTES.md.
   `deadline 100, late | adjust 500 | time r1 | send r1, 9 | end | late: halt` sends 503, and is `met` with a
   slack of 92. So firmware that corrects its clock inside a deadline keeps the uncorrected one.
3. **A small correction can repeat a slot, or skip one.**
   `set r1, 1000 | a: slot r1, 100 | send r1, 9 | adjust -10 | jump a` sends every 10 cycles from 104, and its
   messages collide with each other. `set r1, 1000 | sleep 90 | adjust 10 | slot r1, 100 | send r1, 9 | halt`
   waits until 1,094.
4. **Nothing limits one call's memory.** `a: budget 0, a | halt` takes 0.6 GB for each 10 million cycles.
   README.md says to use pieces, but also offers `1 << 62` for "until it stops". With that, firmware that
   sends or traps in a loop uses up the caller's memory, and the caller is killed.
5. **A listener that polls is slow among many others.** For 100 million cycles among 255 idle listeners, it
   took 0.3 s with an airtime of 1,000, 2.8 s with 20, and 26 s with 1.
