# Reviews

The owner has settled all ten points that the two reviews below left open. README.md and NOTES.md say what holds now.

## 2027-01-07, at b40ff55

**No bug found.**

### What I tried
I called the package from another project. Below, `|` separates lines of assembly.

- 8,000 random processors and networks, against a model of my own. Every field of every report agreed. They
  used every instruction, reached every fault, and had moved clocks, ties, collisions, full listeners, late
  batches and copies made mid-run. They started at 0 and near 2^31, 2^32 and 2^62, in pieces of any size.
- About 70 odd pieces of assembly, bad bytes, extreme slots and frames, 65,536 and 65,537 instructions, and
  a sum of a million terms. Each was read rightly or refused.
- 500,000 inputs added one at a time, tied, reversed or shuffled, took 0.2 s. Memory stayed level over 20,000
  pieces, and the worst flood stopped growing at 1.5 GB, within README.md's 1.9.

### For the owner to decide
These look deliberate, but could hurt a user. The worst is first.

1. **A time that passed more than 2^31 cycles ago looks as if it's still to come.** That's 21 s at 100 MHz.
   `sleep 2147483747 | deadline 100, late | send r0, 9 | end | late: halt` sends, and is reported as `met`
   with a slack of 2,147,483,642. With a sleep one cycle shorter, it's `missed`. `until` likewise waits for
   the next lap, and doesn't go to `late`. A 32-bit clock can't tell the two apart, but rule 8 in NOTES.md
   has no such exception. Should it have?
2. **An open `deadline` ignores `adjust`,** which is the open question in NOTES.md.
   `deadline 100, late | adjust 500 | time r1 | send r1, 9 | end | late: halt` sends 503, and is `met` with a
   slack of 92. So firmware that corrects its clock inside a deadline keeps the uncorrected one.
3. **A small correction can repeat a slot, or skip one.**
   `set r1, 1000 | a: slot r1, 100 | send r1, 9 | adjust -10 | jump a` sends every 10 cycles from 104, and its
   messages collide with each other. `set r1, 1000 | sleep 90 | adjust 10 | slot r1, 100 | send r1, 9 | halt`
   waits until 1,094.
4. **Nothing limits one call's memory.** `a: budget 0, a | halt` takes 0.6 GB for each 10 million cycles.
   README.md says to use pieces, but also offers `1 << 62` for "until it stops". With that, firmware that
   sends or traps in a loop uses up the caller's memory, and the caller is killed.
5. **A listener that polls is slow among many others.** For 100 million cycles among 255 idle listeners, it
   took 0.3 s with an airtime of 1,000, 2.8 s with 20, and 26 s with 1.

## 2027-01-07, at a056707

**No bug found.** No answer was wrong, but see the first item for the owner, on speed.

### What I tried
I looked where the review above didn't.

- **Rule 14, against 680b34b,** which is from before `adjust`. 88,000 sources gave the same bytes, and 100,000
  random programs gave the same answers, even with junk in their unused fields.
- **The assembler,** on 100,000 sources built from known bytes, with sums, labels named like instructions, and
  mixed bases, blanks and line endings. All matched. With one character damaged, each was refused or still loaded.
- **A full network with a known answer:** 256 listeners in touching slots, with offsets of up to 2 billion
  either way, the longest frame and airtime, and starts near 2^62. Nothing collided. Making one machine a cycle
  late ruined just its messages and its neighbor's.
- **The cost of a call.** A million pieces of one cycle took 0.05 s with a long program and a million inputs
  waiting, and 0.5 s with 256 budgets open. Batches that halve in size, copies and many short runs were quick too.
- **A user's project,** with `stet add`, `stet test` and `stet release`.
- **The demo,** on 111,000 pairs of a reading and its time. It never left its slot.

### For the owner to decide
The five above still stand. These are new, and the worst is first.

1. **`slot` is a little slower since `adjust`,** though rule 14 says that other firmware keeps its speed.
   `set r1, 1000000 | a: slot r1, 5000 | add r2, r2, 1 | blt r2, 20000000, a | halt`, in pieces of a billion
   cycles, took 237 ms at 680b34b and takes 279 ms now. Those are medians of 40 pairs, and it was slower in 38.
   That's 18%, or 2 ns for each `slot`, and callgrind counts 7% more instructions. A loop of `until` was 8%
   slower, with 1% more instructions, and one that only computes was the same. In the benchmark's day of radio
   frames, I couldn't tell it from the noise. Is that close enough for rule 14?
2. **A run that ends before its start looks like a clean one.** README.md says to set `start` to try a wrap, and
   it's easy to leave `until` as it was. `budget 1, late | send r0, 9 | end | late: halt` always misses its
   budget. With `until: 2000, start: 4_294_967_000`, it's `running` with no budgets, so a test that none was
   missed passes. A network likewise reports no collision and no silent slot. NOTES.md allows this. Should
   `run` refuse it?
3. **A time that's 2^31 or more cycles ahead counts as late,** the other side of item 1 in the review above.
   `until 3_000_000_000, late | late: send r0, 9 | halt` sends on cycle 5, and nothing in the report says that
   the wait was skipped. So firmware whose late label is just the next line runs 30 s early at 100 MHz. README.md
   gives the limit, but rule 2 in NOTES.md has no such exception. Should it have?
4. **A large constant for `adjust` moves the clock the other way.** `adjust -3_000_000_000 | halt` halts with
   an offset of +1,294,967,296, with no refusal and no `bad_adjustment`. NOTES.md allows this, but the assembler
   does refuse a constant that's out of range for `sleep` or `budget`. Should it refuse one below −2^31 here?
5. **The demo can light its overrun lamp after a good message.** With the slot from 100 and a reading of 441 on
   cycle 124, it sends 21 on cycle 280, in slot. Its `end` then misses the budget, and the lamp lights on 285.
   That happened in 900 of the 111,000 runs, and firmware that's copied from the demo would do the same.
