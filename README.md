# punctual

This package simulates an invented processor that has time in its instruction set. It's for trying firmware
that has to keep to a time slot, such as that of a machine on a factory's radio network. You give it a program
and timed inputs, and it tells you what was sent on which cycle, and which deadlines were met.

Every instruction costs a fixed number of cycles. Firmware can wait for an exact time, and an idle wait of any
length is skipped in one jump. It can also open a **budget**, which is a deadline for a stretch of work. If the
work ends in time, the budget is *met*, and the cycles that were left are its *slack*. If not, the budget is
*missed*: on that very cycle the processor *traps*, which means that it drops the work and goes to a handler.

The main rules about time are proved for every program and input, while the assembler, the arithmetic and
the instructions' costs are only tested. [What's proved](#whats-proved) says more. Before you try a long
run, read the [limits and warnings](#limits-and-warnings).

## A first run

Add the package to your project with `stet add PATH/TO/THIS/FOLDER factory/punctual`. Save this example as
first.stet, and run it with `stet run first.stet`.

```stet
import factory/punctual { Input }

const firmware = """
          set r1, 1000
  frame:  slot r1, 200        ; Wait for cycle 200 of a 1,000-cycle frame.
          budget 50, frame    ; Allow 50 cycles, or give up on this frame.
          recv r2, 0
          send r2, 7
          end
          jump frame
  """

fn main() {
  program = punctual.assemble(firmware)
  report = punctual.run(program, [Input { at: 230, channel: 0, value: 42 }], until: 2000)
  for output in report.outputs { Console.print("sent {output.value} on cycle {output.at}") }
  for budget in report.budgets { Console.print("{budget.outcome}, with slack {budget.slack}") }
  if report.state is :faulted(fault) { Console.print("{fault} at instruction {report.address}") }
}
```

```text
sent 42 on cycle 234
met, with slack 16
missed, with slack 0
```

In the first frame, the budget opens on cycle 201, so its deadline is 251. The input comes on 230, the `send`
finishes on 234, and the `end` finishes on 235, with 16 cycles to spare. No input comes in the second frame, so
that budget is missed.

**`end` costs a cycle, so work can take effect in a budget that's then missed.** If the input came on cycle 247,
this firmware would send it on 251, and then be trapped at its `end`. So `missed` doesn't mean that nothing was
sent. If that matters, allow less time, and end the budget before you send, as the demo does.

[The demo](demo/main.stet) has two machines and a base station that share a radio while their clocks wrap. To
see it, run `stet build demo/main.stet -o tmp/demo && tmp/demo` in this folder. Its read of its sensor has the
same edge: a reading that comes on the last cycle of the timeout is taken, but the budget is missed and 0 is sent.

## Calls and reports

| Call | What it does |
|-|-|
| `assemble(source)` | Returns a program's bytes, or fails with the line of the first mistake that it finds. |
| `run(program, inputs, until, start = 0)` | Simulates up to and including the cycle `until`, and returns a `Report`. Set `start` just below 2^32 to try a wrap. |
| `Processor.new(program, inputs, start = 0)` | Loads a program to run in pieces, as for a long run or for inputs that answer its outputs. |
| `processor.run_until(cycle)` | Carries on, and reports what has happened since the last call. |
| `processor.add_inputs(inputs)` | Adds inputs. It fails, and adds none, if one is for a cycle that's been simulated. |

An `Input` is a `value` that arrives on a `channel` on the cycle `at`. You can give inputs in any order. Each
channel is read in order of time, and those for the same cycle are read in the order given.

A `Report` has the `outputs`, the `budgets` that ended (`met`, `missed` or `discarded`), the
`open_budgets`, the `state` (`running`, `halted` or `faulted`), the `registers` and the clock's `offset`.

## The processor

The processor has 16 registers of 32 bits, 64 KiB of data memory, and 256 channels for input and output.
Registers and memory start as zeros, and r0 stays 0. Numbers are unsigned and wrap. A program has up to
65,536 instructions of eight bytes, laid out as [core/instructions.stet](core/instructions.stet) says,
and an address in it counts instructions.

An instruction pays its cost, then waits if it's one that waits, and takes effect as it finishes. That's
the cycle that's stamped on an output, and the one on which the next instruction starts. You count
cycles from 0 to 2^62, but firmware's clock shows only the low 32 bits.

`rd` is a register to write and `ra` one to read. `v` is a number, a register, or both, as in `r3 + 8`.

| Instruction | Cost | What it does |
|-|-|-|
| `time rd` | 1 | Reads the clock. |
| `sleep v` | 1 | Waits for v more cycles, which can be up to 2^32 − 1. |
| `until v, late` | 1 | Waits until the clock shows v. If that has passed, it goes to `late` at once, and so it does if v is 2^31 or more cycles ahead, which looks the same. |
| `slot ra, v` | 1 | Waits until v cycles into a frame of ra cycles. Frames start wherever the cycle plus the offset is a multiple of ra, even below 0, and a wrap doesn't shift them. |
| `adjust v` | 1 | Moves the clock forward by v cycles. A v of 2^31 or more counts as negative, so `adjust -30` moves it back by 30. |
| `budget v, handler` | 1 | Opens a budget that ends v cycles later, which can be up to 2^31 − 1. A v of 2^31 or more counts as negative, and traps at once. Its `wanted` is then 2^32 − v cycles before it opened. |
| `deadline v, handler` | 1 | Opens a budget that ends when the clock shows v. A time that `until` would call late traps at once. |
| `end` | 1 | Closes the innermost budget. |
| `slack rd` | 1 | Reads the cycles that are left in it. |
| `send ra, v` | 4 | Outputs ra on channel v. |
| `recv rd, v` | 2 | Takes the next input on channel v, and waits if there's none yet. Put it in a budget for a timeout. |
| `poll rd, v` | 2 | Gives 1 if an input is waiting on channel v, or else 0. |
| `set rd, v` | 1 | Copies v. |
| `add`, `sub`, `and`, `or`, `xor`, `shl`, `shr` `rd, ra, v` | 1 | Arithmetic. A shift by 32 or more gives 0. |
| `mul rd, ra, v` | 3 | Multiplies. |
| `div`, `rem` `rd, ra, v` | 12 | Divides. |
| `load`, `loadb` `rd, v` | 2 | Reads a little-endian word, or a byte, at address v. |
| `store`, `storeb` `ra, v` | 2 | Writes one. |
| `beq`, `bne`, `blt`, `bge` `ra, v, label` | 2 | Branches if ra is =, ≠, < or ≥ v. |
| `jump label`, `call label`, `goto v` | 2 | Jumps. `call` leaves the next address in r15, so `goto r15` returns. |
| `halt` | 1 | Stops. |

### Budgets

Budgets nest up to 256 deep. Each gets the deadline that it asks for, or the one around it if that's sooner.
It's met if its `end` finishes by then, even on the deadline's own cycle, when its slack is 0.

Otherwise, on that cycle, the instruction that's under way is abandoned and every budget with that deadline is
closed. The outermost of them is `missed`, and its handler starts at no cost. The inner ones are `discarded`. A
handler is ordinary code that's still inside any budgets further out. It doesn't return, and needs no `end` for
its own budget.

### The clock

**A 32-bit clock can only judge a time that's within 2^31 cycles,** which is 21 s at 100 MHz. A time that's
further ahead looks as if it has passed, and one that passed longer ago looks as if it's still to come. For
that one, `until` waits until the clock shows it again, and `deadline` opens a budget that can be met.

**The offset** is the sum of a machine's moves, and starts at 0. On cycle t its clock shows the low 32 bits
of t + offset, and `time`, `until`, `deadline` and `slot` go by that. The lengths of `sleep` and `budget` are
plain counts of cycles, and a budget that's already open keeps its cycle, even if `deadline` opened it. The
cycles that you give or get back are true ones: inputs, stamps, budgets and the ends of pieces. So are a
network's frames and slots, so a machine whose clock is too far out sends out of slot.

### Faults

A fault stops the processor. The faults are running outside the program, an address outside memory,
dividing by zero, a channel above 255, a slot outside its frame, `end` or `slack` with no budget,
`bad_adjustment` and `too_deep`. `bad_adjustment` is a move that would put the offset 2^31 or more from 0,
either way, and it moves nothing. `too_deep` is a `budget` or `deadline` when 256 are open already. It opens
nothing, and the 256 are reported as open.

### Assembly

A line ends with LF, CR LF or a lone CR. `;` starts a comment, `name:` is a label and
`name = 1000` is a constant, which can use the names above it. An `r` with only digits after it is never a
name. Numbers are decimal or `0x` hex, and can be joined by `+` and `-`.

A number, a constant or a running sum that's 2^32 or more from 0 is refused, because it "doesn't fit in 32
bits". Sums are worked out from the left, so `4294967295 + 1 - 1` is refused and `4294967295 - 1 + 1` isn't.

An instruction's finished value also has to be in the range below, unless it has a register in it. The same
instructions still load if they're given as bytes.

| Instruction | From | To |
|-|-|-|
| `sleep` | 0 | 2^32 − 1 |
| `budget` | 0 | 2^31 − 1 |
| `adjust` | −2^31 | 2^31 − 1 |
| Any other | −2^31 | 2^32 − 1 |

## A network

Several machines can share one radio, and each can have its own slot in every frame. Here the press sends a
cycle too late for its slot, and so ruins the lathe's message as well.

```stet
import factory/punctual { Machine, Network, Radio, Slot }

// Starts to send a value on one cycle of each frame.
fn sender(cycle: Int, value: Int) -> List<u8> {
  punctual.assemble("set r1, 1000\n set r2, {value}\n a: slot r1, {cycle}\n send r2, 9\n jump a")
}

fn main() {
  names = ["press", "lathe", "drill", "base"]
  var network = Network.new(Radio { frame: 1000, airtime: 20, channel: 9 }, [
    Machine { program: sender(177, 7), slot: Slot { first: 100, length: 100 } },
    Machine { program: sender(196, 8), slot: Slot { first: 200, length: 100 } },
    Machine { program: sender(300, 9), slot: Slot { first: 300, length: 100 } },
    Machine { program: punctual.assemble("a: recv r1, 9\n send r1, 1\n jump a"), listens: true },
  ])

  report = network.run_until(999)
  for message in report.messages {
    timing = if message.is_in_slot { "in slot" } else { "out of slot" }
    fate = if message.has_collided { "collided" } else { "got through" }
    Console.print("the {names[message.sender]} sent on cycle {message.at}, {timing}, and {fate}")
  }

  for output in report.machines[3].outputs { Console.print("the base heard {output.value}") }

  lathe = network.run_until(99_999).totals[1]
  Console.print("{lathe.collided} of the lathe's {lathe.messages} messages collided")
}
```

```text
the press sent on cycle 181, out of slot, and collided
the lathe sent on cycle 200, in slot, and collided
the drill sent on cycle 304, in slot, and got through
the base heard 9
100 of the lathe's 100 messages collided
```

| Call | What it does |
|-|-|
| `Network.new(radio, machines, start = 0)` | Loads 1 to 256 machines, each with its own `program` and `inputs`. They're numbered from 0, in the order given. It fails with a `BadNetwork`. |
| `network.run_until(cycle)` | Carries on, and returns a `NetworkReport` of what has happened since the last call. One call is a run in one go. |
| `network.add_inputs(machine, inputs)` | Adds inputs for one machine. It fails with a `BadInputs`, and adds none, if there's no such machine, or if one is late or on the radio channel. |

The `frame` is 1 to 2^32 − 1 cycles, and frames start from cycle 0. The `airtime` is 1 to 1,000,000. A
slot has to be at least an airtime long and lie within the frame. Slots may touch, but not overlap. Your
own inputs can't be on the radio channel. Each refusal says why, and names any machine at fault.

A `send` on the radio channel, stamped t, is a **message**. It's on the air from cycle t, and leaves it on
t + airtime, even if its sender stops. Other channels stay private.

- It's *in slot* if all that time lies within one of its sender's slots. It may leave on the very cycle
  that the slot ends. It goes on the air either way.
- Two messages *collide* if their stamps are less than the airtime apart, even from one machine. Nobody
  hears either.
- Any other message arrives as it leaves the air, as an input on the radio channel of each listener that
  hadn't stopped before that cycle, except its sender.
- A listener that held 16 unread messages at the end of the cycle before *loses* the new one.

| In a `NetworkReport` | What it has |
|-|-|
| `machines` | Each machine's usual `Report`, with its radio sends among its outputs. |
| `messages` | Those that left the air in this piece, by stamp and then in the machines' order. Each has its `sender`, its stamp `at`, its `value`, `is_in_slot`, `has_collided`, and the listeners that it was `lost_by`. |
| `totals` | For each machine since the start: its `messages` that have left the air, how many of those `collided` or were `out_of_slot`, how many messages it `lost`, and its `silent_slots`. |

A slot is *silent* if it began on or after the starting cycle, has ended, and its owner started no message
in it. That goes for a stopped machine too.

## Limits and warnings

`run` fails with the first of these refusals that applies. To tell them apart, write
`catch punctual.TooLarge(e) { … }` or the like.

| Refusal | When |
|-|-|
| `BadProgram` | The bytes aren't a program. |
| `EndsBeforeStart` | `until` is before `start`, and it gives both. They may be equal. |
| `TooLarge` | The report would hold more than 16,777,216 outputs and ended budgets, counted together. The run stops as it comes to the first one too many, by when it has taken up to 1.1 GB. |

A cycle that's negative or above 2^62 makes your program panic. Test a number from outside with
`punctual.Cycle.of(n)`.

An `until` of `1 << 62` means "until it stops", and is **only for firmware that stops.** Only waits are
skipped, so firmware that spins in a loop is run an instruction at a time, all the way to `until`. If it
sends nothing and ends no budget, it's never refused, because a run has no limit on instructions. That run
would take centuries.

Run a long stretch in pieces, and keep them to a size that fits, since a piece is never refused. Its report
holds every event, so **a piece can take 64 bytes for each cycle,** or 0.64 GB for 10 million cycles, and may
reserve twice that. A network's can take about as much for each machine. Firmware can't make a processor grow
from one piece to the next. Only the inputs that you add can, since each is kept until it's read.

**A piece that ends before the start runs nothing,** on a processor or a network. Its report is `running`, with
nothing missed, so if you move `start`, move the ends of your pieces too.

Between pieces, a network keeps each listener's unread messages, and those that are still on the air. So a
flood's memory grows for one airtime, and then stops. The most is 1.9 GB, for 256 machines that do nothing
but send with the longest airtime.

## What's proved

In short, these hold for any firmware and any inputs:

- An inner budget never extends the deadline around it.
- A missed deadline traps on its very cycle, and if several expire together, the outermost handler runs.
- Nothing after a timed wait runs early, even when the clock wraps or is moved.
- No input is seen early, lost or read twice.
- A network reports each message once, and truly says whether it collided and whether it was in slot.
- Every run ends, and nothing that firmware does can crash the package, though a piece that's too long can use
  up your memory.

The proofs assume that programs are decoded rightly, that the costs in
[core/instructions.stet](core/instructions.stet) are right, and that arithmetic, loads and stores give the
right values. Those are [only tested](#whats-only-tested). The rest of this section has the details.

### For a processor

These are proved for each call of `run` or `run_until`. Their exact terms are in
[core/processor_rules.stet](core/processor_rules.stet), [core/trace.stet](core/trace.stet) and
[core/nesting.stet](core/nesting.stet).

- **Nesting.** A budget gets just the time that it asked for and that those around it allow, and it changes none
  of them. No more than 256 are ever open, and `too_deep` comes exactly when one more would be.
- **Traps.** An instruction is trapped exactly when it wouldn't finish in time, and then changes nothing. The trap
  closes just the budgets that have run out, and the next instruction is the outermost one's handler.
- **Slack.** Each budget is reported once, with the time that it had left. No instruction finishes inside one
  that was over when it opened, as far as [the clock](#the-clock) can judge, so that one is never met.
- **Waits.** A `sleep`, `until` or `slot` that isn't trapped ends on exactly the cycle that the table gives.
- **The clock.** Only an `adjust` that finishes moves it, by just its value, and that changes no open budget or
  input. A move faults exactly when it would go too far.
- **Inputs.** Each channel is read in order, and `poll` gives 1 exactly when an unread input has arrived.
  `add_inputs` refuses a batch exactly when one is late, and then changes nothing.
- **Reports.** A run is an unbroken series of instructions, and its report has just what they did. Unless it's
  refused, it does all that's due by its last cycle, or stops for good at a `halt` or one of the faults above.
- **Refusals.** For a good program, `run` fails with `EndsBeforeStart` exactly when it ends before its start. It
  only fails with `TooLarge` when an instruction or a trap that's due would pass the limit, and it never holds more.
- **Memory.** After `run_until`, a processor holds no outputs or ended budgets, and no more unread inputs
  than before.
- **Crashes.** No assembly or input can crash the package either. A distant `until` can make a run very long.

### For a network

A network's machines are the same processors, so those rules hold as they run. These are proved too, in pieces of
any size, and in the terms of [core/network_rules.stet](core/network_rules.stet) and
[core/lockstep_rules.stet](core/lockstep_rules.stet).

- **Messages.** They're just the machines' radio sends. Each is reported in order, in the piece in which it leaves
  the air.
- **Listeners.** Nobody hears a message early, or twice, or if it collided. Every listener but the sender gets one
  that didn't collide, unless it had stopped or was full. Only those that were running but full lose it, and
  they're all listed.
- **Totals.** They're exact counts of the messages in all the reports so far, and of the silent slots.
- **Refusals.** A setup or a batch is refused just when the rules above say, and names the machines at fault. A
  setup's reason is true of it, and a refused batch adds nothing.
- **Memory.** Between calls, a network keeps no outputs. The only messages that it keeps are those still on the
  air, and up to 16 unread ones for each listener.

## What's only tested

Random firmware and random networks are compared with separate models that count every cycle, for 400 and 600
cycles. For a processor's runs that last for laps of the clock, its model leaps over idle cycles, and those leaps are
tested against its counting. These tests, and worked examples, are all that check the following.

- Programs are decoded or refused rightly, and each instruction has the cost in the table. Arithmetic, loads and
  stores give the right values, and a bad address or divisor always faults.
- The assembler gives the right bytes, and refuses the right values and lengths.
- Skipping a wait changes nothing in a report.
- A processor, in one piece or many, gives the same results as a `run` that isn't refused. It stays quick however
  many inputs are waiting.
- No piece of a long run asks for more memory than its own events need. The sizes in bytes above were only measured.
- Each machine on a network is loaded with the program, inputs and starting cycle that you gave. Its budgets,
  state, offset and registers are passed on to you unchanged, whatever the others do to their clocks.
- Each machine does just what it would do alone, and neither the pieces nor the order of the machines changes
  anything. That's tried on short runs, and on runs of over a lap.
- A network skips idle stretches.
- A refused batch or a bad program gets the right reason, and each refusal has the right wording.
- In each frame, the demo's firmware either sends one message in slot or lights its lamp.

## Speed

[bench/main.stet](bench/main.stet) gave these times on one core of a Xeon server.

| Run | Instructions | Time |
|-|-|-|
| A sieve of primes, which never waits | 318 million | 1.0 s |
| A day of 10 ms radio frames at 100 MHz, with 2,011 wraps | 67 million | 0.6 s |
| 10 million inputs, out of order | 30 million | 1.5 s |
| A million replies, each added ahead of a timetable of a million inputs | 6 million | 0.2 s |
| 10 million budgets that expire 256 at a time, in one report | 21 million | 0.3 s, in 0.6 GB |

In [bench/limit.stet](bench/limit.stet), each run that's too large was refused in under a second.

[bench/network.stet](bench/network.stet) gave these.

| Network | Messages | Time |
|-|-|-|
| An hour at 100 MHz of 20 machines and a base, in pieces of a second | 7.2 million | 2.2 s |
| 256 machines that all hear each other | 25,600, each heard 255 times | 0.9 s |
| 256 listeners that flood the longest airtime | 5.1 million | 2.1 s |
| One listener that runs 2 million instructions, among 255 that wait, with an airtime of 1 | 1 | 1.2 s |

A machine that doesn't listen runs as fast as it would alone, apart from its messages. Listeners are kept
within an airtime of each other, so one that's always busy is slower when the airtime is very short, and
more so among many other listeners.
