# punctual

A simulator for an invented processor whose instructions can wait for an exact time, set nested
deadlines and trap on the very cycle that one is missed. It's for trying firmware that has to keep to
a time slot, such as a factory radio's. Give it a program and timed inputs, and it returns stamped
outputs and the slack in each budget. An idle wait of any length is skipped in one jump. Several
machines can also run as [a network](#a-network), on one shared radio.

## Using it

Add it to your project with `stet add PATH/TO/THIS/FOLDER factory/punctual`.

```stet
import factory/punctual { Input }

const firmware = """
          set r1, 1000
  frame:  slot r1, 200        ; Wait for cycle 200 of a 1,000-cycle frame.
          budget 50, frame    ; Allow 50 cycles, or give up on this frame.
          recv r2, 0
          send r2, 7
          end
          jump frame
  """

fn main() {
  program = punctual.assemble(firmware)
  report = punctual.run(program, [Input { at: 230, channel: 0, value: 42 }], until: 2000)
  for output in report.outputs { Console.print("sent {output.value} on cycle {output.at}") }
  for budget in report.budgets { Console.print("{budget.outcome}, with slack {budget.slack}") }
  if report.state is :faulted(fault) { Console.print("{fault} at instruction {report.address}") }
}
```

```text
sent 42 on cycle 234
met, with slack 16
missed, with slack 0
```

| Call | What it does |
|-|-|
| `assemble(source)` | Returns a program's bytes, or fails with the line of the first mistake that it finds. |
| `run(program, inputs, until, start = 0)` | Simulates up to and including the cycle `until`, and returns a `Report`. Set `start` just below 2^32 to try a wrap. |
| `Processor.new(program, inputs, start = 0)` | Loads a program to run in pieces, as for a long run or for inputs that answer its outputs. |
| `processor.run_until(cycle)` | Carries on, and reports what has happened since the last call. |
| `processor.add_inputs(inputs)` | Adds inputs. It fails, and adds none, if one is for a cycle that's been simulated. |

A `Report` has the `outputs`, the `budgets` that ended (`met`, `missed` or `discarded`), the
`open_budgets`, the `state` (`running`, `halted` or `faulted`), the `registers` and the clock's `offset`.

`run` fails with the first of these that applies. To tell them apart, write `catch punctual.TooLarge(e) { … }`
or the like.

| Refusal | When |
|-|-|
| `BadProgram` | The bytes aren't a program. |
| `EndsBeforeStart` | `until` is before `start`, and it gives both. They may be equal. |
| `TooLarge` | The report would hold more than 16,777,216 outputs and ended budgets, counted together. The run stops as it comes to the first one too many, by when it has taken up to 1.1 GB. |

An `until` of `1 << 62` means "until it stops", and is **only for firmware that stops.** Only waits are
skipped, so firmware that spins in a loop is run an instruction at a time, all the way to `until`. If it
sends nothing and ends no budget, it's never refused, and that would take centuries.

Run a long stretch in pieces, and keep them to a size that fits, since a piece is never refused. Its report
holds every event, so **a piece can take 64 bytes for each cycle,** or 0.64 GB for 10 million cycles, and may
reserve twice that. A network's can take about as much for each machine. Firmware can't make a processor grow
from one piece to the next. Only the inputs that you add can, since each is kept until it's read.

**A piece that ends before the start runs nothing,** on a processor or a network. Its report is `running`, with
nothing missed, so if you move `start`, move the ends of your pieces too.

[demo/](demo/main.stet) has two machines and a base station that share a radio while their clocks wrap,
and is a good place to start. To see it, run `stet build demo/main.stet -o tmp/demo && tmp/demo`.

## A network

Here the press sends a cycle too late for its slot, and so ruins the lathe's message as well.

```stet
import factory/punctual { Machine, Network, Radio, Slot }

// Starts to send a value on one cycle of each frame.
fn sender(cycle: Int, value: Int) -> List<u8> {
  punctual.assemble("set r1, 1000\n set r2, {value}\n a: slot r1, {cycle}\n send r2, 9\n jump a")
}

fn main() {
  names = ["press", "lathe", "drill", "base"]
  var network = Network.new(Radio { frame: 1000, airtime: 20, channel: 9 }, [
    Machine { program: sender(177, 7), slot: Slot { first: 100, length: 100 } },
    Machine { program: sender(196, 8), slot: Slot { first: 200, length: 100 } },
    Machine { program: sender(300, 9), slot: Slot { first: 300, length: 100 } },
    Machine { program: punctual.assemble("a: recv r1, 9\n send r1, 1\n jump a"), listens: true },
  ])

  report = network.run_until(999)
  for message in report.messages {
    timing = if message.is_in_slot { "in slot" } else { "out of slot" }
    fate = if message.has_collided { "collided" } else { "got through" }
    Console.print("the {names[message.sender]} sent on cycle {message.at}, {timing}, and {fate}")
  }

  for output in report.machines[3].outputs { Console.print("the base heard {output.value}") }

  lathe = network.run_until(99_999).totals[1]
  Console.print("{lathe.collided} of the lathe's {lathe.messages} messages collided")
}
```

```text
the press sent on cycle 181, out of slot, and collided
the lathe sent on cycle 200, in slot, and collided
the drill sent on cycle 304, in slot, and got through
the base heard 9
100 of the lathe's 100 messages collided
```

| Call | What it does |
|-|-|
| `Network.new(radio, machines, start = 0)` | Loads 1 to 256 machines, each with its own `program` and `inputs`. They're numbered from 0, in the order given. It fails with a `BadNetwork`. |
| `network.run_until(cycle)` | Carries on, and returns a `NetworkReport` of what has happened since the last call. One call is a run in one go. |
| `network.add_inputs(machine, inputs)` | Adds inputs for one machine. It fails with a `BadInputs`, and adds none, if there's no such machine, or if one is late or on the radio channel. |

The `frame` is 1 to 2^32 − 1 cycles, and frames start from cycle 0. The `airtime` is 1 to 1,000,000. A
slot has to be at least an airtime long and lie within the frame. Slots may touch, but not overlap. Your
own inputs can't be on the radio channel. Each refusal says why, and names any machine at fault.

A `send` on the radio channel, stamped t, is a **message**. It's on the air from cycle t, and leaves it on
t + airtime, even if its sender stops. Other channels stay private.

- It's *in slot* if all that time lies within one of its sender's slots. It may leave on the very cycle
  that the slot ends. It goes on the air either way.
- Two messages *collide* if their stamps are less than the airtime apart, even from one machine. Nobody
  hears either.
- Any other message arrives as it leaves the air, as an input on the radio channel of each listener that
  hadn't stopped before that cycle, except its sender.
- A listener that held 16 unread messages at the end of the cycle before *loses* the new one.

| In a `NetworkReport` | What it has |
|-|-|
| `machines` | Each machine's usual `Report`, with its radio sends among its outputs. |
| `messages` | Those that left the air in this piece, by stamp and then in the machines' order. Each has its `sender`, its stamp `at`, its `value`, `is_in_slot`, `has_collided`, and the listeners that it was `lost_by`. |
| `totals` | For each machine since the start: its `messages` that have left the air, how many of those `collided` or were `out_of_slot`, how many messages it `lost`, and its `silent_slots`. |

A slot is *silent* if it began on or after the starting cycle, has ended, and its owner started no message
in it. That goes for a stopped machine too.

Between pieces, a network keeps each listener's unread messages, and those that are still on the air. So a
flood's memory grows for one airtime, and then stops. The most is 1.9 GB, for 256 machines that do nothing
but send with the longest airtime.

## The processor

It has 16 registers of 32 bits, 64 KiB of data memory, and 256 channels for input and output.
Registers and memory start as zeros, and r0 stays 0. Numbers are unsigned and wrap. A program has up to
65,536 instructions of eight bytes, laid out as [core/instructions.stet](core/instructions.stet) says,
and an address in it counts instructions.

An instruction pays its cost, then waits if it's one that waits, and takes effect as it finishes. That's
the cycle that's stamped on an output, and the one on which the next instruction starts. You count
cycles from 0 to 2^62, but firmware's clock shows only the low 32 bits.

`rd` is a register to write and `ra` one to read. `v` is a number, a register, or both, as in `r3 + 8`.

| Instruction | Cost | What it does |
|-|-|-|
| `time rd` | 1 | Reads the clock. |
| `sleep v` | 1 | Waits for v more cycles, which can be up to 2^32 − 1. |
| `until v, late` | 1 | Waits until the clock shows v. If that has passed, it goes to `late` at once, and so it does if v is 2^31 or more cycles ahead, which looks the same. |
| `slot ra, v` | 1 | Waits until v cycles into a frame of ra cycles. Frames start wherever the cycle plus the offset is a multiple of ra, even below 0, and a wrap doesn't shift them. |
| `adjust v` | 1 | Moves the clock forward by v cycles. A v of 2^31 or more counts as negative, so `adjust -30` moves it back by 30. |
| `budget v, handler` | 1 | Opens a budget that ends v cycles later, which can be up to 2^31 − 1. A v of 2^31 or more counts as negative, and traps at once. Its `wanted` is then 2^32 − v cycles before it opened. |
| `deadline v, handler` | 1 | Opens a budget that ends when the clock shows v. A time that `until` would call late traps at once. |
| `end` | 1 | Closes the innermost budget. |
| `slack rd` | 1 | Reads the cycles that are left in it. |
| `send ra, v` | 4 | Outputs ra on channel v. |
| `recv rd, v` | 2 | Takes the next input on channel v, and waits if there's none yet. Put it in a budget for a timeout. |
| `poll rd, v` | 2 | Gives 1 if an input is waiting on channel v, or else 0. |
| `set rd, v` | 1 | Copies v. |
| `add`, `sub`, `and`, `or`, `xor`, `shl`, `shr` `rd, ra, v` | 1 | Arithmetic. A shift by 32 or more gives 0. |
| `mul rd, ra, v` | 3 | Multiplies. |
| `div`, `rem` `rd, ra, v` | 12 | Divides. |
| `load`, `loadb` `rd, v` | 2 | Reads a little-endian word, or a byte, at address v. |
| `store`, `storeb` `ra, v` | 2 | Writes one. |
| `beq`, `bne`, `blt`, `bge` `ra, v, label` | 2 | Branches if ra is =, ≠, < or ≥ v. |
| `jump label`, `call label`, `goto v` | 2 | Jumps. `call` leaves the next address in r15, so `goto r15` returns. |
| `halt` | 1 | Stops. |

**A 32-bit clock can only judge a time that's within 2^31 cycles,** which is 21 s at 100 MHz. A time that's
further ahead looks as if it has passed, and one that passed longer ago looks as if it's still to come. For
that one, `until` waits until the clock shows it again, and `deadline` opens a budget that can be met.

**The offset** is the sum of a machine's moves, and starts at 0. On cycle t its clock shows the low 32 bits
of t + offset, and `time`, `until`, `deadline` and `slot` go by that. The lengths of `sleep` and `budget` are
plain counts of cycles, and a budget that's already open keeps its cycle, even if `deadline` opened it. The
cycles that you give or get back are true ones: inputs, stamps, budgets and the ends of pieces. So are a
network's frames and slots, so a machine whose clock is too far out sends out of slot.

**Budgets** nest up to 256 deep. Each gets the deadline that it asks for, or the one around it if that's
sooner, and its `end` has to finish by then, if only with a slack of 0. Otherwise, on the deadline's own cycle, the instruction
that's under way is abandoned, every budget with that deadline is closed, and the handler of the
outermost of them starts. A handler is ordinary code that's still inside any budgets further out. It
doesn't return, and needs no `end` for its own budget.

**A fault** stops the processor. The faults are running outside the program, an address outside memory,
dividing by zero, a channel above 255, a slot outside its frame, `end` or `slack` with no budget,
`bad_adjustment` and `too_deep`. `bad_adjustment` is a move that would put the offset 2^31 or more from 0,
either way, and it moves nothing. `too_deep` is a `budget` or `deadline` when 256 are open already. It opens
nothing, and the 256 are reported as open.

**In assembly,** a line ends with LF, CR LF or a lone CR. `;` starts a comment, `name:` is a label and
`name = 1000` is a constant, which can use the names above it. An `r` with only digits after it is never a
name. Numbers are decimal or `0x` hex, and can be joined by `+` and `-`.

A number, a constant or a running sum that's 2^32 or more from 0 is refused, because it "doesn't fit in 32
bits". Sums are worked out from the left, so `4294967295 + 1 - 1` is refused and `4294967295 - 1 + 1` isn't.

An instruction's finished value also has to be in the range below, unless it has a register in it. The same
instructions still load if they're given as bytes.

| Instruction | From | To |
|-|-|-|
| `sleep` | 0 | 2^32 − 1 |
| `budget` | 0 | 2^31 − 1 |
| `adjust` | −2^31 | 2^31 − 1 |
| Any other | −2^31 | 2^32 − 1 |

## What's proved

For a processor on its own, with any program and inputs, and for each call of `run` or `run_until`:

- **An inner budget never extends a deadline.** No budget in a report has a deadline later than one
  around it. Opening it changes none of those, and it gets just the time that it asked for and that they
  allow.
- **Nothing after a wait runs early.** A run is an unbroken series of instructions, each of which starts
  where and when the last one left off. A `sleep`, `until` or `slot` that isn't trapped ends on exactly
  the cycle that the table gives, wherever the clock wraps or has been moved, and `until` only skips its
  late label when the clock shows its time. The report's outputs are just what the `send`s sent, with their
  true cycles, and its registers and count of instructions are as the last instruction left them.
- **Only `adjust` moves the clock,** as it finishes, and by just its value. The report's offset is the sum of
  those moves, and `time` and `deadline` go by it. A move faults with `bad_adjustment` exactly when it would
  go too far. One that faults or is trapped moves nothing, and none changes an open budget or an input.
- **The outermost handler runs.** A trap closes exactly the budgets that have run out. It reports the
  outermost as `missed` and each inner one as `discarded`, and the next instruction is the handler that
  the missed one named.
- **Each budget is reported once,** as ended or as still open. Only an `end` or a trap closes one. A met
  budget's slack is the time that it had left, which is never negative, and an expired one's is 0.
- **A budget that's already over is never met.** If its length is 0 or negative, or its `deadline` passed
  no more than 2^31 cycles ago, no instruction finishes inside it, so nothing in it is sent.
- **No more than 256 budgets are ever open.** A `budget` or `deadline` faults with `too_deep` exactly when
  it finishes with 256 open, and then opens nothing.
- **Firmware can't pile anything up between calls.** After `run_until`, a processor holds no outputs or
  ended budgets, the same program, and no more unread inputs than before. What that comes to in bytes is
  only tested.
- **A trap comes on the very cycle.** Time never passes the deadline of an open budget. An instruction
  that wouldn't finish in time is trapped on that cycle, and changes no register, memory, input or
  output. One that would finish isn't.
- **No input is seen early, lost or read twice,** however far away it is. Each channel is read in order
  of time, with ties in the order given. A `recv` never ends before its input arrives, and `poll` gives 1
  exactly when an unread one has arrived. `add_inputs` refuses a batch exactly when it has an input for a
  cycle that's been simulated, and then changes nothing.
- **A run isn't cut short.** Unless it's refused, or the firmware halts or faults, it does all that's due by
  its last cycle. It only halts at a `halt`, only faults for a reason listed above, and then stays stopped.
- **`run` only reports on the cycles that you asked for.** If the program is good, it's refused as ending
  before its start exactly when it does.
- **`run` never holds more than 16,777,216 outputs and ended budgets,** even on its way to a refusal. It's
  only refused as too large when an instruction or a trap that's due by its last cycle would pass that
  number. What that comes to in bytes was only measured.
- **Every run ends,** though a distant `until` can make it take very long. No firmware, assembly or
  input can crash the package. That leaves out the memory for a report, which has no limit in a piece, so
  keep your pieces to a size that fits.

The proofs assume that programs are decoded rightly, that the costs in
[core/instructions.stet](core/instructions.stet) are right, and that arithmetic, loads and stores give the
right values. [core/trace.stet](core/trace.stet) has the rules that each step of a run is proved to keep,
and [core/nesting.stet](core/nesting.stet) has those for a report's budgets.

A network's machines are the same processors, so those rules hold as they run. But it's only tested that each
one is loaded with the program, inputs and starting cycle that you gave, and that its budgets, state, offset
and registers are passed on to you unchanged. These are proved for every network, in pieces of any size:

- **Every message is reported once,** in the piece in which it leaves the air, by stamp and then in the
  machines' order. The messages are just the radio sends among the machines' outputs.
- **What's said of it is true.** It's marked as collided exactly when another send, earlier or later, is
  less than an airtime from it, and as in slot exactly when it lies within one of its sender's slots.
- **Nobody hears a message early, or twice, or if it collided.** Each input on the radio channel is another
  machine's message, and arrives as that leaves the air. Every listener but the sender gets a message that
  didn't collide, unless it had stopped or held 16 unread ones by the end of the cycle before. Those that
  were running but full are listed as losing it, and no others are.
- **The totals are exact.** They count the messages in all the reports so far, and the silent slots.
- **A refusal is exact.** A setup or a batch is refused just when the rules above say, and names the
  machines at fault. A setup's reason is true of it, and a refused batch adds nothing. Which reason a batch
  gets, why a program is bad, and the wording are only tested.
- **The radio can't pile anything up between calls.** A network keeps no outputs. The only messages that
  it keeps are those still on the air, and up to 16 unread ones for each listener. What that comes to in
  bytes is only tested.
- **Every run ends, and none crashes,** with the same exception for memory.

[core/network_rules.stet](core/network_rules.stet) and [core/lockstep_rules.stet](core/lockstep_rules.stet)
have the terms that those are proved in.

## What's only tested

- Decoding, which programs are refused, the costs, what arithmetic, loads and stores do, and that a bad
  address or divisor always faults.
- That skipping a wait changes nothing in a report. Random firmware is compared with a separate model
  that counts every cycle, for 400 cycles. For runs whose waits, budgets and inputs are laps apart, that
  model leaps over idle cycles, and its leaps are tested against its counting on the short runs.
- That a processor, in one piece or many, gives the same results as a `run` that isn't refused, and stays
  quick however many inputs are waiting.
- That no piece of a long run asks for more memory than its own events need.
- That each machine on a network does just what it would do alone, and that neither the pieces nor the
  order of the machines changes anything. That includes that each reports its own offset, whatever the others
  do to their clocks. Random networks are run in each of those ways, for 600 cycles and for over a lap. The
  short runs are also compared with a separate model that counts every cycle.
- That a network skips idle stretches.
- That in each frame, the demo's firmware either sends one message in slot or lights its lamp.
- The assembler, including the values and lengths that it refuses, apart from not crashing.

One thing is checked as your program runs: it panics if it gives a cycle that's negative or above 2^62.
Test a number from outside with `punctual.Cycle.of(n)`.

## Speed

[bench/main.stet](bench/main.stet) gave these times on one core of a Xeon server.

| Run | Instructions | Time |
|-|-|-|
| A sieve of primes, which never waits | 318 million | 1.0 s |
| A day of 10 ms radio frames at 100 MHz, with 2,011 wraps | 67 million | 0.6 s |
| 10 million inputs, out of order | 30 million | 1.5 s |
| A million replies, each added ahead of a timetable of a million inputs | 6 million | 0.2 s |
| 10 million budgets that expire 256 at a time, in one report | 21 million | 0.3 s, in 0.6 GB |

In [bench/limit.stet](bench/limit.stet), each run that's too large was refused in under a second.

[bench/network.stet](bench/network.stet) gave these.

| Network | Messages | Time |
|-|-|-|
| An hour at 100 MHz of 20 machines and a base, in pieces of a second | 7.2 million | 2.2 s |
| 256 machines that all hear each other | 25,600, each heard 255 times | 0.9 s |
| 256 listeners that flood the longest airtime | 5.1 million | 2.1 s |
| One listener that runs 2 million instructions, among 255 that wait, with an airtime of 1 | 1 | 1.2 s |

A machine that doesn't listen runs as fast as it would alone, apart from its messages. Listeners are kept
within an airtime of each other, so one that's always busy is slower when the airtime is very short, and
more so among many other listeners.
