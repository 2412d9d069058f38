import punctual { Budget, Input, Outcome, Output, Report }
import ./helpers { lap, run, stamps }

// Each handler sends on its own channel, and so its stamp is 4 cycles after its trap.
const handlers = """
  outer: send r0, 1 | halt
  middle: send r0, 2 | sleep 1000
  inner: send r0, 3 | sleep 1000
  """

fn outcomes(report: Report) -> List<(Outcome, Int)> {
  report.budgets.map(budget => (budget.outcome, budget.slack))
}

fn traps(report: Report) -> List<(u8, Int)> {
  report.outputs.map(output => (output.channel, output.at - 4))
}

test "a budget that's met is reported with its slack" {
  report = run("budget 10, 0 | mul r1, r1, 2 | slack r2 | end | halt", start: 50)
  expect report.registers[2] == 6
  expect report.budgets == [
    Budget {
      outcome: :met,
      slack: 5,
      address: 0,
      depth: 0,
      opened: 51,
      wanted: 61,
      deadline: 61,
      last_address: 3,
    },
  ]
}

test "work that ends on the deadline is on time, and one cycle more isn't" {
  expect outcomes(run("budget 4, 0 | mul r1, r1, 2 | end | halt")) == [(:met, 0)]

  report = run("budget 3, outer | mul r1, r1, 2 | end | halt | {handlers}")
  expect outcomes(report) == [(:missed, 0)] and traps(report) == [(1, 4)]
}

// Runs the first firmware in README.md for a frame, and says what it sent and how its budget ended.
fn with_reading_on(at: Int) -> Text {
  source = """
    set r1, 1000
    frame: slot r1, 200 | budget 50, frame | recv r2, 0 | send r2, 7 | end | jump frame
    """

  report = run(source, until: 999, inputs: [Input { at, channel: 0, value: 42 }])
  [budget] = report.budgets else panic("a frame has one budget")
  sent = report.outputs.map(output => (output.value, output.at))
  "sent {sent}, {budget.outcome} at {budget.last_address} with slack {budget.slack}"
}

// An `end` costs a cycle, so a send on the deadline's own cycle is in a budget that's then missed.
test with_reading_on {
  246 => "sent [(42, 250)], met at 5 with slack 0"
  247 => "sent [(42, 251)], missed at 5 with slack 0"
  248 => "sent [], missed at 4 with slack 0"
}

test "leaving the program on a deadline's cycle is a fault, and not a trap" {
  outside = run("h: budget 1, h | set r1, 1", until: 100)
  expect outside.state == :faulted(:outside_program) and outside.cycle == 2 and outside.address == 2
  expect outside.budgets.is_empty() and outside.open_budgets.map(budget => budget.slack) == [0]

  inside = run("budget 1, h | set r1, 1 | h: halt", until: 100)
  expect outcomes(inside) == [(:missed, 0)] and inside.budgets[0].deadline == 2
  expect inside.state == :halted and inside.cycle == 3
}

test "a trap comes on the very cycle, and the instruction that's under way does nothing" {
  work =
    each("div r1, r2, 1", "send r2, 9", "sleep 50", "until 90, 0", "slot r2, 0", "div r1, r1, 0")
  allowed = each(0..4)
  report = run("set r2, 77 | budget {allowed}, outer | {work} | end | halt | {handlers}")
  expect traps(report) == [(1, 2 + allowed)]
  expect report.registers[1] == 0 and report.budgets[0].last_address == 2
}

test "a loop that never ends is trapped" {
  allowed = each(1000, 1001)
  expect traps(run("budget {allowed}, outer | spin: jump spin | {handlers}")) == [(1, 1 + allowed)]
}

test "an inner budget can't extend the deadline around it" {
  inner = each("budget 100", "budget 0x7fff_ffff", "deadline 100")
  report = run("budget 20, outer | {inner}, inner | sleep 50 | end | end | halt | {handlers}")
  expect traps(report) == [(1, 21)]
  expect outcomes(report) == [(:discarded, 0), (:missed, 0)]
  expect report.budgets[0].wanted > 21 and report.budgets[0].deadline == 21
}

test "of the deadlines that expire together, the outermost is handled and a later one stays" {
  report =
    run("deadline 90, outer | deadline 40, middle | deadline 40, inner | sleep 99 | {handlers}")
  expect traps(report) == [(2, 40), (1, 90)]
  expect outcomes(report) == [(:discarded, 0), (:missed, 0), (:missed, 0)]
  expect report.budgets.map(budget => budget.depth) == [2, 1, 0]
}

test "a handler is still bound by the budgets around it" {
  report = run("deadline 41, outer | deadline 40, inner | sleep 99 | {handlers}")
  expect traps(report) == [(1, 41)] and outcomes(report) == [(:missed, 0), (:missed, 0)]
}

test "an inner budget can be met on the cycle that the outer one is missed" {
  report = run("deadline 9, outer | deadline 9, inner | sleep 5 | end | end | halt | {handlers}")
  expect outcomes(report) == [(:met, 0), (:missed, 0)] and traps(report) == [(1, 9)]
}

test "deadlines keep their order across a wrap" {
  report = run("deadline 20, outer | deadline -20, inner | sleep 99 | {handlers}", start: lap - 50)
  expect traps(report) == [(3, lap - 20), (1, lap + 20)]
}

test "a deadline that has already passed traps at once" {
  report = run("deadline -5, outer | send r0, 9 | {handlers}")
  expect traps(report) == [(1, 1)] and report.budgets[0].wanted == -5
}

test "work that's already late misses its budget, and isn't sent" {
  source = """
    set r1, 100 | sleep 118 | time r2 | sub r3, r1, r2
    budget r3, late | send r1, 0 | end | halt
    late: send r1, 1 | halt
    """

  report = run(source, until: 1000)
  expect outcomes(report) == [(:missed, 0)]
  expect report.budgets[0] is Budget { opened: 123, wanted: 102, deadline: 123, .. }
  expect report.outputs == [Output { at: 127, channel: 1, value: 100 }]
  expect report.state == :halted and report.cycle == 128
}

test "a budget for what's left of a slot keeps work inside it, however early or late that is" (
  drawn: i32,
) {
  start = each(0, lap - 2, 1 << 40)
  left = each(Int(drawn), drawn % 8, -lap / 2, lap / 2 - 1)

  // The slot ends `left` cycles after the budget opens, which is 2 after the clock is read.
  slot_end = start + 4 + left
  source = """
    set r1, {(slot_end - 2).floor_mod(lap)} | time r2 | sub r3, r1, r2
    budget r3, late | send r0, 0 | end
    late: halt
    """

  report = run(source, start)
  expect stamps(report) == if start + 8 <= slot_end { [start + 8] } else { [] }
  expect outcomes(report)
    == [if start + 9 <= slot_end { (:met, slot_end - start - 9) } else { (:missed, 0) }]
  expect report.budgets[0].wanted == slot_end
}

test "the longest budget is 2^31 - 1 cycles, and a length of one more is negative" {
  longest = run("set r1, 2147483647 | budget r1, h | end | h: halt", until: 100)
  expect outcomes(longest) == [(:met, 2_147_483_646)]
  expect longest.state == :halted and longest.cycle == 4

  negative = run("set r1, 2147483648 | budget r1, h | end | h: halt", until: 100)
  expect outcomes(negative) == [(:missed, 0)]
  expect negative.budgets[0].deadline == 2 and negative.budgets[0].wanted == 2 - lap / 2
  expect negative.state == :halted and negative.cycle == 3
}

test "a negative length that the assembler would refuse still loads as bytes" {
  budget: List<u8> = [0x60, 0, 1, 0, 0x9c, 0xff, 0xff, 0xff]  // budget -100, 1
  sleep: List<u8> = [0x51, 0, 0, 0, 0xfb, 0xff, 0xff, 0xff]   // sleep -5
  report = punctual.run(budget + sleep + punctual.assemble("halt"), [], until: 2 * lap)
  expect outcomes(report) == [(:missed, 0)] and report.budgets[0].wanted == -99
  expect report.state == :halted and report.cycle == lap - 2
}

test "budgets that are still open are reported with the time that they have left" {
  source = "budget 100, 0 | budget 50, 0 | sleep 20 | halt"
  expect run(source, until: 10).open_budgets.map(budget => budget.slack) == [91, 42]
  expect run(source).open_budgets.map(budget => budget.slack) == [77, 28]
  expect run(source).open_budgets.all(budget => budget.outcome == :open)
}

test "end and slack need a budget" {
  expect run(each("end", "slack r1")).state == :faulted(:no_budget)
}

test "budgets nest 256 deep, and don't count once they've been met or discarded" {
  inner = "budget 0x7fff_ffff, inner |".repeat(255)
  expired = run("again: budget 300, again | {inner} sleep 99 | {handlers}", until: 3 * 301)
  expect expired.state == :running and expired.budgets.size == 3 * 256

  ends = "end |".repeat(256)
  met = run("again: budget 600, outer | {inner} {ends} jump again | {handlers}", until: 3 * 514)
  expect met.state == :running and met.budgets.count(budget => budget.outcome == :met) == 3 * 256

  report = run("budget 30_000, outer | {inner} spin: jump spin | {handlers}")
  expect stamps(report) == [30_005] and report.budgets.size == 256
}

test "firmware that forgets an end faults when it would open a 257th budget" {
  opening = each("budget", "deadline")
  report = run("a: {opening} 2000000000, a | jump a", until: 30_000_000)
  expect report.state == :faulted(:too_deep)
  expect report.cycle == 769 and report.address == 0 and report.executed == 512
  expect report.open_budgets.size == 256 and report.budgets.is_empty()
}

test "a deadline that comes before the 257th budget traps it instead" {
  rest = "a: budget 2000000000, a | jump a | late: halt"
  trapped = run("budget 765, late | {rest}", until: 10_000)
  expect outcomes(trapped) == List.filled(255, (Outcome.discarded, 0)) + [(:missed, 0)]
  expect trapped.budgets.all(budget => budget.deadline == 766)
  expect trapped.state == :halted and trapped.cycle == 767

  faulted = run("budget 766, late | {rest}", until: 10_000)
  expect faulted.state == :faulted(:too_deep)
  expect faulted.cycle == 767 and faulted.address == 1
}

test "budgets that were missed don't count toward the limit" {
  report = run("a: budget 5, a | sleep 9", until: 6000)
  expect report.state == :running and outcomes(report) == List.filled(1000, (Outcome.missed, 0))
}

test "a 257th budget faults even if its time has passed" {
  last = each("budget 0", "budget r0 - 1", "deadline 0")
  report = run("budget 1000, 0 |".repeat(256) + "{last}, 0 | halt")
  expect report.state == :faulted(:too_deep) and report.address == 256 and report.cycle == 257
  expect report.open_budgets.size == 256 and report.budgets.is_empty()
}
