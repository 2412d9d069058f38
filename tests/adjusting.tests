// Firmware that moves its clock.

import punctual { Input, Output }
import ./helpers { lap, last_cycle, program_of, run, stamps }

const furthest = lap / 2 - 1

test "moves add up" {
  report = run("adjust 500 | time r1 | send r1, 1 | adjust -200 | time r1 | send r1, 1 | halt")
  expect report.outputs
    == [Output { at: 6, channel: 1, value: 502 }, Output { at: 12, channel: 1, value: 308 }]
  expect report.offset == 300
}

// Returns the stamps, and the cycle on which it halts.
fn waiting_for_100(move: Int) -> (List<Int>, Int) {
  report = run("adjust {move} | until 100, late | send r0, 1 | late: halt")
  expect report.state == :halted
  (stamps(report), report.cycle)
}

test waiting_for_100 {
  30  => ([74], 75)
  -30 => ([134], 135)
  98  => ([6], 7)
  99  => ([], 3)
}

test "a deadline goes by the moved clock, and a budget's length doesn't" {
  (opening, deadline) = each(("deadline", 70), ("budget", 102))
  report = run("adjust 30 | {opening} 100, late | recv r1, 0 | late: halt")
  expect report.budgets.map(it => (it.outcome.name, it.opened, it.wanted, it.deadline))
    == [("missed", 2, deadline, deadline)]
}

test "a slot goes by the moved clock, below 0 and past a wrap" {
  source = "time r2 | set r1, 1000 | slot r1, 800 | send r2, 1 | halt"
  expect run("adjust -300 | {source}").outputs
    == [Output { at: 104, channel: 1, value: 4_294_966_998 }]
  expect run("adjust 300 | {source}", start: 4_294_967_000).outputs
    == [Output { at: 4_294_967_504, channel: 1, value: 6 }]
}

fn state_cycle_and_offset(source: Str) -> (punctual.State, Int, Int) {
  report = run("{source} | halt")
  (report.state, report.cycle, report.offset)
}

test state_cycle_and_offset {
  "adjust 2147483647"               => (:halted, 2, 2_147_483_647)
  "adjust -2147483648"              => (:faulted(:bad_adjustment), 1, 0)
  "set r1, 0xffff_ffe2 | adjust r1" => (:halted, 3, -30)
}

// With a register, even r0, the second move can be any word.
fn after_moves(first: Int, second: Int) -> (punctual.State, Int, Int) {
  state_cycle_and_offset("adjust {first} | adjust {second} + r0")
}

test after_moves {
  2_147_483_647, 1              => (:faulted(:bad_adjustment), 2, 2_147_483_647)
  -2_147_483_647, -1            => (:faulted(:bad_adjustment), 2, -2_147_483_647)
  -2_147_483_647, 2_147_483_647 => (:halted, 3, 0)
  2_147_483_647, 2_147_483_647  => (:faulted(:bad_adjustment), 2, 2_147_483_647)
  0, 0x8000_0000                => (:faulted(:bad_adjustment), 2, 0)
  1, 0x8000_0000                => (:halted, 3, -2_147_483_647)
  0, 3_000_000_000              => (:halted, 3, -1_294_967_296)
  0, -3_000_000_000             => (:halted, 3, 1_294_967_296)
}

test "a move changes neither a sleep nor when an input arrives" {
  move = each(-furthest, -30, 30, furthest)
  source = "adjust {move} | sleep 10 | poll r1, 0 | send r1, 1 | recv r1, 0 | send r1, 1 | halt"
  expect run(source, inputs: [Input { at: 40, channel: 0, value: 7 }]).outputs
    == [Output { at: 18, channel: 1, value: 0 }, Output { at: 44, channel: 1, value: 7 }]
}

test "a budget that's already open keeps its cycle" {
  opening = each("deadline 100", "budget 99")
  move = each(-furthest, -30, 30, 500, furthest)
  report = run("{opening}, late | adjust {move} | slack r1 | recv r2, 0 | late: halt")
  expect report.budgets.map(it => (it.outcome.name, it.deadline)) == [("missed", 100)]
  expect report.registers[1] == 97 and report.offset == move
}

test "moving the clock back doesn't let an inner deadline outlast the one around it" {
  report =
    run("deadline 100, a | adjust -50 | deadline 90, b | recv r1, 0 | b: send r0, 1 | a: halt")
  expect report.budgets.map(it => (it.outcome.name, it.wanted, it.deadline))
    == [("discarded", 140, 100), ("missed", 100, 100)]
  expect report.outputs.is_empty()
}

test "a move that's trapped, or hasn't finished, moves nothing" {
  trapped = run("budget 0, late | adjust {each(5, -0x8000_0000)} | late: halt")
  expect trapped.state == :halted and trapped.offset == 0
  expect run("adjust 5 | halt", until: 0).offset == 0
  expect run("adjust 5 | halt", until: 1).offset == 5
}

test "a slot comes again after a move back, and is missed if a move jumps over it" {
  wait = "slot r1, 200 | send r0, 1"
  expect stamps(run("set r1, 1000 | {wait} | adjust -50 | {wait} | halt")) == [204, 254]
  expect stamps(run("set r1, 1000 | adjust 300 | {wait} | halt")) == [904]
}

test "a moved clock's wait can reach past the last cycle that can be simulated" {
  move = each(-furthest, furthest)
  wait = each("until r2 + 1000, 0", "slot r1, 0")
  report = run("adjust {move} | set r1, -1 | time r2 | {wait} | halt", start: last_cycle - 9)
  expect report.state == :running and report.cycle == last_cycle and report.address == 3
}

expect program_of("adjust r2 - 30") == [0x54, 0x02, 0, 0, 0xe2, 0xff, 0xff, 0xff]
