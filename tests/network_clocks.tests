// Machines on a network whose clocks disagree.

import punctual { Machine, NetworkReport, Slot }
import ./factory { base, lathe, machines, press, run, sender, summary }
import ./helpers { program_of, stamps }

const beacon = "set r1, 1000 | a: slot r1, 10 | time r2 | send r2, 9 | jump a"

// Runs two frames, in which the press does something to its clock before it starts to send.
fn run_after(prelude: Str) -> NetworkReport {
  var given = machines("{prelude} | {sender(100, 7)}", sender(200, 8))
  given[press].listens = true
  given[base] = Machine { program: program_of(beacon), slot: Slot { first: 0, length: 100 } }
  run(given, until: 1999)
}

test "a slow clock's messages leave their slot, and collide" {
  report = run_after("adjust -90")
  expect summary(report)
    == "15, 194 out of slot collided, 204 collided, 1015, 1194 out of slot collided, 1204 collided"
  expect report.messages.map(it => it.sender) == [base, press, lathe, base, press, lathe]
  expect report.messages.filter(it => it.sender == base).map(it => it.value) == [11, 1011]
  expect report.machines.map(it => it.offset) == [-90, 0, 0]
}

test "firmware can correct its clock from the beacon" {
  report = run_after("adjust -90 | recv r2, 9 | time r3 | sub r2, r2, r3 | adjust r2 + 25")
  expect summary(report) == "15, 104, 204, 1015, 1104, 1204"
  expect stamps(report.machines[press]) == [104, 1104]
  expect report.machines.map(it => it.offset) == [0, 0, 0]
}

// Returns the press's messages that were out of slot, and its silent slots.
fn mistakes_after(move: Int) -> (Int, Int) {
  totals = run_after("adjust {move}").totals[press]
  (totals.out_of_slot, totals.silent_slots)
}

// Its slot stays on the true cycles from 100 to 200.
test mistakes_after {
  5     => (2, 2)
  4     => (0, 0)
  -76   => (0, 0)
  -77   => (2, 0)
  -96   => (2, 2)
  -1000 => (0, 0)
}

test "a move changes no other machine's clock, nor when a message arrives" (move: i32) {
  listen = "recv r2, 9 | time r3 | halt"
  var given = machines("adjust {move} | {listen}", sender(200, 8), listen)
  given[press].listens = true
  report = run(given, until: 999)
  expect summary(report) == "204"
  expect report.machines[base].registers[3] == 225 and report.machines[base].offset == 0
  if move == i32.min_value() {
    expect report.machines[press].state == :faulted(:bad_adjustment)
  } else {
    expect report.machines[press].cycle == 226
    expect report.machines[press].registers[3] == u32.wrap(225 + Int(move))
  }
}
