import ./helpers { lap, last_cycle, run, stamps }

// The first send is only reached on time, and the second only when late.
const wait_until = "until r1, late | send r0, 0 | halt | late: send r0, 1 | halt"

test "the clock shows the low 32 bits of the cycle" {
  expect run("time r1 | time r2 | halt", start: 3 * lap - 2).registers[1..3] == [0xffff_ffff, 0]
}

test "sleep waits for any 32-bit number of cycles" (cycles: u32) {
  start = each(0, lap - 1)
  expect stamps(run("sleep {cycles} | send r0, 0 | halt", start)) == [start + 1 + cycles + 4]
}

test "a sleep never ends early, even if its length was meant to be negative" {
  report = run("set r1, -5 | sleep r1 | halt", until: 1 << 33)
  expect report.state == :halted and report.cycle == 4_294_967_294
}

test "until ends on the exact cycle, on either side of a wrap" {
  start = each(0, lap / 2 - 3, lap - 100, lap - 3, lap - 2, lap, 1000 * lap - 7)
  ahead = each(0, 1, 2, 99, 100, lap / 2 - 1)
  target = start + 2 + ahead
  report = run("set r1, {target % lap} | {wait_until}", start)
  expect stamps(report) == [target + 4] and report.outputs[0].channel == 0
}

test "a time that has passed, or is too far ahead to tell, goes to the late label at once" {
  start = each(0, lap - 3, lap, lap + 5)
  ahead = each(-1, -100, lap / 2, lap - 1)
  report = run("set r1, {(start + 2 + ahead).floor_mod(lap)} | {wait_until}", start)
  expect stamps(report) == [start + 6] and report.outputs[0].channel == 1
}

test "slots stay in step when the clock wraps" {
  // A lap is 296 cycles more than a whole number of these frames.
  source = "set r1, 1000 | again: slot r1, 200 | send r0, 0 | jump again"
  report = run(source, start: 4_294_966_000, until: 4_294_969_000)
  expect stamps(report) == [4_294_966_204, 4_294_967_204, 4_294_968_204]
}

test "a slot that's missed by one cycle waits for the next frame" {
  source = "set r1, 1000 | slot r1, 200 | halt"
  expect run(source, start: 198).cycle == 201
  expect run(source, start: 199).cycle == 1201
}

test "a slot has to be inside its frame" {
  expect run("slot r0, 0").state == :faulted(:bad_slot)
  expect run("set r1, 10 | slot r1, 10").state == :faulted(:bad_slot)
}

test "a thousand laps of waiting take two thousand instructions" {
  report = run("again: sleep {lap - 3} | jump again", until: 1000 * lap)
  expect report.executed == 2000 and report.cycle == 1000 * lap
}

test "a wait can reach past the last cycle that can be simulated" {
  wait = each("sleep {lap - 1}", "until 1000, again", "slot r1, 0")
  report = run("set r1, -1 | again: {wait} | jump again", start: last_cycle - each(1..6))
  expect report.state == :running and report.cycle == last_cycle
}
