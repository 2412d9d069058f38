import punctual { Output }
import ./helpers { run }

// Returns the answer and what it cost.
fn calculate(mnemonic: Str, left: u32, right: u32) -> (u32, Int) {
  report = run("set r1, {left} | {mnemonic} r2, r1, {right} | halt")
  (report.registers[2], report.cycle - 2)
}

test calculate {
  "add", 0xffff_ffff, 3  => (2, 1)
  "sub", 2, 3            => (0xffff_ffff, 1)
  "mul", 0x8000_0001, 6  => (6, 3)
  "div", 0xffff_ffff, 16 => (0x0fff_ffff, 12)
  "rem", 47, 10          => (7, 12)
  "and", 0b1100, 0b1010  => (0b1000, 1)
  "or", 0b1100, 0b1010   => (0b1110, 1)
  "xor", 0b1100, 0b1010  => (0b0110, 1)
  "shl", 3, 31           => (0x8000_0000, 1)
  "shl", 3, 32           => (0, 1)
  "shr", 0x8000_0000, 31 => (1, 1)
  "shr", 0x8000_0000, 32 => (0, 1)
}

test "a branch compares unsigned numbers, and costs the same whether or not it's taken" {
  left: u32 = each(4, 5, 0xffff_ffff)
  cases = [("beq", left == 5), ("bne", left != 5), ("blt", left < 5), ("bge", left >= 5)]
  for (mnemonic, is_taken) in cases {
    report = run("set r1, {left} | {mnemonic} r1, 5, taken | halt | taken: halt")
    expect report.address == if is_taken { 3 } else { 2 }
    expect report.cycle == 4
  }
}

test "memory is little-endian, starts as zeros and needs no alignment" {
  report = run("""
    set r1, 0x11223344 | store r1, 65531 | storeb r1, 65535
    load r2, 65532 | loadb r3, 65531 | load r4, 0 | halt
    """)

  expect report.registers[2..5] == [0x4411_2233, 0x44, 0]
  expect report.cycle == 12
}

test "a call leaves its return address in r15" {
  report = run("call twice | call twice | halt | twice: add r1, r1, 2 | goto r15")
  expect report.registers[1] == 4 and report.state == :halted and report.executed == 7
}

test "an output is stamped with the cycle on which its instruction finishes" {
  report = run("set r1, 7 | send r1, 255 | send r0, r1 | halt", start: 100)
  expect report.outputs
    == [Output { at: 105, channel: 255, value: 7 }, Output { at: 109, channel: 7, value: 0 }]
}

// Returns the state, with its address and cycle.
fn how_it_stops(source: Str) -> Text {
  report = run(source)
  "{report.state} at {report.address} on {report.cycle}"
}

test how_it_stops {
  "halt"                       => "halted at 0 on 1"
  ""                           => "faulted(outside_program) at 0 on 0"
  "set r1, 1"                  => "faulted(outside_program) at 1 on 1"
  "goto -1"                    => "faulted(outside_program) at 4294967295 on 2"
  "set r1, 1 | div r1, r1, r2" => "faulted(division_by_zero) at 1 on 13"
  "rem r1, r1, 0"              => "faulted(division_by_zero) at 0 on 12"
  "load r1, 65533"             => "faulted(bad_address) at 0 on 2"
  "store r1, 65533"            => "faulted(bad_address) at 0 on 2"
  "loadb r1, 65536"            => "faulted(bad_address) at 0 on 2"
  "storeb r1, -1"              => "faulted(bad_address) at 0 on 2"
  "send r1, 256"               => "faulted(bad_channel) at 0 on 4"
}

test "calls, late labels and handlers work at the far end of the longest program" {
  far_end = """
    far: call routine | until 0, late | halt
    late: budget 5, handler | sleep 9
    routine: goto r15
    handler: halt
    """

  report = run("jump far |" + "halt |".repeat(65_528) + far_end, until: 100)
  expect report.state == :halted and report.address == 65_535 and report.cycle == 14
}
