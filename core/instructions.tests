const halt: [u8; 8] = [0x01, 0, 0, 0, 0, 0, 0, 0]

test "the format, worked by hand" {
  code = [
    Instruction { op: :add, result: 3, left: 1, right: 2, constant: 0x0a0b_0c0d },
    Instruction { op: :bne, left: 15, target: 1, constant: 7 },
  ]

  program: List<u8> = [0x11, 0x12, 3, 0, 0x0d, 0x0c, 0x0b, 0x0a, 0x34, 0xf0, 1, 0, 7, 0, 0, 0]
  expect encode(code) == program
  expect decode(program) == code
}

test "every instruction reads back as it was written" (left: Register, right: Register, n: u32) {
  op = each(Op.all)
  result: Register = if op.shape.has_result { 9 } else { 0 }
  instruction = Instruction { op, result, left, right, constant: n }
  expect decode(encode([instruction])) == [instruction]
}

test "a refusal says which instruction is at fault" {
  expect decode(concat([halt, halt[..7]])) fails :incomplete(1)
  expect decode(concat([halt, [0, 0, 0, 0, 0, 0, 0, 0]])) fails :unknown_opcode(1)
  expect decode([0x10, 0, 0, 0, 0, 0, 0, 0]) fails :bad_register(0)
  expect decode([0x10, 0, 16, 0, 0, 0, 0, 0]) fails :bad_register(0)
  expect decode([0x10, 0, 1, 1, 0, 0, 0, 0]) fails :bad_register(0)
  expect decode(concat([halt, [0x30, 0, 2, 0, 0, 0, 0, 0]])) fails :bad_target(1)
}

fn message_for(refusal: BadProgram) -> Text { "{refusal}" }

test message_for {
  :too_long          => "the program has more than 65536 instructions"
  :incomplete(3)     => "instruction 3 has fewer than 8 bytes"
  :unknown_opcode(3) => "instruction 3 has an unknown opcode"
  :bad_register(3)   => "instruction 3 writes to a register other than r1 to r15"
  :bad_target(3)     => "instruction 3 goes to an address outside the program"
}

test "a program can be as long as a destination can reach" {
  expect decode(halt.repeat(65_536)).size == 65_536
  expect decode(halt.repeat(65_537)) fails :too_long
}

// Returns what an opcode's destination is. It's written out here so as not to depend on Op.
table destination_kind(opcode: u8) -> Str {
  0x10..=0x1a or 0x20 or 0x21 or 0x41 or 0x42 or 0x50 or 0x63 => "register"
  0x30 or 0x31 or 0x33..=0x36 or 0x52 or 0x60 or 0x61 => "label"
  0x01 or 0x22 or 0x23 or 0x32 or 0x40 or 0x51 or 0x53 or 0x54 or 0x62 => "unused"
  else => "unknown"
}

test "every opcode and destination is refused if it's bad, and accepted otherwise" {
  for opcode in 0..256 {
    for destination in [0, 1, 2, 3, 15, 16, 255, 256, 257, 0x8001, 0xffff] {
      bytes = [u8(opcode), 0xff, u8(destination % 256), u8(destination / 256), 9, 9, 9, 9]
      program = concat([halt, bytes, halt])
      match destination_kind(u8(opcode)) {
        "unknown" => expect decode(program) fails :unknown_opcode(1)
        "register" if destination is not 1..=15 => expect decode(program) fails :bad_register(1)
        "label" if destination > 2 => expect decode(program) fails :bad_target(1)
        else => expect decode(program).size == 3
      }
    }
  }
}
