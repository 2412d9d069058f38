// The instruction set, and how a program is laid out in bytes.
//
// Every instruction takes eight bytes, with its numbers in little-endian order:
//
//   byte  0       the opcode
//   byte  1       the left register in the high four bits, and the right one in the low four
//   bytes 2 to 3  the destination, which is a register to write or an instruction to go to
//   bytes 4 to 7  a constant
//
// An instruction's value is its right register plus its constant. Since r0 is always 0, that can be
// a register, a number or an offset from a register, with no separate opcode for each. An
// instruction ignores the fields that it has no use for.

pub const instruction_size = 8
pub const register_count = 16

// A 16-bit destination can't reach any further.
pub const max_instructions = 1 << 16

pub type Register = u8 where it < register_count

// The operands that an instruction has. In assembly they're written in the order of these columns.
pub table Shape     | has_result: Bool | has_left: Bool | has_value: Bool | has_target: Bool {
  bare              | false            | false          | false           | false
  result            | true             | false          | false           | false
  value             | false            | false          | true            | false
  target            | false            | false          | false           | true
  result_value      | true             | false          | true            | false
  left_value        | false            | true           | true            | false
  value_target      | false            | false          | true            | true
  result_left_value | true             | true           | true            | false
  left_value_target | false            | true           | true            | true
}

// The cost is in cycles, and never depends on the operands or on whether a branch is taken. An
// instruction that waits pays its cost first.
pub table Op | code: u8 | cost: Int | shape: Shape       | mnemonic: Str = name {
  halt       | 0x01     | 1         | :bare
  set        | 0x10     | 1         | :result_value
  add        | 0x11     | 1         | :result_left_value
  sub        | 0x12     | 1         | :result_left_value
  mul        | 0x13     | 3         | :result_left_value
  div        | 0x14     | 12        | :result_left_value
  rem        | 0x15     | 12        | :result_left_value
  bit_and    | 0x16     | 1         | :result_left_value | "and"
  bit_or     | 0x17     | 1         | :result_left_value | "or"
  xor        | 0x18     | 1         | :result_left_value
  shl        | 0x19     | 1         | :result_left_value
  shr        | 0x1a     | 1         | :result_left_value
  load       | 0x20     | 2         | :result_value
  loadb      | 0x21     | 2         | :result_value
  store      | 0x22     | 2         | :left_value
  storeb     | 0x23     | 2         | :left_value
  jump       | 0x30     | 2         | :target
  call       | 0x31     | 2         | :target
  goto       | 0x32     | 2         | :value
  beq        | 0x33     | 2         | :left_value_target
  bne        | 0x34     | 2         | :left_value_target
  blt        | 0x35     | 2         | :left_value_target
  bge        | 0x36     | 2         | :left_value_target
  send       | 0x40     | 4         | :left_value
  recv       | 0x41     | 2         | :result_value
  poll       | 0x42     | 2         | :result_value
  time       | 0x50     | 1         | :result
  sleep      | 0x51     | 1         | :value
  until      | 0x52     | 1         | :value_target
  slot       | 0x53     | 1         | :left_value
  adjust     | 0x54     | 1         | :value
  budget     | 0x60     | 1         | :value_target
  deadline   | 0x61     | 1         | :value_target
  end        | 0x62     | 1         | :bare
  slack      | 0x63     | 1         | :result
}

pub data Instruction {
  op: Op,
  result: Register = 0,
  left: Register = 0,
  right: Register = 0,
  target: u16 = 0,
  constant: u32 = 0,
}

// Why some bytes aren't a program. A number is the address of the instruction that's at fault.
pub type BadProgram =
  | too_long
  | incomplete(Size)
  | unknown_opcode(Size)
  | bad_register(Size)
  | bad_target(Size)

BadProgram is Shown {
  fn text(self) -> Text {
    match self {
      :too_long => "the program has more than {max_instructions} instructions"
      :incomplete(address) => "instruction {address} has fewer than {instruction_size} bytes"
      :unknown_opcode(address) => "instruction {address} has an unknown opcode"
      :bad_register(address) => "instruction {address} writes to a register other than r1 to r15"
      :bad_target(address) => "instruction {address} goes to an address outside the program"
    }
  }
}

const ops_by_code: List<Op?> = List.filled_by(256, code => op_with_code(code))

fn op_with_code(code: Int) -> Op? { Op.all.first_where(op => op.code == code) }

pub fn decode(program: [u8]) -> List<Instruction> fails BadProgram {
  claim if succeeds {
    result.size * instruction_size == program.size and result.size <= max_instructions
  }

  count = program.size / instruction_size
  if count > max_instructions { fail :too_long }
  if program.size % instruction_size != 0 { fail :incomplete(count) }

  var code = List<Instruction>()
  for address in 0..count {
    at = address * instruction_size
    op = ops_by_code[program[at]] else fail :unknown_opcode(address)
    var instruction = Instruction {
      op,
      left: program[at + 1] >> 4,
      right: program[at + 1] & 15,
      constant: program.load_le32(at + 4),
    }

    destination = program.load_le16(at + 2)
    if op.shape.has_result {
      // Refusing r0 here is what keeps it at 0.
      if not (1 <= destination < register_count) { fail :bad_register(address) }
      instruction.result = u8(destination)
    } else if op.shape.has_target {
      if destination >= count { fail :bad_target(address) }
      instruction.target = destination
    }

    code.push(instruction)
  }

  code
}

pub fn encode(code: [Instruction]) -> List<u8> {
  var program = List<u8>()
  for instruction in code {
    op = instruction.op
    program.extend([op.code, instruction.left * 16 + instruction.right])
    program.put_le16(if op.shape.has_result { u16(instruction.result) } else { instruction.target })
    program.put_le32(instruction.constant)
  }

  program
}
