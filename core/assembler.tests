import ../tests/helpers { run }
import ./processor { Output }

fn code_of(source: Str) -> List<Instruction> { instructions.decode(assemble(source)) }

fn message_for(source: Str) -> Text {
  _ = assemble(source) catch BadAssembly(e) { return "{e}" }
  "no mistake"
}

test "labels, constants, comments and every kind of operand" {
  source = """
    base = 0x10        ; a constant: it can use earlier ones
    top = base + 1_000

    again: add r1, r2, r3 - 4
      store\tr1 , top + r5
      bne r1, -1, done
      jump again
    done:
      halt
    """

  expect code_of(source) == [
    Instruction { op: :add, result: 1, left: 2, right: 3, constant: 0xffff_fffc },
    Instruction { op: :store, left: 1, right: 5, constant: 1016 },
    Instruction { op: :bne, left: 1, target: 4, constant: 0xffff_ffff },
    Instruction { op: :jump, target: 0 },
    Instruction { op: :halt },
  ]
}

test "any 32-bit number can be written in either base" (n: u32) {
  expected = [Instruction { op: :set, result: 1, constant: n }]
  expect code_of("set r1, {n}") == expected
  expect code_of("set r1, 0x{n.hex(8)}\r\n") == expected
}

test "a negative constant can be added or subtracted" {
  expect code_of("back = -4\nset r1, 10 + back")[0].constant == 6
  expect code_of("back = -4\nset r1, 10 - back")[0].constant == 14
}

test "a comment ends at a lone CR, which counts as one line" {
  expect code_of("set r1, 7 ; first\rsend r1, 0\nhalt").map(it => it.op) == [:set, :send, :halt]
  expect message_for("halt\rhalt\r\noops") == "line 3: there's no instruction called 'oops'"
}

test "a send isn't lost after a comment that ends in a lone CR" {
  expect run("set r1, 7 ; first\rsend r1, 0\nhalt").outputs
    == [Output { at: 5, channel: 0, value: 7 }]
}

table Ending | text: Str {
  lf         | "\n"
  cr_lf      | "\r\n"
  cr         | "\r"
}

type Line = blank | comment | instruction | commented_instruction

test "every instruction is kept, and every line counted once, however the lines end" (
  lines: List<(Line, Ending)>,
) {
  var source: Text = each("", "\u{feff}"), expected = List<Instruction>()
  for i, (line, ending) in lines {
    if line is :instruction | :commented_instruction {
      source.add("set r1, {i}")
      expected.push(Instruction { op: :set, result: 1, constant: u32(i) })
    }

    if line is :comment | :commented_instruction { source.add("; halt") }

    // With nothing between them, these two endings would be one CR LF.
    if source.ends_with("\r") and ending is :lf { source.add(" ") }
    source.add(ending.text)
  }

  expect code_of(source) == expected
  expect message_for(source + "oops")
    == "line {lines.size + 1}: there's no instruction called 'oops'"
}

test message_for {
  ""                       => "no mistake"
  "halt\n\nfly r1"         => "line 3: there's no instruction called 'fly'"
  "add r1, r2"             => "line 1: the operands should be as in 'add rd, ra, value'"
  "time"                   => "line 1: the operands should be as in 'time rd'"
  "send"                   => "line 1: the operands should be as in 'send ra, value'"
  "budget 5"               => "line 1: the operands should be as in 'budget value, label'"
  "send 5, 0"              => "line 1: '5' isn't one of the registers r0 to r15"
  "send radio, 0"          => "line 1: 'radio' isn't one of the registers r0 to r15"
  "jump 65536"             => "line 1: '65536' isn't the address of an instruction"
  "halt r1"                => "line 1: the operands should be as in 'halt'"
  "r3: halt"               => "line 1: 'r3' can't be used as a name"
  "2nd = 2"                => "line 1: '2nd' can't be used as a name"
  "a: halt\na = 1"         => "line 2: 'a' is already defined"
  "jump nowhere"           => "line 1: 'nowhere' isn't defined"
  "set r16, 1"             => "line 1: 'r16' isn't one of the registers r0 to r15"
  "set r1, r2 + r3"        => "line 1: 'r2 + r3' isn't a value that can go here"
  "set r1, 5 - r2"         => "line 1: '5 - r2' isn't a value that can go here"
  "set r1, 5 +"            => "line 1: '5 +' isn't a value that can go here"
  "jump r1"                => "line 1: 'r1' isn't a value that can go here"
  "set r1, 4294967296"     => "line 1: '4294967296' doesn't fit in 32 bits"
  "set r1, 0xffffffff + 1" => "line 1: '0xffffffff + 1' doesn't fit in 32 bits"
  "jump last\nlast:"       => "line 1: 'last' isn't the address of an instruction"
  "set r0, 1"              => "line 1: r0 is always 0, and can't be written"
}

test "a number that's too large doesn't fit in 32 bits, however many digits it has" {
  number = each(
    "99999999999999999999",
    "0xffffffffffffffffff",
    "9_223_372_036_854_775_808",
    "0x10000000000000000",
    "1" + "0".repeat(1000),
  )

  expect message_for("set r1, {number}") == "line 1: '{number}' doesn't fit in 32 bits"
  expect message_for("size = 1 - {number}") == "line 1: '{number}' doesn't fit in 32 bits"
  expect message_for("set r1, {number}z") == "line 1: '{number}z' isn't a value that can go here"
}

test "an r with only digits after it is never a name, however many there are" {
  word = "r" + each("16", "9223372036854775807", "9223372036854775808", "9".repeat(each(23, 1000)))
  for source in ["{word}: halt", "{word} = 5"] {
    expect message_for(source) == "line 1: '{word}' can't be used as a name"
  }

  for source in ["set r1, {word}", "set r1, 5 + {word}", "time {word}", "jump {word}"] {
    expect message_for(source) == "line 1: '{word}' isn't one of the registers r0 to r15"
  }
}

test "any other word that starts with r can be a name" {
  word = each("r2d2", "r", "r_1", "r1_0", "r0x1", "r{"9".repeat(23)}a")
  expect code_of("{word}: jump {word}") == [Instruction { op: :jump, target: 0 }]
}

test "leading zeros don't make a number too large" {
  expect code_of("set r1, {each("", "0x")}{"0".repeat(1000)}7")[0].constant == 7
}

fn message_before_halt(line: Str) -> Text { message_for("{line}\nh: halt") }

test message_before_halt {
  "budget 100 - 200, h"   => "line 1: '100 - 200' isn't a length from 0 to 2147483647 cycles"
  "budget 2147483648, h"  => "line 1: '2147483648' isn't a length from 0 to 2147483647 cycles"
  "sleep 5 - 10"          => "line 1: '5 - 10' isn't a length from 0 to 4294967295 cycles"
  "back = -1\nsleep back" => "line 2: 'back' isn't a length from 0 to 4294967295 cycles"
  "budget 4294967296, h"  => "line 1: '4294967296' doesn't fit in 32 bits"
  "budget 0, h"           => "no mistake"
  "budget 2147483647, h"  => "no mistake"
  "budget r1 - 20, h"     => "no mistake"
  "sleep r1 - 20"         => "no mistake"
  "sleep 5 - 10 + 5"      => "no mistake"
  "sleep 4294967295"      => "no mistake"
}

test "a move that would change its sign is refused" {
  move = each("-3_000_000_000", "3_000_000_000", "2147483648", "-2147483649")
  expect message_for("adjust {move}")
    == "line 1: '{move}' isn't a value from -2147483648 to 2147483647"
}

// Returns the first instruction's constant, or else the refusal.
fn constant_in(source: Str) -> Text {
  code = code_of(source) catch _ { return message_for(source) }
  "{code[0].constant}"
}

test constant_in {
  "set r1, -4294967295" => "line 1: '-4294967295' isn't a value from -2147483648 to 4294967295"
  "set r1, -2147483649" => "line 1: '-2147483649' isn't a value from -2147483648 to 4294967295"
  "set r1, -2147483648" => "2147483648"
  "set r1, 4294967295"  => "4294967295"
}

test "a running sum has to fit in 32 bits, and that comes before the instruction's range" {
  expect constant_in("set r1, 4294967295 - 1 + 1") == "4294967295"
  expect constant_in("set r1, 4294967295 + 1 - 1")
    == "line 1: '4294967295 + 1 - 1' doesn't fit in 32 bits"
  expect constant_in("adjust 5_000_000_000") == "line 1: '5_000_000_000' doesn't fit in 32 bits"
}

test "it's an instruction's finished value that counts, and only if it has no register" {
  expect constant_in("x = -3_000_000_000\nset r1, x")
    == "line 2: 'x' isn't a value from -2147483648 to 4294967295"
  expect constant_in("x = -3_000_000_000\nset r1, x + 3_000_000_001") == "1"
  expect constant_in("adjust 3_000_000_000 - 2_999_999_999") == "1"
  expect constant_in("add r1, r0, r2 - 3_000_000_000") == "1294967296"
}

// The numbers that a word can stand for, as the value of this instruction.
fn meanings(op: Op, word: u32) -> List<Int> {
  unsigned = Int(word)
  signed = Int(i32.wrap(word))
  match op {
    :sleep => [unsigned]
    :adjust => [signed]
    :budget => if signed >= 0 { [signed] } else { [] }
    else => [unsigned, signed]
  }
}

fn line_with(op: Op, value: Str) -> Text {
  var operands = List<Text>()
  if op.shape.has_result { operands.push("r1") }
  if op.shape.has_left { operands.push("r2") }
  operands.push(value)
  if op.shape.has_target { operands.push("0") }
  "{op.mnemonic} {operands.join(", ")}"
}

test "a number is assembled exactly when its instruction would still mean it" (drawn: u32) {
  sizes = [Int(drawn), 0, 1, (1 << 31) - 1, 1 << 31, (1 << 31) + 1, (1 << 32) - 1]
  for op in Op.all.filter(op => op.shape.has_value) {
    for n in sizes + sizes.map(size => -size) {
      line = line_with(op, "{n}")
      word = u32.wrap(n)
      expect (line, assemble(line) succeeds) == (line, meanings(op, word).has(n))
      if assemble(line) succeeds { expect code_of(line)[0].constant == word }

      // With a register, even r0, it's one part of a sum that wraps.
      expect code_of(line_with(op, "{n} + r0"))[0].constant == word
    }
  }
}

test "the longest program is assembled, and a longer one is refused" {
  expect assemble("halt\n".repeat(65_535) + "last: jump last").size == 65_536 * 8
  expect assemble("halt\n".repeat(65_537)) fails BadAssembly { line: 65_537, mistake: :too_long }
}
