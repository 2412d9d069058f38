// Turns assembly into a program's bytes. README.md describes the syntax.

import ./clock { lap }
import ./instructions { Instruction, Op, Register, max_instructions }

// The first line is 1.
pub data BadAssembly { line: Size, mistake: Mistake }

// A Text is the part of the line that's at fault.
pub type Mistake =
  | unknown_instruction(Text)
  | wrong_operands(Text)
  | bad_name(Text)
  | duplicate_name(Text)
  | unknown_name(Text)
  | bad_register(Text)
  | bad_value(Text)
  | out_of_range(Text)
  | bad_length(Text, u32)      // The number is the longest that's allowed.
  | bad_range(Text, Int, Int)  // The numbers are the lowest and the highest that are allowed.
  | bad_target(Text)
  | writes_r0
  | too_long

BadAssembly is Shown {
  fn text(self) -> Text {
    reason: Text = match @mistake {
      :unknown_instruction(word) => "there's no instruction called '{word}'"
      :wrong_operands(usage) => "the operands should be as in '{usage}'"
      :bad_name(word) => "'{word}' can't be used as a name"
      :duplicate_name(word) => "'{word}' is already defined"
      :unknown_name(word) => "'{word}' isn't defined"
      :bad_register(word) => "'{word}' isn't one of the registers r0 to r15"
      :bad_value(text) => "'{text}' isn't a value that can go here"
      :out_of_range(text) => "'{text}' doesn't fit in 32 bits"
      :bad_length(text, longest) => "'{text}' isn't a length from 0 to {longest} cycles"
      :bad_range(text, lowest, highest) => "'{text}' isn't a value from {lowest} to {highest}"
      :bad_target(text) => "'{text}' isn't the address of an instruction"
      :writes_r0 => "r0 is always 0, and can't be written"
      :too_long => "the program has more than {max_instructions} instructions"
    }

    "line {@line}: {reason}"
  }
}

// An instruction that hasn't been read yet, since it may use labels that come after it.
type Statement { line: Size, text: Str }

// A number keeps its sign until it's put in an instruction.
type Number = Int where -0xffff_ffff <= it <= 0xffff_ffff

type Names = Map<Text, Number>
type Value { register: Register?, constant: Number }

const name_characters = ascii_set_where(c => c is 'a'..='z' | 'A'..='Z' | '0'..='9' | '_')
const signs = ascii_set("+-")
const blanks = ascii_set(" \t")

pub fn assemble(source: Str) -> List<u8> fails BadAssembly {
  // `lines` doesn't take a lone CR for the end of a line.
  with_lf = source.replace("\r\n", "\n").replace("\r", "\n")
  var names = Names(), statements = List<Statement>()
  for index, whole_line in with_lf.lines() {
    line = index + 1
    text = read_definitions(whole_line.cut(';').0, statements.size, edit names) catch mistake {
      fail BadAssembly { line, mistake }
    }

    if text.is_empty() { continue }
    if statements.size == max_instructions { fail BadAssembly { line, mistake: :too_long } }
    statements.push(Statement { line, text })
  }

  code = statements.map(statement => {
    read_instruction(statement.text, names, statements.size) catch mistake {
      fail BadAssembly { line: statement.line, mistake }
    }
  })

  instructions.encode(code)
}

// Defines the line's label or constant, if it has one, and returns the instruction that's left.
fn read_definitions(line: Str, address: Size, edit names: Names) -> Str fails Mistake {
  if line.cut('=') is (name, some(value)) {
    define(name.trim(), read_constant(value.trim(), names), edit names)
    return ""
  }

  if line.cut(':') is (label, some(rest)) {
    define(label.trim(), Number.of(address) else fail :too_long, edit names)
    return rest.trim()
  }

  line.trim()
}

fn define(name: Str, value: Number, edit names: Names) fails Mistake {
  if not is_name(name) { fail :bad_name(name) }
  if names.has(name) { fail :duplicate_name(name) }
  names[name] = value
}

fn is_name(word: Str) -> Bool {
  [first, ..] = word.bytes else return false
  not first.is_digit()
    and word.bytes.all(c => name_characters.has(c))
    and not looks_like_register(word)
}

fn looks_like_register(word: Str) -> Bool {
  word.strip_prefix("r") is some(digits) and digits.parse_size_clamped() is not none
}

fn read_instruction(text: Str, names: Names, program_size: Size) -> Instruction fails Mistake {
  (mnemonic, rest) = text.cut_in(blanks)
  op = Op.all.first_where(op => op.mnemonic == mnemonic) else fail :unknown_instruction(mnemonic)
  var operands = if rest is some(list) { list.split(',').map(word => word.trim()) } else { [] }
  operands.reverse()

  var instruction = Instruction { op }
  if op.shape.has_result {
    instruction.result = read_register(operands.pop() else fail wrong_operands(op))
    if instruction.result == 0 { fail :writes_r0 }
  }

  if op.shape.has_left {
    instruction.left = read_register(operands.pop() else fail wrong_operands(op))
  }

  if op.shape.has_value {
    operand = operands.pop() else fail wrong_operands(op)
    value = read_value(operand, names)
    if value.register is none { range_of(op).check(value.constant, operand) }
    instruction.right = value.register else 0
    instruction.constant = u32.wrap(value.constant)  // This is two's complement.
  }

  if op.shape.has_target {
    label = operands.pop() else fail wrong_operands(op)
    instruction.target = u16.of(read_constant(label, names)) else fail :bad_target(label)
    if instruction.target >= program_size { fail :bad_target(label) }
  }

  if not operands.is_empty() { fail wrong_operands(op) }
  instruction
}

// The numbers whose low 32 bits still mean that number to an instruction. The refusal of a length
// of time is worded differently.
data Range { lowest: Number, highest: u32, is_length: Bool = false }

// README.md has the same table.
table range_of(op: Op) -> Range {
  :sleep  => Range { lowest: 0, highest: lap - 1, is_length: true }
  :budget => Range { lowest: 0, highest: lap / 2 - 1, is_length: true }
  :adjust => Range { lowest: -lap / 2, highest: lap / 2 - 1 }
  else    => Range { lowest: -lap / 2, highest: lap - 1 }
}

fn Range.check(self, number: Number, operand: Str) fails Mistake {
  if @lowest <= number <= @highest { return }
  if @is_length { fail :bad_length(operand, @highest) }
  fail :bad_range(operand, @lowest, @highest)
}

fn wrong_operands(op: Op) -> Mistake {
  var operands = List<Text>()
  if op.shape.has_result { operands.push("rd") }
  if op.shape.has_left { operands.push("ra") }
  if op.shape.has_value { operands.push("value") }
  if op.shape.has_target { operands.push("label") }
  :wrong_operands("{op.mnemonic} {operands.join(", ")}".trim())
}

fn read_register(word: Str) -> Register fails Mistake {
  digits = word.strip_prefix("r") else fail :bad_register(word)
  number = digits.parse_digits(10) else fail :bad_register(word)
  Register.of(number) else fail :bad_register(word)
}

fn read_constant(text: Str, names: Names) -> Number fails Mistake {
  value = read_value(text, names)
  if value.register is not none { fail :bad_value(text) }
  value.constant
}

// Reads a sum of numbers and names, with at most one register added to it.
fn read_value(text: Str, names: Names) -> Value fails Mistake {
  var register: Register? = none, total: Number = 0
  var is_negative = text.starts_with("-"), rest = text.trim_prefix("-")
  loop {
    (term, after) = rest.cut_in(signs)
    word = term.trim()
    if looks_like_register(word) {
      if is_negative or register is not none { fail :bad_value(text) }
      register = read_register(word)
    } else {
      number = read_term(word, names) else fail :bad_value(text)
      sum = if is_negative { total - number } else { total + number }
      total = Number.of(sum) else fail :out_of_range(text)
    }

    next = after else break
    is_negative = rest.get(term.size) == '-'
    rest = next
  }

  Value { register, constant: total }
}

// Returns none if the word is neither a name nor a number.
fn read_term(word: Str, names: Names) -> Number? fails Mistake {
  if is_name(word) { return names.get(word) else fail :unknown_name(word) }

  radix = if word.starts_with("0x") { 16 } else { 10 }
  number = try word.trim_prefix("0x").replace("_", "").parse_size_clamped(radix)
  Number.of(number) else fail :out_of_range(word)
}
