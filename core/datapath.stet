// The registers and memory, and the inner loop, which runs the instructions that only use those.

import ./clock { Cycle, Offset }
import ./instructions { Instruction, Op, max_instructions, register_count }
import ./trace { Position, Step, Trace }

pub const memory_size = 1 << 16
const link_register = 15

// What firmware did wrong. A fault stops the processor for good.
pub type Fault =
  | outside_program
  | bad_address
  | division_by_zero
  | bad_channel
  | bad_slot
  | no_budget
  | too_deep
  | bad_adjustment

pub data Datapath {
  // The instruction at pc starts on this cycle.
  now: Cycle,
  offset: Offset = 0,
  pc: Size = 0,
  executed: Int = 0,
  registers: [u32; register_count] = [0; register_count],
  memory: Box<[u8; memory_size]> = Box.of([0; memory_size]),
}

pub spec fn Datapath.position(self) -> Position {
  Position {
    now: @now,
    offset: @offset,
    pc: @pc,
    executed: @executed,
    registers: @registers,
    memory: @memory,
  }
}

// The trace has come as far as the datapath. An instruction that faults takes time, but isn't in
// it.
pub spec fn Datapath.is_traced(self, trace: Trace, has_faulted: Bool) -> Bool {
  end = trace.end()
  end.pc == @pc
    and end.offset == @offset
    and end.executed == @executed
    and end.registers == @registers
    and identical(end.memory, @memory)
    and if has_faulted { end.now <= @now } else { end.now == @now }
}

pub fn Datapath.left(self, instruction: Instruction) -> u32 { @registers[instruction.left] }

pub fn Datapath.value(self, instruction: Instruction) -> u32 {
  @registers[instruction.right] +% instruction.constant
}

// Runs instructions until one faults, would finish after the horizon, or needs the clock, a budget
// or a channel. The pc is left at that instruction.
pub fn Datapath.compute(
  edit self,
  code: [Instruction],
  horizon: Cycle,
  edit trace: ProofOnly<Trace>,
) fails Fault {
  require code.size <= max_instructions, @executed <= @now
  proved require trace.is_run_of(code) and @is_traced(trace, false)

  claim trace.is_run_of(code) and @is_traced(trace, fails) and trace.has_same_events(old trace)

  // Time only moves forward, and never past the horizon.
  claim old @now <= @now <= max(horizon, old @now) and @executed <= @now

  // If it does anything, it has paid for the first instruction.
  claim (succeeds and identical(self, old self))
    or (code.get(old @pc) is some(first)
      and only_computes(first.op)
      and @now >= old @now + first.op.cost)

  claim if fails fault { code.get(@pc) is some(next) and @fault_of(next) == fault }

  // It never stops at an instruction that it could have run.
  claim if succeeds and code.get(@pc) is some(next) {
    not only_computes(next.op) or @now + next.op.cost > horizon
  }

  while code.get(@pc) is some(instruction) {
    invariant trace.is_run_of(code)
      and @is_traced(trace, false)
      and trace.has_same_events(old trace)
    invariant identical(self, old self)
      or (code.get(old @pc) is some(first)
        and only_computes(first.op)
        and @now >= old @now + first.op.cost)
    decreases horizon - @now

    spec from = @position()
    finish = @now + instruction.op.cost
    if finish > horizon { break }

    next = @execute(instruction) catch fault {
      @now = finish
      fail fault
    }

    @pc = next else break
    @now = finish
    @executed += 1
    trace = proof_only(trace.then(Step { instruction, from, to: @position() }))
  }
}

pub spec fn only_computes(op: Op) -> Bool { 0x10 <= op.code < 0x40 }

// The fault that README.md gives for an instruction that only computes, if there is one.
pub spec fn Datapath.fault_of(self, instruction: Instruction) -> Fault? {
  value = @value(instruction)
  match instruction.op {
    :div | :rem if value == 0 => :division_by_zero
    :load | :store if value + 4 > memory_size => :bad_address
    :loadb | :storeb if value >= memory_size => :bad_address
    else => none
  }
}

// Returns the address of the next instruction, or none if the datapath can't run this one alone.
inline fn Datapath.execute(edit self, instruction: Instruction) -> Size? fails Fault {
  require @pc < max_instructions
  claim if succeeds { (result is not none) == only_computes(instruction.op) }

  left = @left(instruction)
  value = @value(instruction)

  // Reading `instruction.result` up here too would slow the instructions that have no use for it.
  match instruction.op {
    :set => @registers[instruction.result] = value
    :add => @registers[instruction.result] = left +% value
    :sub => @registers[instruction.result] = left -% value
    :mul => @registers[instruction.result] = left *% value
    :div => @registers[instruction.result] = left / divisor(value)
    :rem => @registers[instruction.result] = left % divisor(value)
    :bit_and => @registers[instruction.result] = left & value
    :bit_or => @registers[instruction.result] = left | value
    :xor => @registers[instruction.result] = left ^ value
    :shl => @registers[instruction.result] = if value < 32 { left <<% value } else { 0 }
    :shr => @registers[instruction.result] = if value < 32 { left >> value } else { 0 }
    :load => @registers[instruction.result] = @memory.load_le32(address(value, width: 4))
    :loadb => @registers[instruction.result] = @memory[address(value, width: 1)]
    :store => @memory.store_le32(address(value, width: 4), left)
    :storeb => @memory[address(value, width: 1)] = u8.wrap(left)
    :jump => return instruction.target
    :call => {
      @registers[link_register] = u32(@pc + 1)
      return instruction.target
    }
    :goto => return value
    :beq => if left == value { return instruction.target }
    :bne => if left != value { return instruction.target }
    :blt => if left < value { return instruction.target }
    :bge => if left >= value { return instruction.target }
    :halt | :send | :recv | :poll | :time | :sleep | :until | :slot | :adjust => return none
    :budget | :deadline | :end | :slack => return none
  }

  @pc + 1
}

fn divisor(value: u32) -> u32 fails Fault {
  claim if value > 0 { succeeds and result == value } else { fails }

  if value == 0 { fail :division_by_zero }
  value
}

fn address(value: u32, width: u8) -> Size fails Fault {
  claim if value + width <= memory_size { succeeds and result == value } else { fails }

  if value > memory_size - Int(width) { fail :bad_address }
  value
}
