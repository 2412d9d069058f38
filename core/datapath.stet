// The registers and memory, and the inner loop, which runs the instructions that only use those.

import ./clock { Cycle }
import ./instructions { Instruction, register_count }

pub const memory_size = 1 << 16

// What firmware did wrong. A fault stops the processor for good.
pub type Fault =
  | outside_program
  | bad_address
  | division_by_zero
  | bad_channel
  | bad_slot
  | no_budget

pub data Datapath {
  // The instruction at pc starts on this cycle.
  now: Cycle,
  pc: Size = 0,
  executed: Size = 0,
  registers: [u32; register_count] = [0; register_count],
  memory: Box<[u8; memory_size]> = Box.of([0; memory_size]),
}

pub fn Datapath.left(self, instruction: Instruction) -> u32 { @registers[instruction.left] }

pub fn Datapath.value(self, instruction: Instruction) -> u32 {
  @registers[instruction.right] +% instruction.constant
}

// Runs instructions until one faults, would finish after the horizon, or needs the clock, a budget
// or a channel. The pc is left at that instruction.
pub fn Datapath.compute(edit self, code: [Instruction], horizon: Cycle) -> Fault? {
  // These are copied so that they can stay in the host's registers.
  var now = @now, pc = @pc, executed = @executed
  var fault: Fault? = none
  edit registers = @registers
  edit memory = @memory[..]
  while code.get(pc) is some(instruction) {
    finish = now + instruction.op.cost
    if finish > horizon { break }

    left = registers[instruction.left]
    value = registers[instruction.right] +% instruction.constant
    rd = instruction.result
    var next = pc + 1
    match instruction.op {
      :set => registers[rd] = value
      :add => registers[rd] = left +% value
      :sub => registers[rd] = left -% value
      :mul => registers[rd] = left *% value
      :div if value != 0 => registers[rd] = left / value
      :rem if value != 0 => registers[rd] = left % value
      :bit_and => registers[rd] = left & value
      :bit_or => registers[rd] = left | value
      :xor => registers[rd] = left ^ value
      :shl => registers[rd] = if value < 32 { left <<% value } else { 0 }
      :shr => registers[rd] = if value < 32 { left >> value } else { 0 }
      :load if value <= memory_size - 4 => registers[rd] = memory.load_le32(value)
      :loadb if value < memory_size => registers[rd] = memory[value]
      :store if value <= memory_size - 4 => memory.store_le32(value, left)
      :storeb if value < memory_size => memory[value] = u8.wrap(left)
      :jump => next = instruction.target
      :call => {
        registers[register_count - 1] = u32(next)
        next = instruction.target
      }
      :goto => next = value
      :beq => if left == value { next = instruction.target }
      :bne => if left != value { next = instruction.target }
      :blt => if left < value { next = instruction.target }
      :bge => if left >= value { next = instruction.target }
      :div | :rem => {
        (now, fault) = (finish, :division_by_zero)
        break
      }
      :load | :loadb | :store | :storeb => {
        (now, fault) = (finish, :bad_address)
        break
      }
      :halt | :send | :recv | :poll | :time | :sleep | :until | :slot => break
      :budget | :deadline | :end | :slack => break
    }

    (now, pc) = (finish, next)
    executed += 1
  }

  (@now, @pc, @executed) = (now, pc, executed)
  fault
}
