// The processor as a whole: when each instruction finishes, and what it does then.

import ./budgets { Budget, Budgets }
import ./clock { Cycle }
import ./datapath { Datapath, Fault }
import ./instructions { BadProgram, Instruction, register_count }

pub data Output { at: Cycle, channel: u8, value: u32 }

pub type State = running | halted | faulted(Fault)

// What happened in one call of `run_until`, and where that left the processor.
pub data Report {
  outputs: List<Output>,

  // The budgets that ended, in the order that they did, with inner ones before outer ones.
  budgets: List<Budget>,

  // The budgets that are still open, with the outermost first.
  open_budgets: List<Budget>,
  state: State,

  // The cycle on which the processor stopped, or else the last one that's been simulated.
  cycle: Cycle,

  // The address of the instruction that stopped it, or else of the one that's under way.
  address: Size,

  // How many instructions have taken effect since the processor started.
  executed: Size,
  registers: [u32; register_count],
}

pub type Processor {
  code: List<Instruction>,
  core: Datapath,
  budgets: Budgets = Budgets.new(),
  state: State = :running,
  simulated: Cycle? = none,

  // These are kept for the next report.
  outputs: List<Output> = [],
  ended: List<Budget> = [],
}

// Loads a program, whose first instruction will start on the cycle `start`.
pub fn Processor.new(program: [u8], start: Cycle = 0) -> Processor fails BadProgram {
  Processor { code: instructions.decode(program), core: Datapath { now: start } }
}

// Simulates every cycle up to and including `last`, unless the processor stops first. An
// instruction that's under way by then carries on in the next call.
pub fn Processor.run_until(edit self, last: Cycle) -> Report {
  while @state is :running {
    horizon = min(last, @budgets.deadline() else last)
    if @core.compute(@code, horizon) is some(fault) {
      @state = :faulted(fault)
    } else if not @step(last) {
      break
    }
  }

  simulated = max(last, @simulated else 0)
  @simulated = simulated
  cycle = if @state is :running { max(simulated, @core.now) } else { @core.now }
  Report {
    outputs: @outputs.take(),
    budgets: @ended.take(),
    open_budgets: @budgets.report_open(cycle, @core.pc),
    state: @state,
    cycle,
    address: @core.pc,
    executed: @core.executed,
    registers: @core.registers,
  }
}

// Handles the instruction at which the inner loop stopped. Returns false if nothing more happens by
// the cycle `last`.
fn Processor.step(edit self, last: Cycle) -> Bool {
  instruction = @code.get(@core.pc) else {
    @state = :faulted(:outside_program)
    return true
  }

  finish = @finish_cycle(instruction)
  if @budgets.deadline() is some(deadline) and finish > deadline and deadline <= last {
    // The instruction is abandoned. It has done nothing yet, so there's nothing to undo.
    @core.now = deadline
    @core.pc = @budgets.expire(deadline, @core.pc, edit @ended)
    return true
  }

  if finish > last { return false }

  @core.now = finish
  @core.pc = @take_effect(instruction) catch fault {
    @state = :faulted(fault)
    return true
  }

  @core.executed += 1
  true
}

// Returns the cycle on which an instruction that starts now will finish, including any wait. Time
// jumps straight there, so a long wait is no more work than a short one.
fn Processor.finish_cycle(self, instruction: Instruction) -> Int {
  ready = @core.now + instruction.op.cost
  left = @core.left(instruction)
  value = @core.value(instruction)
  match instruction.op {
    :sleep => ready + value
    :until => max(ready, clock.nearest_cycle(value, ready))
    :slot if value < left => clock.next_slot(left, value, ready)
    else => ready
  }
}

// Does what an instruction does as it finishes, and returns the address of the next one.
fn Processor.take_effect(edit self, instruction: Instruction) -> Size fails Fault {
  now = @core.now
  pc = @core.pc
  value = @core.value(instruction)
  match instruction.op {
    :halt => {
      @state = :halted
      return pc
    }
    :send => {
      channel = u8.of(value) else fail :bad_channel
      @outputs.push(Output { at: now, channel, value: @core.left(instruction) })
    }
    :time => @core.registers[instruction.result] = clock.reading(now)
    :sleep => {}
    :until => if clock.reading(now) != value { return instruction.target }
    :slot => if value >= @core.left(instruction) { fail :bad_slot }
    :budget => @budgets.open(pc, instruction.target, now, now + value)
    :deadline => @budgets.open(pc, instruction.target, now, clock.nearest_cycle(value, now))
    :end => @ended.push(@budgets.close(now, pc) else fail :no_budget)
    :slack => {
      deadline = @budgets.deadline() else fail :no_budget
      @core.registers[instruction.result] = u32(deadline - now)
    }
    else => panic("the inner loop runs every other instruction that fits")
  }

  pc + 1
}
