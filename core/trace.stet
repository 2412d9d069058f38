// A record of every instruction that a run finishes or abandons, so that claims can be about a
// whole run. Only proofs see it, and it takes no time or memory.

import ./budgets { Budget, Opening }
import ./clock { Cycle, Offset }
import ./datapath { memory_size }
import ./inbox { Inbox, Input, has_added }
import ./instructions { Instruction, register_count }
import ./processor { Output }

// Where the processor is between two instructions.
pub data Position {
  now: Cycle,
  offset: Offset,
  pc: Size,
  executed: Int,
  registers: [u32; register_count],
  memory: Box<[u8; memory_size]>,
}

pub spec data Step {
  instruction: Instruction,
  from: Position,
  to: Position,

  // Whether a trap abandoned the instruction. One that faults isn't a step.
  is_trapped: Bool = false,

  // The first unread input on the channel that its value names.
  input: Input? = none,
  sent: List<Output> = [],
  closed: List<Budget> = [],
}

pub spec data Trace { start: Position, steps: List<Step> = [] }

pub spec fn Trace.then(self, step: Step) -> Trace {
  Trace { start: @start, steps: @steps + [step] }
}

// Where the first `count` steps left the processor.
pub spec fn Trace.position(self, count: Int) -> Position {
  if 0 < count <= @steps.size { @steps[count - 1].to } else { @start }
}

pub spec fn Trace.end(self) -> Position { @position(@steps.size) }

pub spec fn Trace.sent(self) -> [Output] { @steps.flat_map(step => step.sent) }

pub spec fn Trace.closed(self) -> [Budget] { @steps.flat_map(step => step.closed) }

pub spec fn Trace.received(self, channel: Int) -> [Input] {
  @steps.flat_map(step => step.received(channel))
}

// On each channel, the steps received the earliest of these inputs, in order and once each.
pub spec fn Trace.reads_in_order(self, inputs: [Input]) -> Bool {
  any given: Inbox {
    has_added(Inbox.new(), given, inputs)
      and every channel in 0..256 { @received(channel).is_prefix_of(given.unread(channel)) }
  }
}

// How many steps opened a budget in this way.
pub spec fn Trace.count_opened(self, opening: Opening) -> Int {
  @steps.count(step => step.opening() == opening)
}

// Whatever steps one of them has that the other hasn't only computed.
pub spec fn Trace.has_same_events(self, other: Trace) -> Bool {
  @start == other.start
    and @sent() == other.sent()
    and @closed() == other.closed()
    and (every opening: Opening { @count_opened(opening) == other.count_opened(opening) })
    and every channel in 0..256 { @received(channel) == other.received(channel) }
}

// Each step starts where and when the one before it ended, and follows the rules below.
pub spec fn Trace.is_run_of(self, code: [Instruction]) -> Bool {
  every i, step in @steps { step.from == @position(i) and step.is_right(code) }
}

pub spec fn Step.is_right(self, code: [Instruction]) -> Bool {
  code.get(@from.pc) == @instruction
    and @from.now <= @to.now
    and @to.executed == @from.executed + Int(not @is_trapped)
    and if @is_trapped {
      not @is_due_by(@to.now)
    } else {
      @has_waited() and @to.pc == @next_address()
    }
    and @to.offset == @from.offset + @move()
    and @has_kept_data()
    and @has_sent()
    and @has_closed(code)
}

spec fn Step.left(self) -> Int { @from.registers[@instruction.left] }

spec fn Step.value(self) -> Int {
  (Int(@from.registers[@instruction.right]) + @instruction.constant) % clock.lap
}

// The clock shows the low 32 bits of this on a cycle, and frames are counted from where it's 0.
spec fn Step.moved(self, cycle: Int) -> Int { cycle + @from.offset }

// Only an `adjust` that finishes moves the clock.
spec fn Step.move(self) -> Int {
  if @is_trapped or @instruction.op is not :adjust { return 0 }
  signed(@value())
}

// A word of 2^31 or more counts as negative.
pub spec fn signed(word: Int) -> Int {
  if word < clock.lap / 2 { word } else { word - clock.lap }
}

// When an instruction finishes, and what firmware can count on then.
pub spec fn Step.has_waited(self) -> Bool {
  value = @value()
  period = @left()
  ready = @from.now + @instruction.op.cost
  now = @to.now
  shown = @moved(now).floor_mod(clock.lap)
  ahead = (value - @moved(ready)).floor_mod(clock.lap)
  match @instruction.op {
    :sleep => now == ready + value
    :until if ahead < clock.lap / 2 =>
      now == ready + ahead and shown == value and @to.pc == @from.pc + 1
    :until => now == ready and @to.pc == @instruction.target
    :time => now == ready and @to.registers[@instruction.result] == shown
    :slot => period > 0 and @moved(now).floor_mod(period) == value and ready <= now < ready + period
    :recv => value < 256
      and @input is some(input)
      and now == max(ready, input.at)
      and @to.registers[@instruction.result] == input.value
    else => now == ready
  }
}

// Nothing gets past a wait, a `budget` or an `end` unless the firmware jumps over it.
spec fn Step.next_address(self) -> Int {
  is_taken = match @instruction.op {
    :halt => return @from.pc
    :goto => return @value()
    :jump | :call => true
    :beq => @left() == @value()
    :bne => @left() != @value()
    :blt => @left() < @value()
    :bge => @left() >= @value()
    :until => @moved(@to.now).floor_mod(clock.lap) != @value()
    else => false
  }

  if is_taken { @instruction.target } else { @from.pc + 1 }
}

// Whether the instruction can finish by this cycle, if nothing traps it.
pub spec fn Step.is_due_by(self, cycle: Int) -> Bool {
  value = @value()
  ready = @from.now + @instruction.op.cost
  ahead = (value - @moved(ready)).floor_mod(clock.lap)
  ready <= cycle and match @instruction.op {
    :sleep => ready + value <= cycle
    :until if ahead < clock.lap / 2 => ready + ahead <= cycle
    :slot if value < @left() => ready + (value - @moved(ready)).floor_mod(@left()) <= cycle
    :recv if value < 256 => @input is some(input) and input.at <= cycle
    else => true
  }
}

// Only a store that finishes changes memory, and an instruction only changes the register that it
// writes, if it finishes.
spec fn Step.has_kept_data(self) -> Bool {
  if @is_trapped {
    return @to.registers == @from.registers and identical(@to.memory, @from.memory)
  }

  (@instruction.op is :store | :storeb or identical(@to.memory, @from.memory))
    and every register in 0..register_count {
      @writes(register) or @to.registers[register] == @from.registers[register]
    }
}

spec fn Step.writes(self, register: Int) -> Bool {
  if @instruction.op is :call { return register == 15 }
  @instruction.op.shape.has_result and register == @instruction.result
}

// Only a `send` that finishes sends anything, and that's stamped with the cycle on which it does.
spec fn Step.has_sent(self) -> Bool {
  if @is_trapped or @instruction.op is not :send { return @sent.is_empty() }
  @sent is [output]
    and output.at == @to.now
    and output.channel == @value()
    and output.value == @left()
}

// An `end` closes one budget, which is met, and no other instruction closes any. A trap comes on
// the deadline of all that it closes, and the next step is the handler that the last of them named.
spec fn Step.has_closed(self, code: [Instruction]) -> Bool {
  if not @is_trapped {
    if @instruction.op is not :end { return @closed.is_empty() }
    return @closed is [budget]
      and budget.outcome is :met
      and budget.slack == budget.deadline - @to.now
  }

  @closed.last() is some(outermost)
    and outermost.outcome is :missed
    and (every i in 0..@closed.size - 1 { @closed[i].outcome is :discarded })
    and (every budget in @closed { budget.deadline == @to.now })
    and code.get(outermost.address)?.target == @to.pc
}

pub spec fn Step.opening(self) -> Opening? {
  if @is_trapped or @instruction.op is not :budget | :deadline { return none }
  ahead = if @instruction.op is :budget {
    @value()
  } else {
    (@value() - @moved(@to.now)).floor_mod(clock.lap)
  }

  Opening { address: @from.pc, opened: @to.now, wanted: @to.now + signed(ahead) }
}

// The input that the step took from this channel, if it took one.
pub spec fn Step.received(self, channel: Int) -> [Input] {
  if @is_trapped or @instruction.op is not :recv or @value() != channel { return [] }
  if @input is some(input) { [input] } else { [] }
}

// Whatever comes after a wait starts, and so sends, no sooner than the wait's own cycle. Here
// that's a full count of cycles, so it can't be met a lap early.
pub proof fn nothing_runs_early(trace: Trace, code: [Instruction], first: Int, later: Int) {
  require trace.is_run_of(code), 0 <= first < later < trace.steps.size
  require not trace.steps[first].is_trapped

  spec wait = trace.steps[first]
  spec step = trace.steps[later]
  claim if wait.instruction.op is :sleep { step.from.now > wait.from.now + wait.value() }
  claim wait.has_waited() and step.from.now >= wait.to.now
  claim every output in step.sent { output.at >= wait.to.now }

  if first + 1 < later { nothing_runs_early(trace, code, first, later - 1) }
}
