// The processor as a whole: when each instruction finishes, and what it does then.

part processor_rules

import ./budgets { Budget, Budgets, Opening }
import ./clock { Cycle, Offset, Simulated, Upcoming, nothing_yet }
import ./datapath { Datapath, Fault, only_computes }
import ./inbox { Inbox, Input, has_added, what_was_added }
import ./instructions { BadProgram, Instruction, max_instructions, register_count }
import ./nesting { are_distinct, is_well_nested, never_extends, outermost_is_missed }
import ./trace { Step, Trace, signed }

pub data Output { at: Cycle, channel: u8, value: u32 }

pub type State = running | halted | faulted(Fault)

// What happened in one call of `run_until`, and where that left the processor.
pub data Report {
  outputs: List<Output>,

  // The budgets that ended, in the order that they did, with inner ones before outer ones.
  budgets: List<Budget>,

  // The budgets that are still open, with the outermost first.
  open_budgets: List<Budget>,
  state: State,

  // The cycle on which the processor stopped, or else the last one that's been simulated.
  cycle: Cycle,

  // How far `adjust` has moved the clock, in all. The report's cycles are true ones, and leave it
  // out.
  offset: Offset,

  // The address of the instruction that stopped it, or else of the one that's under way.
  address: Size,

  // How many instructions have taken effect since the processor started.
  executed: Int,
  registers: [u32; register_count],
}

// The budgets that ended or are still open, in the order that they did or will end.
pub spec fn Report.all_budgets(self) -> [Budget] { @budgets + @open_budgets.reversed() }

// An input whose cycle has been simulated without it.
pub data LateInput { input: Input, simulated: Cycle }

LateInput is Shown {
  fn text(self) -> Text {
    "an input for cycle {@input.at} is too late, since cycle {@simulated} has been simulated"
  }
}

// A run whose report would hold more than `limit` outputs and ended budgets, counted together.
pub data TooLarge { limit: Size }

TooLarge is Shown {
  fn text(self) -> Text {
    "the report would hold more than {@limit.with_commas()} outputs and ended budgets, "
      + "so run it in pieces"
  }
}

// No list is this long, so it doesn't limit a report.
const no_limit = Size.largest()

// This is when a wait for an input ends, if there's none to come.
internal const no_end = Int.max_value()

// The `where` isn't a claim, since a claim would leave the loop in `simulate` testing it each step.
pub type Processor {
  code: List<Instruction>,
  core: Datapath,
  internal readonly inbox: Inbox,
  budgets: Budgets = Budgets.new(),
  internal readonly state: State = :running,
  internal readonly simulated: Simulated = nothing_yet,

  // These are kept for the next report.
  internal readonly outputs: List<Output> = [],
  ended: List<Budget> = [],

  // What the latest call of `run_until` did.
  trace: ProofOnly<Trace>,
} where code.size <= max_instructions and core.executed <= core.now
  // Time never passes the deadline of a budget that's open. Nor is one half a lap ahead, as it
  // would be if a time in the past had been taken for one to come.
  claim every budget in @budgets.stack { @core.now <= budget.deadline < @core.now + clock.lap / 2 }
  claim every budget in @ended { is_honest(budget) }
  claim every budget in @budgets.stack { @code.get(budget.address)?.target == budget.handler }
  claim is_well_nested(@ended, @budgets.stack) and @were_opened_before(@core.now + 1)
  claim @is_running_or_has_reason()
  // Nothing but its own firmware moves its clock.
  claim @core.offset == 0 or any instruction in @code { instruction.op is :adjust }

// Loads a program, whose first instruction will start on the cycle `start`.
pub fn Processor.new(program: [u8], inputs: [Input], start: Cycle = 0) -> Processor
    fails BadProgram {
  claim if succeeds {
    has_added(Inbox.new(), result.inbox, inputs)
      and result.core.now == start
      and result.core.offset == 0
      and result.core.pc == 0
      and result.core.executed == 0
      and result.simulated == nothing_yet
      and result.outputs.is_empty()
      and result.ended.is_empty()
      and result.budgets.stack.is_empty()
  }

  code = instructions.decode(program)
  var inbox = Inbox.new()
  inbox.add(inputs)
  core = Datapath { now: start }
  Processor { code, trace: proof_only(Trace { start: core.position() }), core, inbox }
}

// Adds inputs, in any order, for cycles that haven't been simulated yet. If one is too late, none
// of them is added.
pub fn Processor.add_inputs(edit self, inputs: [Input]) fails LateInput {
  claim fails == any input in inputs { input.at <= @simulated }
  claim if succeeds { has_added(old @inbox, @inbox, inputs) } else { identical(self, old self) }
  claim identical(self, Processor { ..old self, inbox: @inbox })

  // An input can't make anything happen before it arrives.
  claim @next_event() >= (old self).next_event()
    or any input in inputs { input.at <= @next_event() }

  // Nothing is late before the first run, so a long timetable needn't be searched.
  if @simulated != nothing_yet and inputs.first_where(it => it.at <= @simulated) is some(input) {
    fail LateInput { input, simulated: @simulated }
  }

  @inbox.add(inputs)
  proof if @code.get(@core.pc) is some(next) and u8.of(@core.value(next)) is some(channel) {
    what_was_added(old @inbox, @inbox, inputs, channel)
  }
}

// Simulates every cycle up to and including `last`, unless the processor stops first. An
// instruction that's under way by then carries on in the next call.
pub fn Processor.run_until(edit self, last: Cycle) -> Report {
  claim terminates
  claim has_run(old self, self, result, last)

  run_within(edit self, last, no_limit) catch _ { panic("no list is that long") }
}

// The same, but it's refused if the report would hold more than `limit` outputs and ended budgets.
// It isn't a method, since a Processor's methods are open to the package's users. As a call, it
// would add a twentieth to the work of a short piece.
pub inline fn run_within(edit processor: Processor, last: Cycle, limit: Size) -> Report
    fails TooLarge {
  claim terminates
  claim if succeeds { has_run(old processor, processor, result, last) }

  // It never holds more than the limit, even on its way to a refusal.
  spec most = max(limit, (old processor).held())
  claim processor.held() <= most
  claim if succeeds { result.outputs.size + result.budgets.size <= most }

  // It's only refused if one more step would take it past the limit.
  claim if fails refusal {
    refusal.limit == limit and is_at_limit(old processor, processor, limit, last)
  }

  processor.simulate(last, limit)
  processor.take_report()
}

fn Processor.take_report(edit self) -> Report {
  claim is_well_budgeted(result)

  cycle = if @state is :running { max(@simulated, @core.now) } else { @core.now }
  Report {
    outputs: @outputs.take(),
    budgets: @ended.take(),
    open_budgets: @budgets.report_open(cycle, @core.pc),
    state: @state,
    cycle,
    offset: @core.offset,
    address: @core.pc,
    executed: @core.executed,
    registers: @core.registers,
  }
}

// Does what `run_until` does, but keeps what happened for the next report.
internal fn Processor.advance(edit self, last: Cycle) {
  claim has_advanced(old self, self, @outputs, last)
  claim @simulated == max(last, old @simulated)

  @simulate(last, no_limit) catch _ { panic("no list is that long") }
}

// Returns the cycle on which it will next do anything, unless it's given an input before then.
internal fn Processor.next_event(self) -> Int {
  claim result >= @core.now

  if @state is not :running { return no_end }
  instruction = @code.get(@core.pc) else return @core.now
  min(@finish_cycle(instruction), @budgets.deadline() else no_end)
}

// Does all that's due by the cycle `last`. It fails just before any step that would leave more than
// `limit` outputs and ended budgets to report.
fn Processor.simulate(edit self, last: Cycle, limit: Size) fails TooLarge {
  claim terminates
  claim old @core.now <= @core.now <= max(last, old @core.now)
  claim if succeeds { @simulated == max(last, old @simulated) }
  claim if succeeds and @state is :running { @has_nothing_due(last) }
  claim if fails refusal { refusal.limit == limit and @is_about_to_pass(limit, last) }
  claim @held() <= max(limit, (old self).held())
  claim if old @state is not :running { @state == old @state and @trace.steps.is_empty() }
  claim is_explained(old self, self, @trace, @outputs, @ended)
  claim has_kept_to_time(old self, self, @outputs, last)

  @trace = proof_only(Trace { start: @core.position() })
  while @state is :running {
    invariant old @core.now <= @core.now <= max(last, old @core.now)

    // The limit holds after every step, and not only at the end.
    invariant @held() <= max(limit, (old self).held())

    // The trace accounts for all that has happened so far.
    invariant is_explained(old self, self, @trace, @outputs, @ended)
    invariant has_kept_to_time(old self, self, @outputs, last)
    decreases (Int(@state is :running), max(last - @core.now, 0), @budgets.stack.size)

    horizon = min(last, @budgets.deadline() else last)
    @core.compute(@code, horizon, edit @trace) catch fault {
      @state = :faulted(fault)
      break
    }

    spec before = self
    prove is_explained(old self, self, @trace, @outputs, @ended)
    prove has_kept_to_time(old self, self, @outputs, last)
    if not @step(last, limit) { break }
    proof step_is_explained(old self, before, self)
    proof step_keeps_to_time(old self, before, self, last)
    @trace = proof_only(extended_trace(before, self))
  }

  @simulated = max(last, @simulated)
}

// Handles the instruction at which the inner loop stopped. Returns false if nothing more happens by
// the cycle `last`, and fails if what happens next would pass the limit.
fn Processor.step(edit self, last: Cycle, limit: Size) -> Bool fails TooLarge {
  proved require @state is :running
  proved require if @code.get(@core.pc) is some(next) and only_computes(next.op) {
    @core.now + next.op.cost > min(last, @budgets.deadline() else last)
  }

  claim if succeeds { has_done_what_is_due(old self, self, last) }
  claim if succeeds and result {
    is_one_step(old self, self) and is_on_time(old self, self, last)
  } else {
    identical(self, old self)
  }

  claim fails == (old self).is_about_to_pass(limit, last)
  claim if fails refusal { refusal.limit == limit }
  claim fails or @held() == (old self).held() + (old self).count_next_events(last)

  // Nothing finishes or is sent inside a budget that had no time when it opened.
  claim if any budget in old @budgets.stack { budget.wanted <= budget.opened } {
    @outputs == old @outputs and @core.executed == old @core.executed
  }

  instruction = @code.get(@core.pc) else {
    @state = :faulted(:outside_program)
    return true
  }

  finish = @finish_cycle(instruction)
  if @budgets.deadline() is some(deadline) and finish > deadline and deadline <= last {
    outermost = @budgets.outermost_expired(deadline)
    if @held() + @budgets.stack.size - outermost > limit { fail TooLarge { limit } }

    // The instruction is abandoned. It has done nothing yet, so there's nothing to undo.
    @core.now = deadline
    @core.pc = @budgets.expire(outermost, deadline, @core.pc, edit @ended)
    return true
  }

  if finish > last { return false }
  if @held() >= limit and @adds_to_report(instruction) { fail TooLarge { limit } }

  @core.now = finish
  @core.pc = @take_effect(instruction) catch fault {
    @state = :faulted(fault)
    return true
  }

  @core.executed += 1
  true
}

// Returns how many outputs and ended budgets it has for the next report.
fn Processor.held(self) -> Int { @outputs.size + @ended.size }

// Whether an instruction gives an output or ends a budget as it finishes. One that faults doesn't.
fn Processor.adds_to_report(self, instruction: Instruction) -> Bool {
  match instruction.op {
    :send => u8.of(@core.value(instruction)) is not none
    :end => not @budgets.stack.is_empty()
    else => false
  }
}

// Returns the cycle on which an instruction that starts now will finish, including any wait. Time
// jumps straight there, so a long wait is no more work than a short one. As a call, it would add a
// tenth to the work of each step.
inline fn Processor.finish_cycle(self, instruction: Instruction) -> Int {
  claim every cycle: Upcoming { (result <= cycle) == @attempt(instruction).is_due_by(cycle) }

  ready = @core.now + instruction.op.cost
  left = @core.left(instruction)
  value = @core.value(instruction)
  match instruction.op {
    :sleep => ready + value
    :until => max(ready, clock.nearest_cycle(value, ready, @core.offset))
    :slot if value < left => clock.next_slot(left, value, ready, @core.offset)
    :recv if u8.of(value) is some(channel) => max(ready, @inbox.next(channel)?.at else no_end)
    else => ready
  }
}

// Does what an instruction does as it finishes, and returns the address of the next one.
fn Processor.take_effect(edit self, instruction: Instruction) -> Size fails Fault {
  proved require @state is :running
  proved require not only_computes(instruction.op) and @core.pc < max_instructions
  proved require @were_opened_before(@core.now) and @code.get(@core.pc) == instruction
  proved require if instruction.op is :recv and u8.of(@core.value(instruction)) is some(channel) {
    @inbox.next(channel) is not none
  }

  now = @core.now
  offset = @core.offset
  pc = @core.pc
  value = @core.value(instruction)
  match instruction.op {
    :halt => {
      @state = :halted
      return pc
    }
    :send => {
      channel = u8.of(value) else fail :bad_channel
      @outputs.push(Output { at: now, channel, value: @core.left(instruction) })
    }
    :recv => {
      channel = u8.of(value) else fail :bad_channel
      input = @inbox.remove_next(channel) else panic("recv only finishes once it has an input")
      @core.registers[instruction.result] = input.value
    }
    :poll => {
      channel = u8.of(value) else fail :bad_channel
      has_arrived = @inbox.next(channel) is some(input) and input.at <= now
      @core.registers[instruction.result] = if has_arrived { 1 } else { 0 }
    }
    :time => @core.registers[instruction.result] = clock.reading(now, offset)
    :sleep => {}
    :until => if clock.reading(now, offset) != value { return instruction.target }
    :slot => if value >= @core.left(instruction) { fail :bad_slot }
    :adjust => @core.offset = Offset.of(offset + i32.wrap(value)) else fail :bad_adjustment
    :budget | :deadline if @budgets.is_full() => fail :too_deep
    :budget => @budgets.open(pc, instruction.target, now, now + i32.wrap(value))
    :deadline => @budgets.open(pc, instruction.target, now, clock.nearest_cycle(value, now, offset))
    :end => @ended.push(@budgets.close(now, pc) else fail :no_budget)
    :slack => {
      deadline = @budgets.deadline() else fail :no_budget
      @core.registers[instruction.result] = u32(deadline - now)
    }
    else => panic("the inner loop runs every other instruction that fits")
  }

  pc + 1
}
