// The definitions that the claims in processor.stet are written in. They're never compiled.

part of processor

spec fn Processor.were_opened_before(self, cycle: Int) -> Bool {
  (every budget in @budgets.stack { budget.opened < cycle })
    and every budget in @ended { budget.opened < cycle }
}

// No budget ends after its deadline, and one that expires does so on that very cycle. One that had
// no time when it opened is never met.
spec fn is_honest(budget: Budget) -> Bool {
  if budget.outcome is :met {
    budget.slack >= 0 and budget.opened < budget.wanted
  } else {
    budget.slack == 0
  }
}

// The instruction that's under way is trapped, or finishes, or is left for a later run.
spec fn has_done_what_is_due(before: Processor, after: Processor, last: Int) -> Bool {
  next = before.code.get(before.core.pc) else return after.state == :faulted(:outside_program)
  due = before.finish_cycle(next)
  if before.budgets.deadline() is some(deadline) and deadline < due and deadline <= last {
    return has_trapped(before, after, deadline)
  }

  if due > last { return identical(after, before) }

  // Work that fits is never interrupted, and only stops it for a reason that README.md gives.
  after.core.now == due
    and after.state == before.state_after(next)
    and (after.state is :faulted(_) or has_taken_effect(next, before, after))
}

// What an instruction does that the trace doesn't record. It changes no budget that stays open.
spec fn has_taken_effect(instruction: Instruction, before: Processor, after: Processor) -> Bool {
  after.core.executed == before.core.executed + 1
    and has_opened(instruction, before, after)
    and has_closed(instruction, before, after)
    and has_polled(instruction, before, after)
    and has_read_slack(instruction, after)
    and every depth in 0..min(before.budgets.stack.size, after.budgets.stack.size) {
      after.budgets.stack[depth] == before.budgets.stack[depth]
    }
}

// The outermost budget that has run out is handled on that cycle, the ones inside it are
// discarded, and the instruction that was under way has done nothing.
spec fn has_trapped(before: Processor, after: Processor, deadline: Int) -> Bool {
  kept = after.budgets.stack.size
  kept < before.budgets.stack.size
    and after.budgets.stack == before.budgets.stack[..kept]
    and (every depth, budget in before.budgets.stack {
      (depth < kept) == (budget.deadline > deadline)
    })
    and before.ended.is_prefix_of(after.ended)
    and before.budgets.is_expiry(kept, after.ended[before.ended.size..], deadline, before.core.pc)
    and after.core.now == deadline
    and after.core.executed == before.core.executed
    and after.core.pc == before.budgets.stack[kept].handler
    and after.core.offset == before.core.offset
    and after.core.registers == before.core.registers
    and identical(after.core.memory, before.core.memory)
    and identical(after.inbox, before.inbox)
    and after.outputs == before.outputs
    and after.state == before.state
}

spec fn Processor.has_nothing_due(self, last: Int) -> Bool {
  (every budget in @budgets.stack { budget.deadline > last })
    and @under_way() is some(step)
    and not step.is_due_by(last)
}

// How many outputs and ended budgets its next step adds, if that comes by the cycle `last`.
spec fn Processor.count_next_events(self, last: Int) -> Int {
  step = @under_way() else return 0
  if @budgets.deadline() is some(deadline) and deadline <= last and not step.is_due_by(deadline) {
    return @budgets.stack.count(budget => budget.deadline == deadline)
  }

  Int(
    step.is_due_by(last)
      and step.instruction.op is :send | :end
      and @state_after(step.instruction) is :running
  )
}

// Its next step comes by `last`, and would leave more than `limit` events for the report.
spec fn Processor.is_about_to_pass(self, limit: Size, last: Cycle) -> Bool {
  added = @count_next_events(last)
  @state is :running and added > 0 and @held() + added > limit
}

// A run has led from one processor to the other, and its next step would take it past the limit.
pub spec fn is_at_limit(start: Processor, end: Processor, limit: Size, last: Cycle) -> Bool {
  end.code == start.code
    and is_explained(start, end, end.trace, end.outputs, end.ended)
    and end.is_about_to_pass(limit, last)
}

// The rules for the budgets in any report, whether it's of a run, a piece or a network's machine.
pub spec fn is_well_budgeted(report: Report) -> Bool {
  opaque
  never_extends(report.all_budgets())
    and outermost_is_missed(report.all_budgets())
    and are_distinct(report.all_budgets())
    and report.open_budgets.size <= 256
}

// What a run up to the cycle `last` does to a processor, and what it reports.
spec fn has_run(before: Processor, after: Processor, report: Report, last: Int) -> Bool {
  has_covered(before, after, report, last)
    and has_advanced(before, after, report.outputs, last)
    and is_report_of(before, after, report)
    and has_not_grown(before, after)
    // A processor that has stopped, or has nothing due, does nothing.
    and (before.state is :running or (after.state == before.state and after.trace.steps.is_empty()))
    and (last >= before.next_event() or report.outputs == before.outputs)
}

// A run doesn't end early, or put off an instruction or a trap that's due. Time never goes back or
// passes `last`, so an input that `add_inputs` accepts is in the future.
spec fn has_covered(before: Processor, after: Processor, report: Report, last: Int) -> Bool {
  before.core.now <= after.core.now <= max(last, before.core.now)
    and after.simulated == max(last, before.simulated)
    and if after.state is :running {
      report.cycle == max(after.simulated, before.core.now) and after.has_nothing_due(last)
    } else {
      report.cycle == after.core.now
    }
}

// The report has just what the run's steps sent and closed, and the budgets that are left. The
// inputs that are gone are the ones that they received.
spec fn is_report_of(before: Processor, after: Processor, report: Report) -> Bool {
  is_explained(before, after, after.trace, report.outputs, report.budgets)
    and after.budgets.is_snapshot(report.open_budgets, report.cycle, after.core.pc)
    and is_well_budgeted(report)
    and (every budget in report.budgets { is_honest(budget) })
    and report.state == after.state
    and report.address == after.core.pc
    and report.executed == after.core.executed
    and report.registers == after.core.registers
    and report.offset == after.core.offset
}

// Nothing that's kept for the next call can keep growing, whatever the firmware does.
spec fn has_not_grown(before: Processor, after: Processor) -> Bool {
  after.outputs.is_empty()
    and after.ended.is_empty()
    and after.budgets.stack.size <= 256
    and after.code == before.code
    and every channel in 0..256 {
      after.inbox.unread(channel).size <= before.inbox.unread(channel).size
    }
}

// The trace leads from one processor to the other, and accounts for each input, output and budget.
spec fn is_explained(
  start: Processor,
  end: Processor,
  trace: Trace,
  outputs: [Output],
  ended: [Budget],
) -> Bool {
  trace.start == start.core.position()
    and trace.is_run_of(end.code)
    and end.core.is_traced(trace, end.state is :faulted(_))
    and outputs == start.outputs + trace.sent()
    and ended == start.ended + trace.closed()
    and (every channel in 0..256 {
      start.inbox.unread(channel) == trace.received(channel) + end.inbox.unread(channel)
    })
    and every opening: Opening {
      end.budgets.count(ended, opening)
        == start.budgets.count(start.ended, opening) + trace.count_opened(opening)
    }
}

// The same, for one call of `step`. An instruction that faults only takes time.
spec fn is_one_step(before: Processor, after: Processor) -> Bool {
  opaque
  step = step_between(before, after)
    else return after.state is :faulted(_)
      and after.core.now >= before.core.now
      and after.core.offset == before.core.offset
      and after.core.pc == before.core.pc
      and after.core.executed == before.core.executed
      and after.core.registers == before.core.registers
      and identical(after.core.memory, before.core.memory)
      and after.outputs == before.outputs
      and after.ended == before.ended
      and after.budgets.stack == before.budgets.stack
      and identical(after.inbox, before.inbox)

  step.is_right(before.code)
    and after.outputs == before.outputs + step.sent
    and after.ended == before.ended + step.closed
    and (every channel in 0..256 {
      before.inbox.unread(channel) == step.received(channel) + after.inbox.unread(channel)
    })
    and every opening: Opening {
      after.budgets.count(after.ended, opening)
        == before.budgets.count(before.ended, opening) + Int(step.opening() == opening)
    }
}

spec fn extended_trace(before: Processor, after: Processor) -> Trace {
  if step_between(before, after) is some(step) { before.trace.then(step) } else { before.trace }
}

proof fn step_is_explained(start: Processor, before: Processor, after: Processor) {
  require before.state is :running, before.code == after.code, is_one_step(before, after)
  require is_explained(start, before, before.trace, before.outputs, before.ended)
  claim is_explained(start, after, extended_trace(before, after), after.outputs, after.ended)
}

// An instruction that starts now, and has done nothing yet.
spec fn Processor.attempt(self, instruction: Instruction) -> Step {
  input = @inbox.unread(@core.value(instruction)).first()
  Step { instruction, from: @core.position(), to: @core.position(), input }
}

spec fn Processor.under_way(self) -> Step? { @attempt(try @code.get(@core.pc)) }

// Describes what a call of `step` did, going only by the processor before and after it.
spec fn step_between(before: Processor, after: Processor) -> Step? {
  if after.state is :faulted(_) { return none }
  Step {
    ..try before.under_way(),
    to: after.core.position(),
    is_trapped: after.core.executed == before.core.executed,
    sent: after.outputs[min(before.outputs.size, after.outputs.size)..],
    closed: after.ended[min(before.ended.size, after.ended.size)..],
  }
}

// A poll gives 1 if any unread input on its channel has arrived, and otherwise 0.
spec fn has_polled(instruction: Instruction, before: Processor, after: Processor) -> Bool {
  if instruction.op is not :poll { return true }
  unread = before.inbox.unread(before.core.value(instruction))
  has_arrived = any input in unread { input.at <= after.core.now }
  after.core.registers[instruction.result] == if has_arrived { 1 } else { 0 }
}

spec fn has_read_slack(instruction: Instruction, after: Processor) -> Bool {
  if instruction.op is not :slack { return true }
  after.budgets.deadline() is some(deadline)
    and after.core.registers[instruction.result] == deadline - after.core.now
}

// The state once an instruction has finished, if it's one that the inner loop doesn't run.
spec fn Processor.state_after(self, instruction: Instruction) -> State {
  value = @core.value(instruction)
  match instruction.op {
    :halt => :halted
    :send | :recv | :poll if value > 255 => :faulted(:bad_channel)
    :slot if value >= @core.left(instruction) => :faulted(:bad_slot)
    :adjust if (@core.offset + signed(value)).abs() >= 1 << 31 => :faulted(:bad_adjustment)
    :end | :slack if @budgets.stack.is_empty() => :faulted(:no_budget)
    :budget | :deadline if @budgets.stack.size >= 256 => :faulted(:too_deep)
    else => :running
  }
}

// A processor that has stopped is at a `halt`, or at an instruction that causes that very fault.
spec fn Processor.is_running_or_has_reason(self) -> Bool {
  if @state is :running { return true }
  instruction = @code.get(@core.pc) else return @state == :faulted(:outside_program)
  if @core.fault_of(instruction) is some(fault) { return @state == :faulted(fault) }
  @state == @state_after(instruction)
}

// A new budget has the handler that was named, and the time that was asked for, unless a budget
// around it ends sooner.
spec fn has_opened(instruction: Instruction, before: Processor, after: Processor) -> Bool {
  depth = before.budgets.stack.size
  if instruction.op is not :budget | :deadline { return after.budgets.stack.size <= depth }
  value = Int(before.core.value(instruction))
  now = after.core.now
  moved = now + before.core.offset
  ahead = if instruction.op is :budget { value } else { (value - moved).floor_mod(clock.lap) }
  asked = now + if ahead < clock.lap / 2 { ahead } else { 0 }
  after.budgets.stack.size == depth + 1
    and after.budgets.stack[depth].address == before.core.pc
    and after.budgets.stack[depth].opened == now
    and max(after.budgets.stack[depth].wanted, now) == asked
    and after.budgets.stack[depth].handler == instruction.target
    and after.budgets.stack[depth].deadline == min(asked, before.budgets.deadline() else asked)
}

// An `end` reports the innermost budget as met, and no other instruction closes or reports one.
spec fn has_closed(instruction: Instruction, before: Processor, after: Processor) -> Bool {
  depth = before.budgets.stack.size
  if instruction.op is not :end {
    return after.budgets.stack.size >= depth and after.ended == before.ended
  }

  after.budgets.stack.size == depth - 1
    and after.ended.last() is some(budget)
    and after.ended == before.ended + [budget]
    and budget.outcome is :met
    and before.budgets.is_described(depth - 1, budget, after.core.now, before.core.pc)
}

// It halted or faulted on an earlier cycle than this.
internal spec fn Processor.stopped_before(self, cycle: Int) -> Bool {
  @state is not :running and @core.now < cycle
}

// Nothing has happened before the cycle that `next_event` gave, and no two outputs share a cycle.
spec fn has_kept_to_time(start: Processor, end: Processor, outputs: [Output], last: Int) -> Bool {
  opaque
  first = start.next_event()
  end.next_event() >= first
    and start.outputs.is_prefix_of(outputs)
    and (every i in start.outputs.size..outputs.size {
      first <= outputs[i].at <= min(end.core.now, last)
        and every j in start.outputs.size..i { outputs[j].at < outputs[i].at }
    })
    and if start.state is :running {
      end.state is :running or end.core.now >= first
    } else {
      end.state == start.state and end.core.now == start.core.now
    }
}

// A step ends on the cycle that `next_event` gave, and takes time if it sends.
spec fn is_on_time(before: Processor, after: Processor, last: Int) -> Bool {
  after.core.now == before.next_event()
    and (after.outputs == before.outputs
      or (after.outputs.last() is some(output)
        and after.outputs == before.outputs + [output]
        and output.at == after.core.now
        and before.core.now < output.at <= last))
}

proof fn step_keeps_to_time(start: Processor, before: Processor, after: Processor, last: Int) {
  require before.state is :running, is_on_time(before, after, last)
  require has_kept_to_time(start, before, before.outputs, last)
  claim has_kept_to_time(start, after, after.outputs, last)
}

// What a network relies on when it runs a processor up to the cycle `last`.
internal spec fn has_advanced(
  start: Processor,
  end: Processor,
  outputs: [Output],
  last: Int,
) -> Bool {
  has_kept_to_time(start, end, outputs, last)
    and end.next_event() > last
    and every channel in 0..256 {
      is_end_of(end.inbox.unread(channel), start.inbox.unread(channel))
    }
}

internal spec fn is_end_of(part: [Input], whole: [Input]) -> Bool {
  part.size <= whole.size and part == whole[whole.size - part.size..]
}
