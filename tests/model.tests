// A slow, plain processor to compare the real one with. It calls none of the package's code. It
// reads the program's bytes itself and counts every cycle, and each budget has its own countdown,
// which knows nothing of the budgets around it. For runs that are too long to count, it can also
// leap over the cycles in which nothing can happen.

import punctual { Budget, Fault, Input, Outcome, Output, Report }

type Timer { left: Int, handler: Int, address: Int, opened: Int, wanted: Int }
type Fields { opcode: u8, left: u32, value: u32, destination: Int }

pub type Model {
  program: List<u8>,
  pub unread: List<Input>,
  pub readonly report: Report,
  memory: Map<Int, u8> = Map(),
  timers: List<Timer> = [],

  // The cycles that the instruction under way has had so far.
  spent: Int = 0,
}

table cost(opcode: u8) -> Int {
  0x13                        => 3
  0x14 or 0x15                => 12
  0x20..=0x3f or 0x41 or 0x42 => 2
  0x40                        => 4
  else                        => 1
}

pub fn run(program: [u8], inputs: [Input], until: Int, start: Int) -> Report {
  var model = Model.new(program, inputs, start)
  while model.report.state is :running and model.report.cycle < until { model.pass(1) }
  model.finish()
}

// The run also ends after `max_leaps`, since firmware that spins would never reach a distant cycle.
pub fn run_in_leaps(
  program: [u8],
  inputs: [Input],
  until: Int,
  start: Int,
  max_leaps: Int,
) -> Report {
  var model = Model.new(program, inputs, start)
  for _ in 0..max_leaps {
    if model.report.state is not :running or model.report.cycle >= until { break }
    model.pass(model.cycles_to_next_event(until))
  }

  model.finish()
}

pub fn Model.new(program: [u8], inputs: [Input], start: Int) -> Model {
  report = Report {
    outputs: [],
    budgets: [],
    open_budgets: [],
    state: :running,
    cycle: start,
    offset: 0,
    address: 0,
    executed: 0,
    registers: [0; 16],
  }

  var model = Model { program: copy program, unread: copy inputs, report }
  model.act()
  model
}

pub fn Model.finish(self) -> Report {
  Report { ..@report, open_budgets: List.filled_by(@timers.size, i => @describe(i, :open)) }
}

pub fn Model.pass(edit self, cycles: Int) {
  @report.cycle += cycles
  @spent += cycles
  for edit timer in @timers { timer.left -= cycles }
  @act()
}

// This errs on the short side, by stopping at every input and at every budget's own deadline.
fn Model.cycles_to_next_event(self, until: Int) -> Int {
  Fields { opcode, left, value, .. } = @fetch() else panic("the model has faulted")
  waited = @spent - cost(opcode)
  if waited < 0 { return 1 }

  var distances = @timers.map(timer => timer.left) + @unread.map(input => input.at - @report.cycle)
  distances.push(until - @report.cycle)
  if opcode == 0x51 { distances.push(value - waited) }
  if opcode == 0x52 { distances.push(@cycles_to(value)) }
  if opcode == 0x53 { distances.push((value - @moved_cycle()).floor_mod(left)) }
  distances.filter(distance => distance > 0).min() else panic("the run is over")
}

// Does all that happens on the current cycle.
fn Model.act(edit self) {
  if @fetch() is some(fields) and @is_finished(fields) {
    @execute(fields) catch fault {
      @report.state = :faulted(fault)
      return
    }

    @report.executed += 1
    @spent = 0
    if @report.state is :halted { return }
  }

  if @fetch() is none {
    @report.state = :faulted(:outside_program)
  } else if @timers.find_where(timer => timer.left <= 0) is some(outermost) {
    handler = @timers[outermost].handler
    while @timers.size > outermost + 1 { @end_innermost(:discarded) }
    @end_innermost(:missed)
    @report.address = handler
    @spent = 0
  }
}

fn Model.fetch(self) -> Fields? {
  bytes = try @program.slice(@report.address * 8, @report.address * 8 + 8)
  Fields {
    opcode: bytes[0],
    left: @report.registers[bytes[1] / 16],
    value: u32.wrap(Int(@report.registers[bytes[1] % 16]) + bytes.load_le32(4)),
    destination: bytes.load_le16(2),
  }
}

fn Model.is_finished(self, fields: Fields) -> Bool {
  Fields { opcode, left, value, .. } = fields
  waited = @spent - cost(opcode)
  waited >= 0 and match opcode {
    0x41 => value > 255 or @earliest_arrived(value) is not none
    0x51 => waited == value
    0x52 => @cycles_to(value) <= 0
    0x53 => value >= left or @moved_cycle().floor_mod(left) == value
    else => true
  }
}

// The clock shows the low 32 bits of this.
fn Model.moved_cycle(self) -> Int { @report.cycle + @report.offset }

fn Model.cycles_to(self, time: u32) -> Int { signed((time - @moved_cycle()).floor_mod(1 << 32)) }

fn signed(word: Int) -> Int {
  if word < 1 << 31 { word } else { word - (1 << 32) }
}

fn Model.earliest_arrived(self, channel: u32) -> Int? {
  var best: Int? = none
  for i, input in @unread {
    if input.channel != channel or input.at > @report.cycle { continue }
    if best is some(other) and @unread[other].at <= input.at { continue }
    best = i
  }

  best
}

fn Model.execute(edit self, fields: Fields) fails Fault {
  Fields { opcode, left, value, destination } = fields
  cycle = @report.cycle
  width = if opcode is 0x20 | 0x22 { 4 } else { 1 }
  if opcode is 0x14 | 0x15 and value == 0 { fail :division_by_zero }
  if opcode is 0x20..=0x23 and Int(value) + width > 65_536 { fail :bad_address }
  if opcode is 0x40..=0x42 and value > 255 { fail :bad_channel }
  if opcode == 0x53 and value >= left { fail :bad_slot }
  if opcode == 0x54 and (@report.offset + signed(value)).abs() >= 1 << 31 { fail :bad_adjustment }
  if opcode is 0x62 | 0x63 and @timers.is_empty() { fail :no_budget }
  if opcode is 0x60 | 0x61 and @timers.size + 1 > 256 { fail :too_deep }

  var next = @report.address + 1, answer: Int? = none
  match opcode {
    0x01 => (@report.state, next) = (:halted, @report.address)
    0x10 => answer = Int(value)
    0x11 => answer = Int(left) + value
    0x12 => answer = Int(left) - value
    0x13 => answer = Int(left) *% Int(value)
    0x14 => answer = Int(left) / value
    0x15 => answer = Int(left) % value
    0x16 => answer = Int(left & value)
    0x17 => answer = Int(left | value)
    0x18 => answer = Int(left ^ value)
    0x19 => answer = Int(left) *% 2.pow(min(value, 32))
    0x1a => answer = Int(left) / 2.pow(min(value, 32))
    0x20 | 0x21 => {
      answer = List.filled_by(width, i => Int(@memory.get(value + i) else 0) * 256.pow(i)).sum()
    }
    0x22 | 0x23 => for i in 0..width { @memory[value + i] = u8(left / 256.pow(i) % 256) }
    0x30 => next = destination
    0x31 => (@report.registers[15], next) = (u32(next), destination)
    0x32 => next = value
    0x33 => if left == value { next = destination }
    0x34 => if left != value { next = destination }
    0x35 => if left < value { next = destination }
    0x36 => if left >= value { next = destination }
    0x40 => @report.outputs.push(Output { at: cycle, channel: u8(value), value: left })
    0x41 => answer = Int(@unread.remove(@earliest_arrived(value) else panic("none")).value)
    0x42 => answer = Int(@earliest_arrived(value) is not none)
    0x50 => answer = @moved_cycle()
    0x51 | 0x53 => {}
    0x52 => if @cycles_to(value) < 0 { next = destination }
    0x54 => @report.offset += signed(value)
    0x60 => @start_timer(signed(value), destination)
    0x61 => @start_timer(@cycles_to(value), destination)
    0x62 => @end_innermost(:met)
    0x63 => answer = @time_left(@timers.size - 1)
    else => panic("the model doesn't know opcode {opcode}")
  }

  if answer is some(number) { @report.registers[destination] = u32.wrap(number) }
  @report.address = next
}

fn Model.start_timer(edit self, cycles: Int, handler: Int) {
  opened = @report.cycle
  address = @report.address
  @timers.push(Timer { left: max(cycles, 0), handler, address, opened, wanted: opened + cycles })
}

fn Model.end_innermost(edit self, outcome: Outcome) {
  @report.budgets.push(@describe(@timers.size - 1, outcome))
  @timers.pop()
}

fn Model.time_left(self, depth: Int) -> Int {
  @timers[..depth + 1].map(timer => timer.left).min() else panic("no timer")
}

fn Model.describe(self, depth: Int, outcome: Outcome) -> Budget {
  Timer { address, opened, wanted, .. } = @timers[depth]
  slack = @time_left(depth)
  deadline = @report.cycle + slack
  Budget { outcome, slack, address, depth, opened, wanted, deadline, last_address: @report.address }
}
