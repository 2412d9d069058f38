// One machine as it runs on a network.

import ./air { Air, Transmission }
import ./clock { Cycle, nothing_yet }
import ./inbox { Inbox, Input, has_added, is_in_order, what_was_added }
import ./instructions { BadProgram }
import ./processor { LateInput, Output, Processor, Report, is_end_of, is_well_budgeted }
import ./setup { Airtime, Frame, Machine, Radio, Slot }
import ./timetable { Timetable, is_in_a_slot }

// A listener holds this many unread messages.
const max_unread = 16

// What a machine was given when the network was set up.
pub spec data Role { index: Int, radio: Radio, start: Int, slot: Slot?, listens: Bool }

pub spec fn role_of(index: Int, machine: Machine, radio: Radio, start: Int) -> Role {
  Role { index, radio, start, slot: machine.slot, listens: machine.listens }
}

pub type Station {
  index: Size,
  channel: u8,
  pub readonly listens: Bool,
  pub readonly processor: Processor,
  timetable: Timetable?,

  // The processor's next event, which is saved so that an idle station is cheap to pass over.
  pub readonly next_event: Int,

  pub readonly role: ProofOnly<Role>,

  // The outputs in all of its reports so far, and all the inputs that the radio has given it.
  pub readonly reported: ProofOnly<List<Output>> = proof_only([]),
  pub readonly heard: ProofOnly<List<Input>> = proof_only([]),
}
  claim @role.index == @index and @role.radio.channel == @channel and @role.listens == @listens
  claim @next_event == @processor.next_event() and @next_event > @simulated()
  claim every output in @outputs() { output.at <= @simulated() }
  claim is_timetable_of(@timetable, @role, @outputs())

  // Firmware only reads what it has heard, which is never two messages on one cycle.
  claim is_end_of(@unread(), @heard) and @unread().size <= 16
  claim every i in 0..@heard.size {
    every j in 0..i { @heard[j].at < @heard[i].at }
  }

pub spec fn Station.simulated(self) -> Int { @processor.simulated }

pub spec fn Station.unread(self) -> [Input] { @processor.inbox.unread(@channel) }

// All its outputs since the start.
pub spec fn Station.outputs(self) -> [Output] { @reported + @processor.outputs }

// It has done nothing yet.
pub spec fn Station.is_fresh(self) -> Bool {
  @simulated() == nothing_yet and @outputs().is_empty() and @heard.is_empty()
}

// A machine has a timetable if it was given a slot, and that has noted each of its radio sends.
spec fn is_timetable_of(timetable: Timetable?, role: Role, outputs: [Output]) -> Bool {
  kept = timetable else return role.slot is none
  role.slot == kept.slot()
    and kept.frame == role.radio.frame
    and kept.start == role.start
    and kept.stamps == stamps_of(outputs, role.radio.channel)
}

spec fn stamps_of(outputs: [Output], channel: u8) -> [Cycle] {
  outputs.filter(output => output.channel == channel).map(output => output.at)
}

// The messages that the air has had from this sender are just the radio sends among these outputs.
pub spec fn are_on(air: Air, outputs: [Output], sender: Int, channel: u8) -> Bool {
  every it: Transmission {
    it.sender != sender
      or air.sent.has(it) == outputs.has(Output { at: it.at, channel, value: it.value })
  }
}

pub spec fn Station.agrees_with(self, air: Air) -> Bool {
  are_on(air, @outputs(), @index, @channel)
}

// All that has happened to the air is that one sender added messages, stamped within these cycles.
pub spec fn has_only_gained(before: Air, after: Air, sender: Int, first: Int, last: Int) -> Bool {
  after.airtime == before.airtime
    and after.latest == before.latest
    and (every it in before.sent { after.sent.has(it) })
    and every it in after.sent {
      before.sent.has(it) or (it.sender == sender and first <= it.at <= last)
    }
}

pub fn Station.new(index: Size, machine: Machine, radio: Radio, start: Cycle) -> Station
    fails BadProgram {
  proved require 1 <= radio.frame < 1 << 32
  proved require if machine.slot is some(slot) { slot.fits(radio.frame) }
  proved require every input in machine.inputs { input.channel != radio.channel }
  claim succeeds == (instructions.decode(machine.program) succeeds)
  claim if succeeds {
    result.role == role_of(index, machine, radio, start) and result.is_fresh()
  }

  loaded = Processor.new(machine.program, machine.inputs, start)
  proof what_was_added(Inbox.new(), loaded.inbox, machine.inputs, radio.channel)
  Station {
    index,
    channel: radio.channel,
    listens: machine.listens,
    next_event: loaded.next_event(),
    processor: loaded,
    timetable: if machine.slot is some(slot) {
      Timetable.new(radio.frame, slot, start)
    } else {
      none
    },
    role: proof_only(role_of(index, machine, radio, start)),
  }
}

pub fn Station.add_inputs(edit self, inputs: [Input]) fails LateInput {
  proved require every input in inputs { input.channel != @role.radio.channel }
  claim fails == any input in inputs { input.at <= @simulated() }
  claim if succeeds {
    has_added(old @processor.inbox, @processor.inbox, inputs)
  } else {
    identical(self, old self)
  }

  claim @role == old @role and @reported == old @reported and @heard == old @heard
  claim @processor.outputs == old @processor.outputs and @simulated() == (old self).simulated()

  @processor.add_inputs(inputs)
  proof what_was_added(old @processor.inbox, @processor.inbox, inputs, @channel)
  @next_event = @processor.next_event()
}

// Runs up to and including the cycle `last`, and puts what it sends by radio on the air.
pub fn Station.advance(edit self, last: Cycle, edit air: Air) {
  proved require @agrees_with(air)
  proved require if air.latest is some(latest) { latest.at + air.airtime <= @next_event }
  claim terminates
  claim @agrees_with(air) and has_only_gained(old air, air, @role.index, old @next_event, last)
  claim @next_event > last and @next_event >= old @next_event
  claim @simulated() == max(last, (old self).simulated())
  claim @role == old @role and @reported == old @reported and @heard == old @heard

  seen = @processor.outputs.size
  @processor.advance(last)
  @next_event = @processor.next_event()

  spec before = (old self).outputs()
  new = @processor.outputs[seen..]
  prove every i, output in new {
    old @next_event <= output.at <= last and every j in 0..i { new[j].at < output.at }
  }

  for i, output in new {
    invariant are_on(air, before + new[..i], @index, @channel)
    invariant is_timetable_of(@timetable, @role, before + new[..i])

    if output.channel != @channel { continue }
    prove every earlier in before + new[..i] { earlier.at < output.at }
    air.add(Transmission { at: output.at, sender: @index, value: output.value })
    if edit @timetable is some(timetable) { timetable.note_message(output.at) }
  }
}

// What became of a message that reached a listener.
pub type Reception =
  | heard
  | lost     // The listener was too full to keep it.
  | ignored  // The listener had stopped.

// Offers it a message that arrives on the cycle `at`.
pub fn Station.offer(edit self, at: Cycle, value: u32) -> Reception {
  // It has done all that's due before that cycle, and nothing since.
  proved require @simulated() < at <= @next_event
  proved require every input in @heard { input.at < at }

  spec is_running = old @processor.state is :running
  claim (result is :ignored) == not is_running
  claim (result is :lost) == (is_running and (old self).unread().size == 16)
  claim if result is :heard {
    @heard == old @heard + [Input { at, channel: @role.radio.channel, value }]
      and @unread() == (old self).unread() + [Input { at, channel: @role.radio.channel, value }]
  } else {
    identical(self, old self)
  }

  claim @role == old @role and @reported == old @reported and @next_event >= at
  claim @processor.outputs == old @processor.outputs and @simulated() == (old self).simulated()

  if @processor.state is not :running { return :ignored }
  if @processor.inbox.count_unread(@channel) == max_unread { return :lost }

  input = Input { at, channel: @channel, value }
  @processor.add_inputs([input]) catch _ { panic("no listener runs past a message's arrival") }
  proof what_was_added(old @processor.inbox, @processor.inbox, [input], @channel)
  @next_event = @processor.next_event()
  @heard = proof_only(@heard + [input])
  :heard
}

pub spec fn Role.is_in_slot(self, stamp: Int) -> Bool {
  @slot is some(slot) and is_in_a_slot(slot, @radio.frame, stamp, @radio.airtime)
}

pub fn Station.is_in_slot(self, stamp: Cycle, airtime: Airtime) -> Bool {
  claim if airtime == @role.radio.airtime { result == @role.is_in_slot(stamp) }

  @timetable is some(timetable) and timetable.is_in_slot(stamp, airtime)
}

pub spec fn Station.silent_slots(self, last: Int) -> Int {
  if @timetable is some(timetable) { timetable.silent_slots(last) } else { 0 }
}

pub fn Station.count_silent(self, last: Cycle) -> Int {
  proved require @simulated() <= last
  claim result == @silent_slots(last)

  if @timetable is some(timetable) { timetable.count_silent(last) } else { 0 }
}

// Ends a piece, in which the station has nothing left to do.
pub fn Station.report(edit self, last: Cycle) -> Report {
  proved require @simulated() <= last < @next_event
  claim terminates
  claim @reported == old @reported + result.outputs and @reported == (old self).outputs()
  claim @processor.outputs.is_empty() and @simulated() == last
  claim @role == old @role and @heard == old @heard and @next_event >= old @next_event
  claim is_well_budgeted(result) and (result.state is not :running or result.cycle >= last)

  report = @processor.run_until(last)
  @next_event = @processor.next_event()
  @reported = proof_only(@reported + report.outputs)
  report
}
