// One machine as it runs on a network.

import ./air { Air, Transmission }
import ./clock { Cycle }
import ./inbox { Input }
import ./instructions { BadProgram }
import ./processor { LateInput, Processor, Report }
import ./setup { Airtime, Machine, Radio }
import ./timetable { Timetable }

// A listener holds this many unread messages.
const max_unread = 16

pub type Station {
  index: Size,
  channel: u8,
  pub readonly listens: Bool,
  processor: Processor,
  timetable: Timetable?,

  // The processor's next event, which is saved so that an idle station is cheap to pass over.
  pub readonly next_event: Int,
}

pub fn Station.new(index: Size, machine: Machine, radio: Radio, start: Cycle) -> Station
    fails BadProgram {
  loaded = Processor.new(machine.program, machine.inputs, start)
  Station {
    index,
    channel: radio.channel,
    listens: machine.listens,
    next_event: loaded.next_event(),
    processor: loaded,
    timetable: machine.slot.map(slot => Timetable.new(radio.frame, slot, start)),
  }
}

pub fn Station.add_inputs(edit self, inputs: [Input]) fails LateInput {
  @processor.add_inputs(inputs)
  @next_event = @processor.next_event()
}

// Runs up to and including the cycle `last`, and puts what it sends by radio on the air.
pub fn Station.advance(edit self, last: Cycle, edit air: Air) {
  seen = @processor.outputs.size
  @processor.advance(last)
  @next_event = @processor.next_event()
  for output in @processor.outputs[seen..] {
    if output.channel != @channel { continue }
    air.add(Transmission { at: output.at, sender: @index, value: output.value })
    if edit @timetable is some(timetable) { timetable.note_message(output.at) }
  }
}

// Gives it a message that arrives on the cycle `at`, and returns true if it's too full to keep it.
// It has done all that's due before that cycle, and nothing since.
pub fn Station.hear(edit self, at: Cycle, value: u32) -> Bool {
  if @processor.state is not :running { return false }
  if @processor.inbox.count_unread(@channel) == max_unread { return true }
  @add_inputs([Input { at, channel: @channel, value }]) catch _ {
    panic("no listener runs past a message's arrival")
  }

  false
}

pub fn Station.is_in_slot(self, stamp: Cycle, airtime: Airtime) -> Bool {
  @timetable is some(timetable) and timetable.has_room(stamp, airtime)
}

pub fn Station.count_silent(self, last: Cycle) -> Int {
  if @timetable is some(timetable) { timetable.count_silent(last) } else { 0 }
}

// Ends a piece. The station has already advanced to its last cycle.
pub fn Station.report(edit self, last: Cycle) -> Report { @processor.run_until(last) }
