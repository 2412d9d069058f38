// One machine as it runs on a network.

import ./air { Air, Transmission }
import ./clock { Cycle }
import ./inbox { Input }
import ./instructions { BadProgram }
import ./processor { LateInput, Processor, Report }
import ./setup { Airtime, Machine, Radio }
import ./timetable { Timetable }

pub type Station { index: Size, channel: u8, processor: Processor, timetable: Timetable? }

pub fn Station.new(index: Size, machine: Machine, radio: Radio, start: Cycle) -> Station
    fails BadProgram {
  Station {
    index,
    channel: radio.channel,
    processor: Processor.new(machine.program, machine.inputs, start),
    timetable: machine.slot.map(slot => Timetable.new(radio.frame, slot)),
  }
}

pub fn Station.add_inputs(edit self, inputs: [Input]) fails LateInput {
  @processor.add_inputs(inputs)
}

// Runs up to and including the cycle `last`, and puts what it sends by radio on the air.
pub fn Station.advance(edit self, last: Cycle, edit air: Air) {
  seen = @processor.outputs.size
  @processor.advance(last)
  for output in @processor.outputs[seen..] {
    if output.channel != @channel { continue }
    air.add(Transmission { at: output.at, sender: @index, value: output.value })
  }
}

pub fn Station.is_in_slot(self, stamp: Cycle, airtime: Airtime) -> Bool {
  @timetable is some(timetable) and timetable.has_room(stamp, airtime)
}

// Ends a piece. The station has already advanced to its last cycle.
pub fn Station.report(edit self, last: Cycle) -> Report { @processor.run_until(last) }
