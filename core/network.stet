// Several processors that share a radio.

import ./clock { Cycle }
import ./inbox { Input }
import ./processor { LateInput, Processor, Report }
import ./setup { BadNetwork, Machine, Radio }

// What happened in one call of `run_until`.
pub data NetworkReport { machines: List<Report> }

// Why a batch of inputs was refused, and the machine that it was for.
pub type BadInputs = no_such_machine(Int) | radio_input(Size) | late(Size, LateInput)

BadInputs is Shown {
  fn text(self) -> Text {
    match self {
      :no_such_machine(machine) => "there's no machine {machine}"
      :radio_input(machine) => "machine {machine}: an input is on the radio channel"
      :late(machine, reason) => "machine {machine}: {reason}"
    }
  }
}

pub type Network { radio: Radio, processors: List<Processor> }

// Loads the machines, whose first instructions will all start on the cycle `start`.
pub fn Network.new(radio: Radio, machines: [Machine], start: Cycle = 0) -> Network
    fails BadNetwork {
  setup.check(radio, machines)
  var processors = List<Processor>()
  for index, machine in machines {
    processor = Processor.new(machine.program, machine.inputs, start) catch reason {
      fail :bad_program(index, reason)
    }

    processors.push(processor)
  }

  Network { radio, processors }
}

// Adds inputs for one machine, in any order, for cycles that haven't been simulated yet. If one is
// refused, none of them is added.
pub fn Network.add_inputs(edit self, machine: Int, inputs: [Input]) fails BadInputs {
  if not (0 <= machine < @processors.size) { fail :no_such_machine(machine) }
  if @radio.is_used_by(inputs) { fail :radio_input(machine) }
  @processors[machine].add_inputs(inputs) catch reason { fail :late(machine, reason) }
}

// Simulates every cycle up to and including `last`.
pub fn Network.run_until(edit self, last: Cycle) -> NetworkReport {
  var machines = List<Report>()
  for edit processor in @processors { machines.push(processor.run_until(last)) }
  NetworkReport { machines }
}
