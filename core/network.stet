// Several processors that share a radio.

import ./air { Air, Transmission }
import ./clock { Cycle }
import ./inbox { Input }
import ./processor { LateInput, Report }
import ./setup { BadNetwork, Machine, Radio }
import ./station { Station }

// A message that has left the air, which it did one airtime after its stamp, `at`.
pub data Message { sender: Size, at: Cycle, value: u32, is_in_slot: Bool, has_collided: Bool }

// What happened in one call of `run_until`.
pub data NetworkReport {
  // Each machine's usual report, with its radio sends among its outputs.
  machines: List<Report>,

  // The messages that left the air, by stamp and then in the machines' order.
  messages: List<Message>,
}

// Why a batch of inputs was refused, and the machine that it was for.
pub type BadInputs = no_such_machine(Int) | radio_input(Size) | late(Size, LateInput)

BadInputs is Shown {
  fn text(self) -> Text {
    match self {
      :no_such_machine(machine) => "there's no machine {machine}"
      :radio_input(machine) => "machine {machine}: an input is on the radio channel"
      :late(machine, reason) => "machine {machine}: {reason}"
    }
  }
}

pub type Network { radio: Radio, stations: List<Station>, air: Air }

// Loads the machines, whose first instructions will all start on the cycle `start`.
pub fn Network.new(radio: Radio, machines: [Machine], start: Cycle = 0) -> Network
    fails BadNetwork {
  setup.check(radio, machines)
  var stations = List<Station>()
  for index, machine in machines {
    station = Station.new(index, machine, radio, start) catch reason {
      fail :bad_program(index, reason)
    }

    stations.push(station)
  }

  Network { radio, stations, air: Air.new(radio.airtime) }
}

// Adds inputs for one machine, in any order, for cycles that haven't been simulated yet. If one is
// refused, none of them is added.
pub fn Network.add_inputs(edit self, machine: Int, inputs: [Input]) fails BadInputs {
  if not (0 <= machine < @stations.size) { fail :no_such_machine(machine) }
  if @radio.is_used_by(inputs) { fail :radio_input(machine) }
  @stations[machine].add_inputs(inputs) catch reason { fail :late(machine, reason) }
}

// Simulates every cycle up to and including `last`.
pub fn Network.run_until(edit self, last: Cycle) -> NetworkReport {
  for edit station in @stations { station.advance(last, edit @air) }

  var messages = List<Message>()
  while @air.first_stamp() is some(stamp) and stamp + @air.airtime <= last {
    messages.push(@deliver_first())
  }

  var machines = List<Report>()
  for edit station in @stations { machines.push(station.report(last)) }
  NetworkReport { machines, messages }
}

// Takes the first message off the air.
fn Network.deliver_first(edit self) -> Message {
  (Transmission { at, sender, value }, has_collided) = @air.remove_first()
  is_in_slot = @stations[sender].is_in_slot(at, @air.airtime)
  Message { sender, at, value, is_in_slot, has_collided }
}
