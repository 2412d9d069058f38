// Several processors that share a radio.
//
// No machine can affect another sooner than one airtime after it acts. So the listeners run in
// rounds, each of which starts at the earliest thing that's still to be dealt with and lasts for an
// airtime. Whatever lies between one round and the next is idle, and is skipped.

import ./air { Air, Transmission }
import ./clock { Cycle }
import ./inbox { Input }
import ./processor { LateInput, Report, no_end }
import ./setup { BadNetwork, Machine, Radio }
import ./station { Station }
import ./tally { Message, Tally, Totals }

// What happened in one call of `run_until`.
pub data NetworkReport {
  // Each machine's usual report, with its radio sends among its outputs.
  machines: List<Report>,

  // The messages that left the air, by stamp and then in the machines' order.
  messages: List<Message>,
  totals: List<Totals>,
}

// Why a batch of inputs was refused, and the machine that it was for.
pub type BadInputs = no_such_machine(Int) | radio_input(Size) | late(Size, LateInput)

BadInputs is Shown {
  fn text(self) -> Text {
    match self {
      :no_such_machine(machine) => "there's no machine {machine}"
      :radio_input(machine) => "machine {machine}: an input is on the radio channel"
      :late(machine, reason) => "machine {machine}: {reason}"
    }
  }
}

pub type Network {
  radio: Radio,
  stations: List<Station>,
  listeners: List<Size>,
  air: Air,
  tally: Tally,
  simulated: Cycle? = none,
}

// Loads the machines, whose first instructions will all start on the cycle `start`.
pub fn Network.new(radio: Radio, machines: [Machine], start: Cycle = 0) -> Network
    fails BadNetwork {
  setup.check(radio, machines)
  var stations = List<Station>(), listeners = List<Size>()
  for index, machine in machines {
    station = Station.new(index, machine, radio, start) catch reason {
      fail :bad_program(index, reason)
    }

    stations.push(station)
    if machine.listens { listeners.push(index) }
  }

  Network {
    radio,
    stations,
    listeners,
    air: Air.new(radio.airtime),
    tally: Tally.new(machines.size),
  }
}

// Adds inputs for one machine, in any order, for cycles that haven't been simulated yet. If one is
// refused, none of them is added.
pub fn Network.add_inputs(edit self, machine: Int, inputs: [Input]) fails BadInputs {
  if not (0 <= machine < @stations.size) { fail :no_such_machine(machine) }
  if @radio.is_used_by(inputs) { fail :radio_input(machine) }
  @stations[machine].add_inputs(inputs) catch reason { fail :late(machine, reason) }
}

// Simulates every cycle up to and including `last`.
pub fn Network.run_until(edit self, last: Cycle) -> NetworkReport {
  // Nothing on the air can affect the other machines, so they run through the piece in one go.
  for edit station in @stations {
    if not station.listens { station.advance(last, edit @air) }
  }

  var messages = List<Message>()
  loop {
    stamp = @earliest_possible_stamp()
    if stamp > last - @air.airtime { break }

    // This finds all that could collide with a message that has that stamp.
    @advance_listeners(stamp + @air.airtime - 1)
    while @air.first_stamp() == stamp { messages.push(@deliver_first()) }
  }

  @advance_listeners(last)
  simulated = max(last, @simulated else 0)
  @simulated = simulated
  var machines = List<Report>(), totals = List<Totals>()
  for index in 0..@stations.size {
    machines.push(@stations[index].report(last))
    silent_slots = @stations[index].count_silent(simulated)
    totals.push(Totals { ..@tally.totals[index], silent_slots })
  }

  NetworkReport { machines, messages, totals }
}

// No message that's on the air, or that a listener has yet to send, is stamped before this.
fn Network.earliest_possible_stamp(self) -> Int {
  var earliest = @air.first_stamp() else no_end
  for index in @listeners { earliest = min(earliest, @stations[index].next_event) }
  earliest
}

fn Network.advance_listeners(edit self, last: Cycle) {
  for index in @listeners {
    if @stations[index].next_event <= last { @stations[index].advance(last, edit @air) }
  }
}

// Takes the first message off the air, and gives it to the listeners unless it collided.
fn Network.deliver_first(edit self) -> Message {
  (Transmission { at, sender, value }, has_collided) = @air.remove_first()
  var lost_by = List<Size>()
  if not has_collided {
    for index in @listeners {
      if index != sender and @stations[index].hear(at + @air.airtime, value) { lost_by.push(index) }
    }
  }

  is_in_slot = @stations[sender].is_in_slot(at, @air.airtime)
  message = Message { sender, at, value, is_in_slot, has_collided, lost_by }
  @tally.count(message)
  message
}
