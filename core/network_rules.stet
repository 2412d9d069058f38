// The definitions that the claims in network.stet are written in. They're never compiled.

part of network

// Between calls, every machine has been simulated to the end of the latest piece.
spec fn Network.simulated(self) -> Int { @lockstep.piece_end }

// The messages in all its reports so far.
spec fn Network.log(self) -> [Message] { @lockstep.tally.log }

// One of the sender's reports so far has this among its outputs on the radio channel.
spec fn Network.was_sent(self, it: Transmission) -> Bool {
  @lockstep.stations.get(it.sender) is some(station)
    and station.reported.has(Output { at: it.at, channel: @radio.channel, value: it.value })
}

// A message has been reported if, and only if, it was sent and has had time to leave the air.
spec fn Network.logs_every_message(self) -> Bool {
  opaque
  every it: Transmission {
    (any message in @log() { message.transmission() == it })
      == (@was_sent(it) and it.at + @radio.airtime <= @simulated())
  }
}

// That includes the messages in earlier reports, so no later send can show that one was wrong.
spec fn Network.logs_truly(self) -> Bool {
  opaque
  every message in @log() {
    message.is_in_slot
        == (@lockstep.stations.get(message.sender) is some(sender)
          and sender.role.is_in_slot(message.at))
      and message.has_collided == @has_a_send_near(message.transmission())
  }
}

spec fn Network.has_a_send_near(self, it: Transmission) -> Bool {
  opaque
  any other: Transmission {
    @was_sent(other) and other != it and it.at - @radio.airtime < other.at < it.at + @radio.airtime
  }
}

spec fn leave_between(messages: [Message], airtime: Int, after: Int, last: Int) -> Bool {
  every message in messages { after < message.at + airtime <= last }
}

spec fn has_reported_piece(before: Station, after: Station, report: Report, last: Int) -> Bool {
  after.role == before.role
    and after.reported == before.reported + report.outputs
    and is_well_budgeted(report)
    and (report.state is not :running or report.cycle >= last)
}

// Each station is the machine that was given in its place, and has done nothing yet.
spec fn are_fresh(stations: [Station], machines: [Machine], radio: Radio, start: Int) -> Bool {
  stations.size <= machines.size and every index, station in stations {
    station.role == role_of(index, machines[index], radio, start) and station.is_fresh()
  }
}

spec fn BadInputs.machine(self) -> Int {
  match self {
    :no_such_machine(machine) => machine
    :radio_input(machine) | :late(machine, _) => machine
  }
}

proof fn sends_are_on_the_air(network: Network) {
  claim every it: Transmission { network.was_sent(it) == network.lockstep.air.sent.has(it) }
  claim every it in network.lockstep.air.sent { it.at <= network.simulated() }
}

proof fn log_is_true(network: Network) {
  claim network.logs_every_message() and network.logs_truly()

  sends_are_on_the_air(network)
  prove every message in network.log() {
    message.has_collided == network.has_a_send_near(message.transmission())
  } by {
    near_sends_overlap(network, message.transmission())
  }
}

proof fn near_sends_overlap(network: Network, it: Transmission) {
  claim network.has_a_send_near(it) == network.lockstep.air.is_overlapped(it)

  sends_are_on_the_air(network)
  prove every other in network.lockstep.air.sent { network.was_sent(other) }
}
