// Several processors that share a radio.
//
// No machine can affect another sooner than one airtime after it acts. So the listeners run in
// rounds, each of which starts at the earliest thing that's still to be dealt with and lasts for an
// airtime. Whatever lies between one round and the next is idle, and is skipped.

part network_rules

import ./air { Transmission }
import ./clock { Cycle, nothing_yet }
import ./inbox { Input, has_added }
import ./instructions
import ./lockstep { Lockstep, are_the_same, has_only_heard }
import ./processor { LateInput, Output, Report, is_well_budgeted }
import ./setup { BadNetwork, Machine, Radio }
import ./station { Station, role_of }
import ./tally { Message, Totals, adds_up }

// What happened in one call of `run_until`.
pub data NetworkReport {
  // Each machine's usual report, with its radio sends among its outputs.
  machines: List<Report>,

  // The messages that left the air, by stamp and then in the machines' order.
  messages: List<Message>,
  totals: List<Totals>,
}

// Why a batch of inputs was refused, and the machine that it was for.
pub type BadInputs = no_such_machine(Int) | radio_input(Size) | late(Size, LateInput)

BadInputs is Shown {
  fn text(self) -> Text {
    match self {
      :no_such_machine(machine) => "there's no machine {machine}"
      :radio_input(machine) => "machine {machine}: an input is on the radio channel"
      :late(machine, reason) => "machine {machine}: {reason}"
    }
  }
}

pub type Network { radio: Radio, lockstep: Lockstep }
  claim @lockstep.done == @lockstep.piece_end and @lockstep.air.airtime == @radio.airtime
  claim every station in @lockstep.stations {
    station.role.radio == @radio
      and station.simulated() == @lockstep.piece_end
      and station.processor.outputs.is_empty()
  }

// Loads the machines, whose first instructions will all start on the cycle `start`.
pub fn Network.new(radio: Radio, machines: [Machine], start: Cycle = 0) -> Network
    fails BadNetwork {
  claim succeeds
    == (setup.is_allowed(radio, machines)
      and every machine in machines { instructions.decode(machine.program) succeeds })
  claim if fails reason { reason.is_true_of(radio, machines) }
  claim if succeeds {
    result.radio == radio
      and result.simulated() == nothing_yet
      and result.log().is_empty()
      and are_fresh(result.lockstep.stations, machines, radio, start)
      and result.lockstep.stations.size == machines.size
  }

  setup.check(radio, machines)
  var stations = List<Station>()
  for index, machine in machines {
    invariant stations.size == index and are_fresh(stations, machines, radio, start)
    invariant every i in 0..index { instructions.decode(machines[i].program) succeeds }

    station = Station.new(index, machine, radio, start) catch reason {
      fail :bad_program(index, reason)
    }

    stations.push(station)
  }

  Network { radio, lockstep: Lockstep.new(stations, radio.airtime) }
}

// Adds inputs for one machine, in any order, for cycles that haven't been simulated yet. If one is
// refused, none of them is added.
pub fn Network.add_inputs(edit self, machine: Int, inputs: [Input]) fails BadInputs {
  claim fails
    == (not (0 <= machine < @lockstep.stations.size)
      or any input in inputs { input.channel == @radio.channel or input.at <= @simulated() })
  claim if fails reason { reason.machine() == machine }
  claim @simulated() == (old self).simulated() and @log() == (old self).log()
  claim are_the_same(old @lockstep.stations, @lockstep.stations)
  claim every i, station in @lockstep.stations {
    before = (old @lockstep.stations)[i]
    if succeeds and i == machine {
      has_added(before.processor.inbox, station.processor.inbox, inputs)
    } else {
      identical(station, before)
    }
  }

  if not (0 <= machine < @lockstep.stations.size) { fail :no_such_machine(machine) }
  if @radio.is_used_by(inputs) { fail :radio_input(machine) }
  @lockstep.add_inputs(machine, inputs) catch reason { fail :late(machine, reason) }
}

// Simulates every cycle up to and including `last`.
pub fn Network.run_until(edit self, last: Cycle) -> NetworkReport {
  claim terminates
  claim @simulated() == max(last, (old self).simulated())

  // The log is all the reports' messages, and each is reported in the piece in which it leaves.
  claim @log() == (old self).log() + result.messages and tally.is_in_order(@log())
  claim leave_between(result.messages, @radio.airtime, (old self).simulated(), last)
  claim @logs_every_message() and @logs_truly()
  claim every station in @lockstep.stations { has_only_heard(station, @log()) }

  claim result.machines.size == @lockstep.stations.size
    and result.totals.size == @lockstep.stations.size
  claim every i, station in @lockstep.stations {
    has_reported_piece((old @lockstep.stations)[i], station, result.machines[i], last)
      and adds_up(result.totals[i], @log(), i)
      and result.totals[i].silent_slots == station.silent_slots(@simulated())
  }

  // Of what has been sent, it only keeps what's still on the air and each listener's 16.
  claim every it in @lockstep.air.sent {
    @lockstep.air.is_waiting(it) == (it.at <= @simulated() < it.at + @radio.airtime)
  }

  claim every station in @lockstep.stations {
    station.unread().size <= 16 and station.processor.outputs.is_empty()
  }

  piece_end = max(last, @lockstep.piece_end)
  messages = run_rounds(edit @lockstep, piece_end)
  machines = @lockstep.end_piece()
  totals = List.filled_by(machines.size, i => {
    Totals {
      ..@lockstep.tally.totals[i],
      silent_slots: @lockstep.stations[i].count_silent(piece_end),
    }
  })

  proof sends_are_on_the_air(self)
  proof log_is_true(self)
  NetworkReport { machines, messages, totals }
}

// Runs every machine up to and including the cycle `last`, and returns the messages that left the
// air.
fn run_rounds(edit lockstep: Lockstep, last: Cycle) -> List<Message> {
  proved require last >= lockstep.piece_end
  claim terminates
  claim lockstep.done == last and lockstep.piece_end == last
  claim lockstep.air.airtime == old lockstep.air.airtime
  claim lockstep.tally.log == old lockstep.tally.log + result
  claim leave_between(result, lockstep.air.airtime, old lockstep.done, last)
  claim are_the_same(old lockstep.stations, lockstep.stations)

  lockstep.start_piece(last)
  airtime = lockstep.air.airtime
  var messages = List<Message>(), stamp = lockstep.earliest_possible_stamp()
  while stamp <= last - airtime {
    invariant leave_between(messages, airtime, old lockstep.done, last)
      and lockstep.done >= old lockstep.done

    // Nothing that's still to be dealt with is before the round, or should have left the air yet.
    invariant lockstep.has_nothing_before(stamp) and stamp >= 0 and stamp + airtime > lockstep.done
    decreases last - stamp

    // This finds all that could collide with a message that has that stamp.
    lockstep.advance_listeners(stamp + airtime - 1)
    while lockstep.air.first_stamp() == stamp {
      invariant lockstep.tally.log == old lockstep.tally.log + messages
      decreases lockstep.air.size()

      messages.push(lockstep.deliver_first())
    }

    stamp = lockstep.earliest_possible_stamp()
  }

  lockstep.advance_listeners(last)
  messages
}
