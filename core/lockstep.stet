// The machines of a network and the air between them, partway through a run. The claims here say
// when it's safe to run a machine or deliver a message, and network.stet decides when to.

part lockstep_rules

import ./air { Air, Transmission }
import ./clock { Cycle, Simulated, nothing_yet }
import ./inbox { Input, has_added }
import ./processor { LateInput, Report, is_well_budgeted, no_end }
import ./setup { Airtime }
import ./station { Role, Station }
import ./tally { Message, Tally, are_machines }

pub type Lockstep {
  pub readonly stations: List<Station>,
  listeners: List<Size>,
  pub readonly air: Air,
  pub readonly tally: Tally,

  // The last cycle that will have been simulated once the latest piece has ended.
  pub readonly piece_end: Simulated = nothing_yet,

  // Every machine has done all that's due by this cycle, and no listener has gone past it.
  pub readonly done: ProofOnly<Simulated> = proof_only(nothing_yet),
}
  claim @done <= @piece_end
  claim @tally.totals.size == @stations.size and are_listeners(@listeners, @stations)
  claim every i, station in @stations { is_in_step(station, i, @air, @done, @piece_end) }
  claim every station in @stations { has_only_heard(station, @tally.log) }
  claim is_up_to_date(@air, @done, @piece_end)
    and every it in @air.sent { it.sender < @stations.size }
  claim is_logged(@air, @tally.log)
  claim every message in @tally.log {
    message.sender < @stations.size
      and message.is_in_slot == @stations[message.sender].role.is_in_slot(message.at)
  }

pub fn Lockstep.new(take stations: List<Station>, airtime: Airtime) -> Lockstep {
  proved require every i, station in stations {
    station.role.index == i and station.role.radio.airtime == airtime and station.is_fresh()
  }

  claim identical(result.stations, old stations) and result.tally.log.is_empty()

  var listeners = List<Size>()
  for index, station in stations {
    if station.listens { listeners.push(index) }
  }

  Lockstep { tally: Tally.new(stations.size), stations, listeners, air: Air.new(airtime) }
}

pub fn Lockstep.add_inputs(edit self, index: Size, inputs: [Input]) fails LateInput {
  proved require index < @stations.size and @stations[index].simulated() == @piece_end
  proved require every input in inputs { input.channel != @stations[index].role.radio.channel }
  claim fails == any input in inputs { input.at <= @piece_end }
  claim are_the_same(old @stations, @stations)
  claim every i, station in old @stations {
    if succeeds and i == index {
      has_added(station.processor.inbox, @stations[i].processor.inbox, inputs)
        and @stations[i].processor.outputs == station.processor.outputs
        and @stations[i].simulated() == @piece_end
    } else {
      identical(@stations[i], station)
    }
  }

  @stations[index].add_inputs(inputs)
}

// Nothing on the air can affect a machine that doesn't listen, so those run through the whole piece
// at its start.
pub fn Lockstep.start_piece(edit self, last: Cycle) {
  proved require last >= @piece_end
  claim terminates
  claim @piece_end == last
    and are_the_same(old @stations, @stations)
    and @air.airtime == old @air.airtime

  @piece_end = last
  for index in 0..@stations.size {
    invariant are_the_same(old @stations, @stations) and has_only_grown(old @air, @air, @done)
    invariant every i, station in @stations {
      is_in_step(station, i, @air, @done, if i < index { last } else { old @piece_end })
        and station.heard == (old @stations)[i].heard
    }

    invariant every it in @air.sent { it.sender < @stations.size }

    if not @stations[index].listens { @stations[index].advance(last, edit @air) }
  }

  proof later_sends_change_no_report(old @air, @air, @tally.log, @done)
}

pub fn Lockstep.earliest_possible_stamp(self) -> Int {
  claim terminates
  claim @has_nothing_before(result) and result >= 0 and result + @air.airtime > @done
  claim result == no_end or not @has_nothing_before(result + 1)

  var earliest: Int = @air.first_stamp() else no_end
  for index in @listeners { earliest = min(earliest, @stations[index].next_event) }

  earliest
}

// Runs the listeners up to and including the cycle `last`, by which no message can arrive.
pub fn Lockstep.advance_listeners(edit self, last: Cycle) {
  spec first = last + 1 - (old @air).airtime
  proved require @done <= last <= @piece_end and @has_nothing_before(first)
  claim terminates
  claim @done == last
    and are_the_same(old @stations, @stations)
    and @air.airtime == old @air.airtime

  for position, index in @listeners {
    invariant are_the_same(old @stations, @stations) and has_only_grown(old @air, @air, @done)
    invariant every it in @air.sent {
      it.sender < @stations.size and (@air.has_left(it) or it.at >= first)
    }

    invariant every i, station in @stations {
      station.role.index == i
        and station.agrees_with(@air)
        and station.heard == (old @stations)[i].heard
        and station.next_event >= (old @stations)[i].next_event
        and if station.role.listens {
          station.simulated() <= last
        } else {
          station.simulated() == @piece_end
        }
    }

    invariant every j in 0..position { @stations[@listeners[j]].next_event > last }

    if @stations[index].next_event <= last { @stations[index].advance(last, edit @air) }
  }

  proof later_sends_change_no_report(old @air, @air, @tally.log, @done)
  @done = proof_only(last)
}

// Takes the first message off the air, and gives it to the listeners unless it collided.
pub fn Lockstep.deliver_first(edit self) -> Message {
  proved require @air.first_stamp() is some(stamp)
    and stamp + @air.airtime == @done + 1
    and @done < @piece_end
  claim terminates
  claim result.at + @air.airtime == @done + 1
  claim @tally.log == old @tally.log + [result] and @air.size() == (old @air).size() - 1
  claim are_the_same(old @stations, @stations) and @air.airtime == old @air.airtime
  claim every i, station in @stations { is_delivered(result, (old @stations)[i], station) }

  (Transmission { at, sender, value }, has_collided) = @air.remove_first()
  is_in_slot = @stations[sender].is_in_slot(at, @air.airtime)
  var message = Message { sender, at, value, is_in_slot, has_collided }
  if not has_collided {
    broadcast(edit message, edit @stations, @listeners, @air.airtime)
  }

  @tally.count(message)
  message
}

// Gives a message to each listener but its sender, and notes those that lose it.
fn broadcast(
  edit message: Message,
  edit stations: List<Station>,
  listeners: [Size],
  airtime: Airtime,
) {
  spec arrival = (old message).at + airtime
  proved require not message.has_collided and message.lost_by.is_empty() and arrival <= 1 << 62
  proved require are_listeners(listeners, stations)
  proved require every i, station in stations {
    station.role.index == i
      and station.role.radio.airtime == airtime
      and (every input in station.heard { input.at < arrival })
      and if station.role.listens { station.simulated() < arrival <= station.next_event }
  }

  claim message == Message { ..old message, lost_by: message.lost_by }
  claim stations.size == old stations.size and are_machines(message.lost_by, stations.size)
  claim every i, station in stations { is_delivered(message, (old stations)[i], station) }

  for position, index in listeners {
    invariant are_machines(message.lost_by, listeners.get(position) else stations.size)
    invariant every i, station in stations {
      if i < (listeners.get(position) else stations.size) {
        is_delivered(message, (old stations)[i], station)
      } else {
        identical(station, (old stations)[i])
      }
    }

    if index == message.sender { continue }
    reception = stations[index].offer(message.at + airtime, message.value)
    if reception is :lost { message.lost_by.push(index) }
  }
}

// Ends the piece for every machine.
pub fn Lockstep.end_piece(edit self) -> List<Report> {
  proved require @done == @piece_end > nothing_yet
  claim terminates
  claim @stations.size == old @stations.size and result.size == @stations.size
  claim every i, station in @stations {
    has_reported((old @stations)[i], station, result[i], @piece_end)
  }

  var reports = List<Report>()
  for index in 0..@stations.size {
    invariant @stations.size == old @stations.size and reports.size == index
    invariant every i, station in @stations {
      if i < index {
        has_reported((old @stations)[i], station, reports[i], @piece_end)
      } else {
        identical(station, (old @stations)[i])
      }
    }

    reports.push(@stations[index].report(@piece_end))
  }

  reports
}
