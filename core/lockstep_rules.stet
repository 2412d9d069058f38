// The definitions that the claims in lockstep.stet are written in. They're never compiled.

part of lockstep

spec fn are_listeners(listeners: [Size], stations: [Station]) -> Bool {
  are_machines(listeners, stations.size) and every i, station in stations {
    station.role.listens == any it in listeners { it == i }
  }
}

spec fn is_in_step(station: Station, index: Int, air: Air, done: Int, piece_end: Int) -> Bool {
  station.role.index == index
    and station.role.radio.airtime == air.airtime
    and station.agrees_with(air)
    and if station.role.listens {
      station.simulated() <= done < station.next_event
    } else {
      station.simulated() == piece_end
    }
}

// The messages that have left are those that were due to by `done`, and perhaps some that are due
// to on the next cycle.
spec fn is_up_to_date(air: Air, done: Int, piece_end: Int) -> Bool {
  (if air.latest is some(latest) { latest.at + air.airtime <= min(done + 1, piece_end) })
    and every it in air.sent { air.has_left(it) or it.at + air.airtime > done }
}

// The log has just the messages that have left the air, and says truly which of them collided.
pub spec fn is_logged(air: Air, log: [Message]) -> Bool {
  opaque
  air.latest == log.last()?.transmission()
    and (every message in log {
      air.sent.has(message.transmission())
        and air.has_left(message.transmission())
        and message.has_collided == air.is_overlapped(message.transmission())
    })
    and every it in air.sent {
      not air.has_left(it) or any message in log { message.transmission() == it }
    }
}

// The input that a message becomes for a machine that hears it.
pub spec fn is_arrival(input: Input, message: Message, role: Role) -> Bool {
  input.at == message.at + role.radio.airtime
    and input.channel == role.radio.channel
    and input.value == message.value
}

// Each input from the radio is another machine's message, which has left the air and didn't
// collide.
pub spec fn has_only_heard(station: Station, log: [Message]) -> Bool {
  every input in station.heard {
    station.role.listens and any message in log {
      is_arrival(input, message, station.role)
        and message.sender != station.role.index
        and not message.has_collided
    }
  }
}

// These are the same machines, with the same reports so far.
pub spec fn are_the_same(before: [Station], after: [Station]) -> Bool {
  after.size == before.size and every i, station in after {
    station.role == before[i].role and station.reported == before[i].reported
  }
}

// All that has happened to the air is that messages were added, with stamps after this cycle.
spec fn has_only_grown(before: Air, after: Air, cycle: Int) -> Bool {
  after.airtime == before.airtime
    and after.latest == before.latest
    and (every it in before.sent { after.sent.has(it) })
    and every it in after.sent { before.sent.has(it) or it.at > cycle }
}

// Once a message has left the air, nothing that's sent later can collide with it.
proof fn later_sends_change_no_report(before: Air, after: Air, log: [Message], done: Int) {
  require has_only_grown(before, after, done), is_logged(before, log)
  require if before.latest is some(latest) { latest.at + before.airtime <= done + 1 }
  claim is_logged(after, log)
}

// No message that's on the air, or that a listener has yet to send, is stamped before this cycle.
pub spec fn Lockstep.has_nothing_before(self, cycle: Int) -> Bool {
  (every it in @air.sent { @air.has_left(it) or it.at >= cycle })
    and every station in @stations { not station.role.listens or station.next_event >= cycle }
}

// The rule for who gets a message, going by each machine as it was at the end of the cycle before.
spec fn is_delivered(message: Message, before: Station, after: Station) -> Bool {
  arrives = not message.has_collided
    and before.role.listens
    and before.role.index != message.sender
    and before.processor.state is :running
  is_full = before.unread().size == 16
  message.is_lost_by(before.role.index) == (arrives and is_full)
    and has_heard(before, after, arrives and not is_full, message)
}

spec fn has_heard(before: Station, after: Station, is_heard: Bool, message: Message) -> Bool {
  if not is_heard { return identical(after, before) }
  after.heard.last() is some(input)
    and is_arrival(input, message, before.role)
    and after.heard == before.heard + [input]
    and after.unread() == before.unread() + [input]
    and after.role == before.role
    and after.reported == before.reported
    and after.processor.outputs == before.processor.outputs
    and after.simulated() == before.simulated()
    and after.next_event >= input.at
}

pub spec fn has_reported(before: Station, after: Station, report: Report, last: Int) -> Bool {
  after.reported == before.reported + report.outputs
    and after.outputs() == before.outputs()
    and after.processor.outputs.is_empty()
    and after.simulated() == last
    and after.role == before.role
    and after.heard == before.heard
    and is_well_budgeted(report)
    and (report.state is not :running or report.cycle >= last)
}
