// The messages that have left the air, as they're reported, and what they add up to.

import ./air { Transmission, leaves_before }
import ./clock { Cycle }

// A message that has left the air, which it did one airtime after its stamp, `at`.
pub data Message {
  sender: Size,
  at: Cycle,
  value: u32,
  is_in_slot: Bool,
  has_collided: Bool,

  // The listeners that were too full to keep it, in the machines' order.
  lost_by: List<Size> = [],
}

// What one machine has done since the start.
pub data Totals {
  // Its messages that have left the air, and how many of those went wrong in each way.
  messages: Int = 0,
  collided: Int = 0,
  out_of_slot: Int = 0,

  // The messages of other machines that it was too full to keep.
  lost: Int = 0,

  // Its slots that began on or after the starting cycle, and ended with no message started in them.
  silent_slots: Int = 0,
}

internal spec fn Message.transmission(self) -> Transmission {
  Transmission { at: @at, sender: @sender, value: @value }
}

pub type Tally {
  // Silent slots are left at 0 here, since each machine's timetable counts them.
  pub readonly totals: List<Totals>,

  // Every message that has left the air since the start.
  pub readonly log: ProofOnly<List<Message>> = proof_only([]),
}
  claim is_in_order(@log)
  claim every machine, totals in @totals { adds_up(totals, @log, machine) }

  // A machine sends or loses at most one message in a cycle, so no total can overflow.
  claim every machine, totals in @totals {
    0 <= totals.collided <= totals.messages
      and 0 <= totals.out_of_slot <= totals.messages
      and if @log.last() is some(latest) {
        totals.messages <= latest.at + Int(machine <= latest.sender)
          and totals.lost <= latest.at + 1
      } else {
        totals.messages == 0 and totals.lost == 0
      }
  }

// They're by stamp and then in the machines' order, so none is there twice.
pub spec fn is_in_order(log: [Message]) -> Bool {
  every i in 0..log.size {
    every j in 0..i {
      log[j].at < log[i].at or (log[j].at == log[i].at and log[j].sender < log[i].sender)
    }
  }
}

pub spec fn adds_up(totals: Totals, log: [Message], machine: Int) -> Bool {
  totals.messages == log.count(it => it.sender == machine)
    and totals.collided == log.count(it => it.sender == machine and it.has_collided)
    and totals.out_of_slot == log.count(it => it.sender == machine and not it.is_in_slot)
    and totals.lost == log.count(it => it.is_lost_by(machine))
}

internal spec fn Message.is_lost_by(self, machine: Int) -> Bool {
  any loser in @lost_by { loser == machine }
}

// Each of these machines exists, and is listed once, in order.
pub spec fn are_machines(list: [Size], count: Int) -> Bool {
  every i, machine in list {
    machine < count and every j in 0..i { list[j] < machine }
  }
}

pub fn Tally.new(machine_count: Size) -> Tally {
  Tally { totals: List.filled(machine_count, Totals {}) }
}

pub fn Tally.count(edit self, message: Message) {
  proved require message.sender < @totals.size and are_machines(message.lost_by, @totals.size)
  proved require if @log.last() is some(latest) {
    leaves_before(latest.transmission(), message.transmission())
      and (message.lost_by.is_empty() or latest.at < message.at)
  }

  claim @log == old @log + [message] and @totals.size == old @totals.size

  edit own = @totals[message.sender]
  own.messages += 1
  own.collided += Int(message.has_collided)
  own.out_of_slot += Int(not message.is_in_slot)

  spec before = @totals
  for i, listener in message.lost_by {
    invariant @totals.size == before.size and every machine, totals in before {
      @totals[machine].lost == totals.lost + Int(any j in 0..i { message.lost_by[j] == machine })
        and @totals[machine] == Totals { ..totals, lost: @totals[machine].lost }
    }

    @totals[listener].lost += 1
  }

  @log = proof_only(@log + [message])
}
