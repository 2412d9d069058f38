// A slow, plain network to compare the real one with. It calls none of the package's code. Every
// machine counts every cycle, and each rule is worked out afresh from all that has been sent.

import punctual { Input, Machine, Message, NetworkReport, Radio, Totals }
import ./model { Model }

data Sent { sender: Int, at: Int, value: u32 }

pub fn run(radio: Radio, machines: [Machine], until: Int, start: Int) -> NetworkReport {
  var models = machines.map(machine => Model.new(machine.program, machine.inputs, start))
  var sent = List<Sent>(), messages = List<Message>()
  for cycle in start + 1..=until {
    for leaving in sent.filter(it => it.at + radio.airtime == cycle) {
      Sent { sender, at, value } = leaving
      has_collided = sent.any(other => other != leaving and (other.at - at).abs() < radio.airtime)
      is_in_slot =
        slots(radio, machines[sender], at, at).any(((from, to)) => from <= at and cycle <= to)

      // The machines are still as they were at the end of the cycle before.
      var lost_by = List<Size>()
      for i, machine in machines {
        if has_collided or i == sender or not machine.listens { continue }
        if models[i].report.state is not :running { continue }
        if models[i].unread.count(input => input.channel == radio.channel) < 16 {
          models[i].unread.push(Input { at: cycle, channel: radio.channel, value })
        } else {
          lost_by.push(i)
        }
      }

      messages.push(Message { sender, at, value, is_in_slot, has_collided, lost_by })
    }

    for i in 0..models.size {
      if models[i].report.state is not :running { continue }
      models[i].pass(1)
      if models[i].report.outputs.last() is some(output)
          and output.at == cycle
          and output.channel == radio.channel {
        sent.push(Sent { sender: i, at: cycle, value: output.value })
      }
    }
  }

  totals = List.filled_by(machines.size, i => Totals {
    messages: messages.count(it => it.sender == i),
    collided: messages.count(it => it.sender == i and it.has_collided),
    out_of_slot: messages.count(it => it.sender == i and not it.is_in_slot),
    lost: messages.count(it => it.lost_by.has(i)),
    silent_slots: slots(radio, machines[i], start, until).count(((from, to)) => {
      from >= start and to <= until and not sent.any(it => it.sender == i and from <= it.at < to)
    }),
  })

  NetworkReport { machines: models.map(it => it.finish()), messages, totals }
}

// The cycles on which a machine's slots begin and end, in all the frames that these cycles touch.
fn slots(radio: Radio, machine: Machine, first: Int, last: Int) -> List<(Int, Int)> {
  var found = List<(Int, Int)>()
  slot = machine.slot else return found
  for frame in first / radio.frame..=last / radio.frame {
    from = frame * radio.frame + slot.first
    found.push((from, from + slot.length))
  }

  found
}
