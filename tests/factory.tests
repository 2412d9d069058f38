// The network that most tests use. It has a press, a lathe, and a base that listens to them.

import punctual { Cycle, Machine, Network, NetworkReport, Radio, Slot }
import ./helpers { program_of }

pub const press = 0
pub const lathe = 1
pub const base = 2

pub const radio = Radio { frame: 1000, airtime: 20, channel: 9 }
pub const echo = "a: recv r1, 9 | send r1, 1 | jump a"

// Firmware that starts to send a value on one cycle of each frame. The stamp is 4 cycles later.
pub fn sender(cycle: Int, value: Int) -> Text {
  "set r1, 1000 | set r2, {value} | a: slot r1, {cycle} | send r2, 9 | jump a"
}

pub fn machines(
  press_source: Str = sender(100, 7),
  lathe_source: Str = sender(200, 8),
  base_source: Str = echo,
) -> List<Machine> {
  [
    Machine { program: program_of(press_source), slot: Slot { first: 100, length: 100 } },
    Machine { program: program_of(lathe_source), slot: Slot { first: 200, length: 100 } },
    Machine { program: program_of(base_source), listens: true },
  ]
}

pub fn run(given: [Machine], until: Cycle, start: Cycle = 0) -> NetworkReport {
  var network = Network.new(radio, given, start)
  network.run_until(until)
}

// Each message's stamp, with anything that went wrong with it.
pub fn summary(report: NetworkReport) -> Text {
  lines = report.messages.map(message => {
    var line = "{message.at}"
    if not message.is_in_slot { line.add(" out of slot") }
    if message.has_collided { line.add(" collided") }
    if not message.lost_by.is_empty() { line.add(" lost by {message.lost_by}") }
    line
  })

  lines.join(", ")
}
