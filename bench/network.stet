// Times large networks, and fails if one of them gives a wrong answer.
import punctual { Machine, Network, Radio, Slot, Totals }
import ./timing { check, measure }

const echo = "a: recv r1, 9\n send r1, 1\n jump a"

fn main() {
  measure("an hour of 20 machines and a base", "messages", run_for_an_hour)
  measure("256 machines that all hear each other", "messages", hear_everyone)
  measure("256 machines that flood the longest airtime", "messages", flood)
  measure("one listener that computes, among 255 that wait", "messages", compute_among_the_idle)
}

fn listener(source: Str) -> Machine {
  Machine { program: punctual.assemble(source), listens: true }
}

// At 100 MHz, in pieces of a second.
fn run_for_an_hour() -> Int {
  var machines = List.filled_by(20, i => {
    source = "set r1, 1000000\n a: slot r1, {50_000 * i + 10}\n send r1, 9\n jump a"
    Machine { program: punctual.assemble(source), slot: Slot { first: 50_000 * i, length: 50_000 } }
  })

  machines.push(listener(echo))
  var network = Network.new(Radio { frame: 1_000_000, airtime: 1000, channel: 9 }, machines)
  var outputs = 0, totals = List<Totals>()
  for second in 1..=3600 {
    report = network.run_until(second * 100_000_000 - 1)
    outputs += report.machines[20].outputs.size
    totals = report.totals
  }

  check(totals == List.filled(20, Totals { messages: 360_000 }) + [Totals {}])
  check(outputs == 7_200_000)
  outputs
}

// Each machine counts what it hears in r3, until a deadline tells it that its own slot has come.
fn hear_everyone() -> Int {
  frames = 100
  machines = List.filled_by(256, i => {
    source = """
              set r1, {100 * i + 10}
      frame:  deadline r1, speak
      hear:   recv r2, 9
              add r3, r3, 1
              jump hear
      speak:  send r3, 9
              add r1, r1, 25_600
              jump frame
      """

    Machine { ..listener(source), slot: Slot { first: 100 * i, length: 100 } }
  })

  var network = Network.new(Radio { frame: 25_600, airtime: 20, channel: 9 }, machines)
  report = network.run_until(frames * 25_600)
  check(report.totals.all(totals => totals == Totals { messages: frames }))
  check(report.machines.all(machine => machine.registers[3] == 255 * frames))
  report.messages.size
}

// Each machine sends on every 100th cycle from cycle 4, so 2.56 million messages are on the air.
fn flood() -> Int {
  machines = List.filled(256, listener("a: send r0, 9\n sleep 93\n jump a"))
  var network = Network.new(Radio { frame: 1, airtime: 1_000_000, channel: 9 }, machines)
  var collided = 0
  for piece in 1..=300 {
    collided += network.run_until(piece * 10_000).messages.count(message => message.has_collided)
  }

  check(collided == 256 * 20_000)
  collided
}

// This is the worst case for keeping listeners in step, since each instruction takes a round.
fn compute_among_the_idle() -> Int {
  var machines = List.filled(255, listener(echo))
  machines.push(listener("a: add r1, r1, 1\n blt r1, 1_000_000, a\n send r1, 9\n halt"))
  var network = Network.new(Radio { frame: 1, airtime: 1, channel: 9 }, machines)
  report = network.run_until(1 << 62)
  check(report.machines.all(machine => machine.registers[1] == 1_000_000))
  report.messages.size
}
