// Firmware that loops for good mustn't make its caller's memory grow from one piece to the next.

import punctual { Machine, Network, Processor, Radio }
import sim
import ./helpers { program_of }

const piece_length = 1000

// A piece has at most one event in each cycle, besides the 256 budgets that can be open. Each takes
// under 100 bytes, and a list that grows asks for up to four times what it ends up holding.
const piece_bytes = (piece_length + 256) * 100 * 4

table Line        | text: Str {
  long_budget     | "budget 2_000_000_000, again"
  long_deadline   | "deadline 2_000_000_000, again"
  short_budget    | "budget 600, again"
  passed_deadline | "deadline 0, again"
  end             | "end"
  send            | "send r1, 0"
  sleep           | "sleep 3"
  store           | "store r1, 0"
  call            | "call again"
}

// Whatever kept growing would sooner or later need a larger block than a piece can account for.
test "no piece of a long run asks for more memory than its own events need" (lines: List<Line>) {
  body = lines.first_items(4).map(line => line.text).join(" | ")
  var processor = Processor.new(program_of("again: {body} | jump again"), [])
  for piece in 1..=200 {
    bytes = sim.bytes_allocated(() => { _ = processor.run_until(piece * piece_length) })
    expect bytes <= piece_bytes
  }
}

table Habit     | text: Str {
  floods        | "a: send r1, 9 | jump a"
  talks         | "a: sleep 30 | send r1, 9 | jump a"
  never_reads   | "recv r1, 0"
  reads_too_few | "a: sleep 100 | recv r1, 9 | jump a"
  answers       | "a: recv r1, 9 | send r1, 9 | jump a"
  stops         | "halt"
}

// A machine's own events take no more than they do alone. That leaves room for its messages too,
// since a `send` takes four cycles. The longer airtime keeps several pieces' messages on the air.
test "nor does a piece of a network's run, whatever its machines do with the radio" {
  radio = Radio { frame: 100, airtime: each(4, 3 * piece_length), channel: 9 }
  machines = [each(Habit.all), each(Habit.all)].map(habit => {
    Machine { program: program_of(habit.text), listens: true }
  })

  var network = Network.new(radio, machines)
  for piece in 1..=600 {
    bytes = sim.bytes_allocated(() => { _ = network.run_until(piece * piece_length) })
    expect bytes <= piece_bytes
  }
}
