// Firmware that loops for good mustn't make its caller's memory grow from one piece to the next.

import punctual { Processor }
import sim
import ./helpers { program_of }

const piece_length = 1000

// A piece has at most one event in each cycle, besides the 256 budgets that can be open. Each takes
// under 100 bytes, and a list that grows asks for up to four times what it ends up holding.
const piece_bytes = (piece_length + 256) * 100 * 4

table Line        | text: Str {
  long_budget     | "budget 2_000_000_000, again"
  long_deadline   | "deadline 2_000_000_000, again"
  short_budget    | "budget 600, again"
  passed_deadline | "deadline 0, again"
  end             | "end"
  send            | "send r1, 0"
  sleep           | "sleep 3"
  store           | "store r1, 0"
  call            | "call again"
}

// Whatever kept growing would sooner or later need a larger block than a piece can account for.
test "no piece of a long run asks for more memory than its own events need" (lines: List<Line>) {
  body = lines.first_items(4).map(line => line.text).join(" | ")
  var processor = Processor.new(program_of("again: {body} | jump again"), [])
  for piece in 1..=200 {
    bytes = sim.bytes_allocated(() => { _ = processor.run_until(piece * piece_length) })
    expect bytes <= piece_bytes
  }
}
