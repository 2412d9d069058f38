// Two machines share a radio, and each has 200 cycles of every frame of 1,000. They run the same
// firmware for three frames, during which their 32-bit clocks wrap.
import punctual { Budget, Input, Output }

const firmware: Str = embed "vibration.asm"

// This is the start of a frame, 1,296 cycles before the wrap. Times are printed from here.
const start = 4_294_966_000

const setup: u8 = 0
const sensor: u8 = 1
const radio: u8 = 0

fn main() {
  program = punctual.assemble(firmware)

  // The press has a good frame, then one with too large a reading, and then one with none.
  simulate_machine("press", program, slot: 100, readings: [(120, 49), (1110, 90_000)])

  // In the lathe's second frame, the reading is both large and late.
  simulate_machine("lathe", program, slot: 300, readings: [(0, 144), (1390, 900), (2350, 16)])
}

fn simulate_machine(name: Str, program: [u8], slot: u32, readings: [(u16, u32)]) {
  var inputs = readings.map(((at, value)) => Input { at: start + Int(at), channel: sensor, value })
  inputs.push(Input { at: start, channel: setup, value: slot })
  report = punctual.run(program, inputs, until: start + 3000, start: start)

  Console.print("The {name} has cycles {slot} to {slot + 200} of each frame.")
  events = report.budgets.map(budget_event) + report.outputs.map(output_event)
  for (at, event) in events.sorted_by(event => event.0) {
    Console.print("{"{at - start}".pad_start(6)}  {event}")
  }

  Console.print("It ran {report.executed} instructions in {report.cycle - start} cycles.\n")
}

fn budget_event(budget: Budget) -> (Int, Text) {
  name = if budget.depth == 0 { "slot" } else { "  budget at {budget.address}" }
  outcome: Text = match budget.outcome {
    :met => "met, with {budget.slack} cycles to spare"
    :missed => "missed, so its handler runs"
    :discarded => "discarded, though it wanted until {budget.wanted - start}"
    :open => "still open"
  }

  (budget.deadline - budget.slack, "{name}: {outcome}")
}

fn output_event(output: Output) -> (Int, Text) {
  (output.at, if output.channel == radio { "  radio sends {output.value}" } else { "lamp on" })
}
