// Two machines share a radio, and each has 200 cycles of every frame of 1,000. They run the same
// firmware for three frames, during which their 32-bit clocks wrap. A base station listens to them.
import punctual { Budget, Input, Machine, Message, Network, Output, Radio, Report, Slot, Totals }

const firmware: Str = embed "vibration.asm"

// This is the start of a frame, 1,296 cycles before the wrap. Times are printed from here.
const start = 4_294_966_000

const radio = Radio { frame: 1000, airtime: 20, channel: 9 }
const setup: u8 = 0
const sensor: u8 = 1
const lamp: u8 = 1
const display: u8 = 2

const names: List<Text> = ["press", "lathe", "base station"]

fn main() {
  machines = [
    // The press has a good frame, then one with too large a reading, and then one with none.
    monitor(slot: 100, readings: [(120, 49), (1110, 90_000)]),

    // In the lathe's second frame, the reading is both large and late.
    monitor(slot: 300, readings: [(0, 144), (1390, 900), (2350, 16)]),
    base_station(),
  ]

  var network = Network.new(radio, machines, start)
  report = network.run_until(start + 3000)
  for i, machine in machines { print_machine(names[i], machine.slot, report.machines[i]) }

  Console.print("The radio carried {report.messages.size} messages.")
  print_events(report.messages.map(message_event))
  for i, totals in report.totals { Console.print("The {names[i]}'s totals: {describe(totals)}") }
}

fn monitor(slot: u32, readings: [(u16, u32)]) -> Machine {
  var inputs = readings.map(((at, value)) => Input { at: start + Int(at), channel: sensor, value })
  inputs.push(Input { at: start, channel: setup, value: slot })
  Machine { program: punctual.assemble(firmware), inputs, slot: Slot { first: slot, length: 200 } }
}

fn base_station() -> Machine {
  source = """
    next:   recv r1, {radio.channel}
            send r1, {display}
            jump next
    """

  Machine { program: punctual.assemble(source), listens: true }
}

fn print_machine(name: Str, slot: Slot?, report: Report) {
  Console.print(
    if slot is some(Slot { first, length }) {
      "The {name} has cycles {first} to {first + length} of each frame."
    } else {
      "The {name} only listens."
    }
  )

  print_events(report.budgets.map(budget_event) + report.outputs.map(output_event))
  Console.print("It ran {report.executed} instructions in {report.cycle - start} cycles.\n")
}

fn print_events(events: [(Int, Text)]) {
  for (at, event) in events.sorted_by(event => event.0) {
    Console.print("{"{at - start}".pad_start(6)}  {event}")
  }
}

fn budget_event(budget: Budget) -> (Int, Text) {
  name = if budget.depth == 0 { "slot" } else { "  budget at {budget.address}" }
  outcome: Text = match budget.outcome {
    :met => "met, with {budget.slack} cycles to spare"
    :missed => "missed, so its handler runs"
    :discarded => "discarded, though it wanted until {budget.wanted - start}"
    :open => "still open"
  }

  (budget.deadline - budget.slack, "{name}: {outcome}")
}

fn output_event(output: Output) -> (Int, Text) {
  if output.channel == lamp { return (output.at, "lamp on") }
  if output.channel == display { return (output.at, "display shows {output.value}") }
  (output.at, "  radio sends {output.value}")
}

fn message_event(message: Message) -> (Int, Text) {
  timing = if message.is_in_slot { "in slot" } else { "out of slot" }
  fate = if message.has_collided { ", collided" } else { "" }
  (message.at, "{message.value} from the {names[message.sender]}, {timing}{fate}")
}

fn describe(totals: Totals) -> Text {
  Totals { messages, collided, out_of_slot, lost, silent_slots } = totals
  "{messages} sent, {collided} collided, {out_of_slot} out of slot, {lost} lost, "
    + silent_slots.with_noun("silent slot", "silent slots")
}
