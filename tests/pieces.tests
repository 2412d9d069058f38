// Runs in pieces. inputs.tests has the inputs that are added between them.

import punctual { Network, Processor }
import ./factory
import ./helpers { program_of, stamps }

test "a piece stops at its last cycle, and the next carries on from there" {
  var processor = Processor.new(program_of("again: send r1, 0 | jump again"), [])
  first = processor.run_until(15)
  expect stamps(first) == [4, 10] and first.state == :running and first.cycle == 15
  expect processor.run_until(3).cycle == 15
  expect stamps(processor.run_until(16)) == [16]
}

test "a piece that ends by the start runs nothing, and reports the start as its cycle" {
  (start, last) = each((100, 0), (100, 99), (100, 100), (4_294_967_000, 2000))
  (source, sent) = each(
    ("send r1, 0 | halt", 4),
    ("budget 1, late | send r0, 9 | end | late: send r0, 0 | halt", 6),
  )

  var processor = Processor.new(program_of(source), [], start)
  var network = Network.new(factory.radio, factory.machines(source), start)
  for report in [processor.run_until(last), network.run_until(last).machines[factory.press]] {
    expect report.state == :running and report.cycle == start and report.executed == 0
  }

  expect stamps(processor.run_until(start + 100)) == [start + sent]
}
