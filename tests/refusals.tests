// The runs that `run` refuses. bench/limit.stet has those that are too large.

import punctual { BadProgram, Cycle, Network, Processor }
import ./factory
import ./helpers { program_of, run }

const always_late = "budget 1, late | send r0, 9 | end | late: halt"
const start = 4_294_967_000

fn ending_on(until: Cycle) -> Text {
  report = run(always_late, start, until) catch refusal { return "{refusal}" }
  "{report.state} with {report.budgets.map(budget => budget.outcome)}"
}

test ending_on {
  2000          => "the run's last cycle, 2000, is before its start, 4294967000"
  4_294_966_999 => "the run's last cycle, 4294966999, is before its start, 4294967000"
  4_294_967_000 => "running with []"
  4_294_969_000 => "halted with [missed]"
}

test "a bad program is refused first" {
  expect punctual.run([1, 0, 0], [], 2000, start) fails BadProgram.incomplete(0)
}

test "a piece that ends before the start runs nothing, and isn't refused" {
  var processor = Processor.new(program_of(always_late), [], start)
  var network = Network.new(factory.radio, factory.machines(always_late), start)
  for report in [processor.run_until(2000), network.run_until(2000).machines[factory.press]] {
    expect report.state == :running and report.cycle == start and report.executed == 0
  }
}
