// The runs that `run` refuses. bench/limit.stet has those that are too large.

import punctual { BadProgram, Cycle }
import ./helpers { run, stamps }

const always_late = "budget 1, late | send r0, 9 | end | late: halt"
const start = 4_294_967_000

fn ending_on(until: Cycle) -> Text {
  report = run(always_late, start, until) catch refusal { return "{refusal}" }
  "{report.state} with {report.budgets.map(budget => budget.outcome)}"
}

test ending_on {
  2000          => "the run's last cycle, 2000, is before its start, 4294967000"
  4_294_966_999 => "the run's last cycle, 4294966999, is before its start, 4294967000"
  4_294_967_000 => "running with []"
  4_294_969_000 => "halted with [missed]"
}

test "a bad program is refused first" {
  expect punctual.run([1, 0, 0], [], 2000, start) fails BadProgram.incomplete(0)
}

test "a long run is never too large if little happens in it" {
  report = run("sleep 4_000_000_000 | send r0, 1 | halt", until: 1 << 62)
  expect report.state == :halted and stamps(report) == [4_000_000_005]
}
