// Times runs that reach the limit on a one-call run's report, and fails if one of them gives a
// wrong answer. Each is in a function of its own, so that only one report is held at a time.
import punctual { Cycle, Processor }
import ./timing { check, measure }

const forever = 1 << 62
const limit = 16_777_216

const too_large =
  "the report would hold more than 16,777,216 outputs and ended budgets, so run it in pieces"

const sender = "a: send r0, 1\n jump a"
const trapper = "a: budget 0, a\n halt"
const late_sender = "a: budget 4, a\n send r0, 1\n jump a"

// This is the first firmware in README.md.
const radio = """
          set r1, 1000
  frame:  slot r1, 200
          budget 50, frame
          recv r2, 0
          send r2, 7
          end
          jump frame
  """

fn main() {
  measure("as many outputs as a report can hold", "events", fill_with_outputs)
  measure("as many budgets", "events", fill_with_budgets)
  measure("half as many of each", "events", fill_with_both)
  measure("one output more, from a processor", "events", pass_the_limit_in_one_piece)
  measure_refusal("one output more", sender, until: 100_663_300)
  measure_refusal("one budget more", trapper, until: limit + 1)
  measure_refusal("one more of either", late_sender, until: 41_943_045)
  measure_refusal("trapping for good", trapper, until: forever)
  measure_refusal("missing every frame for good", radio, until: forever)
}

fn fill_with_outputs() -> Int {
  report = punctual.run(punctual.assemble(sender), [], until: 100_663_299)
  check(report.outputs.size == limit and report.outputs.last()?.at == 100_663_294)
  report.outputs.size
}

fn fill_with_budgets() -> Int {
  report = punctual.run(punctual.assemble(trapper), [], until: limit)
  check(report.budgets.size == limit)
  report.budgets.size
}

fn fill_with_both() -> Int {
  report = punctual.run(punctual.assemble(late_sender), [], until: 41_943_044)
  check(report.outputs.size == limit / 2 and report.budgets.size == limit / 2)
  check(report.open_budgets.size == 1)
  report.outputs.size + report.budgets.size
}

fn pass_the_limit_in_one_piece() -> Int {
  var processor = Processor.new(punctual.assemble(sender), [])
  report = processor.run_until(100_663_300)
  check(report.outputs.size == limit + 1)
  report.outputs.size
}

fn measure_refusal(name: Str, source: Str, until: Cycle) {
  measure(name, "refusal", () => {
    check(is_too_large(source, until))
    1
  })
}

fn is_too_large(source: Str, until: Cycle) -> Bool {
  program = punctual.assemble(source)
  _ = punctual.run(program, [], until) catch refusal { return "{refusal}" == too_large }
  false
}
