// Times runs that reach the limit on a one-call run's report, and fails if one of them gives a
// wrong answer. Each is in a function of its own, so that only one report is held at a time.
import punctual { Cycle, Processor }

const forever = 1 << 62
const limit = 16_777_216

const too_large =
  "the report would hold more than 16,777,216 outputs and ended budgets, so run it in pieces"

const sender = "a: send r0, 1\n jump a"
const trapper = "a: budget 0, a\n halt"
const late_sender = "a: budget 4, a\n send r0, 1\n jump a"

// This is the first firmware in README.md.
const radio = """
          set r1, 1000
  frame:  slot r1, 200
          budget 50, frame
          recv r2, 0
          send r2, 7
          end
          jump frame
  """

data WrongAnswer { name: Text }

fn main() {
  measure("as many outputs as a report can hold", fill_with_outputs)
  measure("as many budgets", fill_with_budgets)
  measure("half as many of each", fill_with_both)
  measure("one output more", () => is_too_large(sender, until: 100_663_300))
  measure("one budget more", () => is_too_large(trapper, until: limit + 1))
  measure("one more of either", () => is_too_large(late_sender, until: 41_943_045))
  measure("one output more, from a processor", pass_the_limit_in_one_piece)
  measure("trapping for good", () => is_too_large(trapper, until: forever))
  measure("missing every frame for good", () => is_too_large(radio, until: forever))
}

// The job returns whether its answer was right.
fn measure<E>(name: Str, job: fn() -> Bool fails E) fails E | WrongAnswer {
  start = Clock.monotonic()
  if not job() { fail WrongAnswer { name } }
  time = Clock.monotonic() - start
  Console.print("{name}: {time.ms()} ms")
}

fn fill_with_outputs() -> Bool {
  report = punctual.run(punctual.assemble(sender), [], until: 100_663_299)
  report.outputs.size == limit and report.outputs.last()?.at == 100_663_294
}

fn fill_with_budgets() -> Bool {
  punctual.run(punctual.assemble(trapper), [], until: limit).budgets.size == limit
}

fn fill_with_both() -> Bool {
  report = punctual.run(punctual.assemble(late_sender), [], until: 41_943_044)
  (report.outputs.size, report.budgets.size, report.open_budgets.size) == (8_388_608, 8_388_608, 1)
}

fn pass_the_limit_in_one_piece() -> Bool {
  var processor = Processor.new(punctual.assemble(sender), [])
  processor.run_until(100_663_300).outputs.size == limit + 1
}

fn is_too_large(source: Str, until: Cycle) -> Bool {
  program = punctual.assemble(source)
  _ = punctual.run(program, [], until) catch refusal { return "{refusal}" == too_large }
  false
}
