import punctual { Input, Processor, Report, TooLarge }
import random { Rng }
import ../core/processor as core_processor { run_within }
import ./helpers { joined, lap, pick }
import ./model

const length = 400

// Some of these put a wrap, half a lap or the last possible cycle inside the run.
const starts: List<Int> = [0, lap / 2 - 90, lap - 5, lap - 90, 7 * lap - 200, (1 << 62) - length]

// D is a register to write, R one to read, N a small number, X any number, H one near half a
// lap, V any value, T a time near the run, C a channel, A an address in memory and L a label. A
// line is repeated to make it likelier.
const templates = """
  set D, V|add D, R, V|sub D, R, V|mul D, R, V|div D, R, V|rem D, R, V|and D, R, V|or D, R, V
  xor D, R, V|shl D, R, N|shr D, R, N|load D, A|loadb D, A|store R, A|storeb R, A
  jump L|call L|goto r15|beq R, V, L|bne R, V, L|blt R, V, L|bge R, V, L|halt
  send R, C|send R, C|send R, C|recv D, C|recv D, C|poll D, C|poll D, C
  time D|time D|sleep N|sleep N|until T, L|until T, L|until R + N, L|slot r5, N|slot r5, N
  slot R, N + 9|adjust N|adjust -N - N|adjust V|adjust r0 + H
  budget N, L|budget N, L|budget N, L|budget N, L|budget N + N + N, L|budget N + N + N, L
  budget R + N, L|budget R - N, L|budget R + X, L
  deadline T, L|deadline T, L|deadline R + N, L|end|end|end|slack D
  """

const values = "N|R|R + N|R - N|-N|r0 + X"

type Trial { source: Text, program: List<u8>, inputs: List<Input>, start: Int }

fn pick_template(edit rng: Rng, choices: Str) -> Text {
  pick(edit rng, choices.split_in(ascii_set("|\n")))
}

fn fill_in(edit rng: Rng, template: Str, start: Int, first: Int, size: Int) -> Text {
  var line = ""
  for letter in template.chars {
    line.add(match letter {
      'D' => "r{1 + rng.below(4)}"
      'R' => "r{rng.below(6)}"
      'N' => "{rng.below(36)}"
      'X' => "{rng.below(lap)}"
      'H' => "{lap / 2 - 3 + rng.below(7)}"
      'V' => fill_in(edit rng, pick_template(edit rng, values), start, first, size)
      'T' => "{(start + rng.below(length) + if rng.below(9) == 0 { lap / 2 } else { 0 }) % lap}"
      'C' => if rng.below(40) == 0 { "256" } else { "{rng.below(2)}" }
      'A' => if rng.below(9) == 0 { "{65_530 + rng.below(7)}" } else { "{rng.below(6)}" }
      'L' => "{first + rng.below(size)}"
      else => "{letter}"
    })
  }

  line
}

fn new_trial(edit rng: Rng) -> Trial {
  start = pick(edit rng, starts)
  size = 4 + rng.below(20)

  // Some firmware first opens nearly all the budgets that it can, or it would never reach the
  // limit.
  first = if rng.below(8) == 0 { 250 + rng.below(7) } else { 0 }
  var source = "deadline {(start + 300 + rng.below(length)) % lap}, {first}\n".repeat(first)
  source.add("set r5, 35\nbudget {rng.below(2 * length)}, {first + rng.below(size)}\n")
  for _ in 2..size {
    source.add(fill_in(edit rng, pick_template(edit rng, templates), start, first, size) + "\n")
  }

  if rng.below(8) > 0 { source.add("jump {first + 1}") }

  inputs = List.filled_by(rng.below(24), i => {
    Input { at: start + 5 * rng.below(length / 5), channel: u8(rng.below(2)), value: u32(i) }
  })

  Trial { program: punctual.assemble(source), source, inputs, start }
}

fn Trial.run(self) -> Report { punctual.run(@program, @inputs, @start + length, @start) }

test "skipping waits gives the same report as counting every cycle" (seed: u64) {
  var rng = random.new(seed)
  for _ in 0..20 {
    trial = new_trial(edit rng)
    expected = model.run(trial.program, trial.inputs, trial.start + length, trial.start)
    expect (trial.source, trial.run()) == (trial.source, expected)
  }
}

// This is what lets long_runs.tests trust the model's leaps.
test "the model gives the same report when it leaps" (seed: u64) {
  var rng = random.new(seed)
  for _ in 0..10 {
    Trial { program, inputs, start, .. } = new_trial(edit rng)
    expect model.run_in_leaps(program, inputs, start + length, start, max_leaps: length)
      == model.run(program, inputs, start + length, start)
  }
}

test "a run that's cut into pieces, and told of its inputs late, is the same" (seed: u64) {
  var rng = random.new(seed)
  for _ in 0..10 {
    trial = new_trial(edit rng)
    var processor = Processor.new(trial.program, [], trial.start)
    var so_far: Report? = none, done = trial.start - 1
    while done < trial.start + length {
      last = min(done + 1 + rng.below(30), trial.start + length)
      processor.add_inputs(trial.inputs.filter(input => done < input.at <= last))
      so_far = joined(so_far, processor.run_until(last))
      done = last
    }

    expect so_far == trial.run()
  }
}

// The limit is a small one here. bench/limit.stet tries the real one.
test "a run is refused exactly when its report would pass the limit, and is otherwise the same" (
  seed: u64,
) {
  var rng = random.new(seed)
  for _ in 0..10 {
    Trial { source, program, inputs, start } = new_trial(edit rng)
    until = start + rng.below(length + 1)
    expected = model.run(program, inputs, until, start)
    events = expected.outputs.size + expected.budgets.size
    for limit in [0, rng.below(events + 1), max(events - 1, 0), events, events + 1] {
      var processor = Processor.new(program, inputs, start)
      if events > limit {
        expect run_within(edit processor, until, limit) fails TooLarge { .. }
      } else {
        expect (source, run_within(edit processor, until, limit)) == (source, expected)
      }
    }
  }
}

test "any bytes are either refused or run as the model runs them" (
  seed: u64,
  noise: List<(u8, u8)>,
) {
  var rng = random.new(seed)
  trial = new_trial(edit rng)
  var program = trial.program
  for (at, byte) in noise.first_items(3) { program[at % program.size] = byte }
  until = trial.start + length
  report = punctual.run(program, trial.inputs, until, trial.start) catch _ { return }
  expect report == model.run(program, trial.inputs, until, trial.start)
}

// The tests above would show little if their firmware always faulted at once.
test "random firmware reaches every way for a budget or a run to end" {
  var rng = random.new(1), seen = Map<Text, Int>()
  for _ in 0..600 {
    report = new_trial(edit rng).run()
    seen.increment("{report.state}")
    for budget in report.budgets + report.open_budgets { seen.increment(budget.outcome.name) }
  }

  expect seen.size == punctual.Outcome.all.size + punctual.Fault.all.size + 2
  expect (seen.get("running") else 0) > 200
}
