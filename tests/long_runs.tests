// Random firmware whose waits, budgets and inputs are laps apart, and whose clock moves by up to
// half a lap, compared with the model.

import punctual { Input, LateInput, Processor, Report }
import random { Rng }
import ./helpers { joined, lap, last_cycle, pick, program_of }
import ./model

const starts: List<Int> = [0, lap - 5, (1 << 40) - 2 * lap, 1 << 55, last_cycle - 3 * lap]

// Some of these differ only in their top bit.
const channels: List<u8> = [0, 127, 128, 255]

// The inputs, and the run that the model made of them, which ended on the cycle `until`.
type Trial { source: Text, inputs: List<Input>, start: Int, until: Int, expected: Report }

// Most lengths are close to a quarter of a lap, a half or the like, so that events often coincide.
fn length(edit rng: Rng) -> Int {
  if rng.below(6) == 0 { return rng.below(lap) }
  (rng.below(4) * (lap / 4) + rng.below(24) - 8).floor_mod(lap)
}

// Returns a cycle that's near another, or laps before or after it, or very far from it.
fn cycle_around(edit rng: Rng, cycle: Int) -> Int {
  laps = if rng.below(4) == 0 { 1 << rng.below(29) } else { rng.below(4) }
  distance = laps * lap + length(edit rng)
  (if rng.below(5) == 0 { cycle - distance } else { cycle + distance }).clamp(0, last_cycle)
}

// A few instructions, which only fault if a move goes too far. The next piece has the label `next`.
fn piece(edit rng: Rng, next: Str, depth: Int) -> Text {
  span = length(edit rng)
  channel = pick(edit rng, channels)
  match rng.below(if depth < 4 { 16 } else { 8 }) {
    0 => "sleep {span}"
    1 => "until {span}, {next} | send r0, 1"
    2 => "time r1 | until r1 + {span}, {next} | send r1, 2"
    3 => "set r2, {max(span, 1)} | slot r2, {rng.below(max(span, 1))}"
    4 => "poll r3, {channel} | send r3, 3"
    5 | 6 => "recv r4, {channel} | send r4, {channel}"
    // The last move is undone first, or most runs would soon go too far.
    7 => "sub r6, r0, r6 | adjust r6 | set r6, {span} | adjust r6"
    else => {
      // Half of the spans would be negative as a budget's length, so most are brought into range.
      opening = match rng.below(6) {
        0 | 1 => "deadline {span}"
        2 => "budget r0 + {span}"
        else => "budget {span % (lap / 2)}"
      }

      body = pieces(edit rng, "{next}_", 1 + rng.below(2), depth + 1)
      "{opening}, {next} | {body} | slack r5 | send r5, 5 | end"
    }
  }
}

fn pieces(edit rng: Rng, prefix: Str, count: Int, depth: Int) -> Text {
  var lines = List<Text>()
  for i in 0..count {
    lines.push(piece(edit rng, "{prefix}{i}", depth) + " | {prefix}{i}:")
  }

  lines.join(" | ")
}

fn new_trial(edit rng: Rng) -> Trial {
  start = pick(edit rng, starts)
  source = pieces(edit rng, "label", 2 + rng.below(5), depth: 0) + " | jump 0"
  inputs = List.filled_by(rng.below(32), i => {
    Input { at: cycle_around(edit rng, start), channel: pick(edit rng, channels), value: u32(i) }
  })

  expected = model.run_in_leaps(program_of(source), inputs, last_cycle, start, max_leaps: 300)
  Trial { source, inputs, start, until: expected.cycle, expected }
}

test "a run that lasts for laps gives the model's report" (seed: u64) {
  var rng = random.new(seed)
  for _ in 0..10 {
    Trial { source, inputs, start, until, expected } = new_trial(edit rng)
    expect (source, punctual.run(program_of(source), inputs, until, start)) == (source, expected)
  }
}

test "so does one in pieces, whose inputs come in batches and whose late ones are refused" (
  seed: u64,
) {
  var rng = random.new(seed)
  for _ in 0..10 {
    Trial { source, inputs, start, until, expected } = new_trial(edit rng)
    var processor = Processor.new(program_of(source), [], start)
    var so_far: Report? = none, done = -1, given = -1
    for _ in 0..8 {
      // This may be before the start, or in the part that's been simulated.
      last = min(cycle_around(edit rng, max(done, start)), until)
      give_until = max(max(given, last), cycle_around(edit rng, last))
      processor.add_inputs(inputs.filter(input => given < input.at <= give_until))
      report = processor.run_until(last)
      so_far = joined(so_far, report)
      (done, given) = (max(done, last), give_until)
      expect report.cycle == max(done, start)

      late = Input { at: min(cycle_around(edit rng, start), done), channel: 0, value: 99 }
      expect processor.add_inputs([late]) fails LateInput { .. }
    }

    processor.add_inputs(inputs.filter(input => input.at > given))
    expect (source, joined(so_far, processor.run_until(until))) == (source, expected)
  }
}

// The tests above would show little if their firmware never got far.
test "long runs last for laps, read inputs, move clocks, and end long budgets in every way" {
  var rng = random.new(1), seen = Map<Text, Int>()
  for _ in 0..200 {
    Trial { start, until, expected, .. } = new_trial(edit rng)
    if until - start > 2 * lap { seen.increment("laps") }
    if expected.outputs.any(output => output.channel >= 128) { seen.increment("inputs") }
    if expected.offset > lap / 8 { seen.increment("far ahead") }
    if expected.offset < -lap / 8 { seen.increment("far behind") }
    for budget in expected.budgets {
      if budget.deadline - budget.opened > lap / 4 { seen.increment(budget.outcome.name) }
      if budget.wanted < budget.opened { seen.increment("already over") }
    }
  }

  expect seen.size == 8 and seen.all((_, count) => count >= 20)
}
