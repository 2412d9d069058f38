// Random firmware on random networks, compared with the model and with each machine on its own.

import punctual { Input, Machine, Message, Network, NetworkReport, Radio, Slot }
import random { Rng }
import ./helpers { joined, lap, last_cycle, pick, program_of }
import ./network_model

const length = 600
const channel: u8 = 9

// At this scale a run lasts for over a lap, and its longest sleep still fits in 32 bits.
const long = 9_000_000

type Trial { radio: Radio, machines: List<Machine>, start: Int, until: Int }

// A few instructions, whose waits are in units of `scale` cycles. The next have the label `next`.
fn fragment(edit rng: Rng, frame: Int, scale: Int, next: Str) -> Text {
  span = scale * rng.below(30) + rng.below(2)
  match rng.below(18) {
    0 | 1 | 2 => "time r1 | send r1, {channel}"
    3 => "set r2, {frame} | slot r2, {rng.below(frame)} | send r3, {channel}"
    4 | 5 => "sleep {span}"
    6 => "sleep {15 * span}"
    7 => "recv r3, {channel} | send r3, 1"
    8 => "recv r3, {channel} | add r3, r3, 1 | send r3, {channel}"
    9 | 10 => "budget {span}, {next} | recv r3, {channel} | send r3, {channel} | end"
    11 => "poll r4, {channel} | send r4, 2"
    12 => "recv r3, 0 | send r3, {channel}"
    13 => "div r4, r3, 3"
    14 => "budget {span}, {next} | sleep {scale * rng.below(30)} | end"
    15 => "adjust {span - scale * rng.below(30)}"
    16 => "recv r3, {channel} | time r4 | sub r4, r3, r4 | adjust r4 + {rng.below(30)}"
    else => "add r5, r5, 1 | blt r5, {rng.below(40)}, {next} | {pick(edit rng, ["halt", "end"])}"
  }
}

// Times are multiplied by the scale, and at a scale of 1 the model can count them.
fn new_trial(edit rng: Rng, scale: Int = 1) -> Trial {
  span = length * scale
  start = pick(edit rng, [0, 17, lap - 90, 7 * lap - 200, last_cycle - span])
  airtime = pick(edit rng, [1, 1, 2, 4, 5, 9, 20]) * pick(edit rng, [1, min(scale, 50_000)])
  radio = Radio { frame: scale * (1 + rng.below(90)), airtime, channel }

  var machines = List<Machine>(), free = 0
  for _ in 0..1 + rng.below(4) {
    // Every loop waits, or a long run would take too long.
    var source = "sleep {scale - 1}"
    for i in 0..1 + rng.below(3) {
      source.add(" | {fragment(edit rng, radio.frame, scale, "next_{i}")} | next_{i}:")
    }

    slot = Slot { first: free + rng.below(3), length: airtime + scale * rng.below(25) }
    has_slot = slot.first + slot.length <= radio.frame
    if has_slot { free = slot.first + slot.length }
    machines.push(Machine {
      program: program_of(if rng.below(40) == 0 { "" } else { "{source} | jump 0" }),
      inputs: List.filled_by(rng.below(8), i => {
        Input { at: start + rng.below(span), channel: 0, value: u32(i) }
      }),
      slot: if has_slot { slot } else { none },
      listens: rng.below(4) > 0,
    })
  }

  Trial { radio, machines, start, until: start + span }
}

fn Trial.run(self) -> NetworkReport {
  var network = Network.new(@radio, @machines, @start)
  network.run_until(@until)
}

test "a network gives the same report as counting every cycle" (seed: u64) {
  var rng = random.new(seed)
  for _ in 0..10 {
    trial = new_trial(edit rng)
    expect trial.run() == network_model.run(trial.radio, trial.machines, trial.until, trial.start)
  }
}

test "each machine does what it would do alone, given the messages that it heard" (seed: u64) {
  var rng = random.new(seed)
  for _ in 0..10 {
    trial = new_trial(edit rng, scale: pick(edit rng, [1, 30_000, long]))
    report = trial.run()
    for i, machine in trial.machines {
      heard = report.messages
        .filter(it => machine.listens and it.sender != i)
        .filter(it => not it.has_collided and not it.lost_by.has(i))
        .map(it => Input { at: it.at + trial.radio.airtime, channel, value: it.value })
      expect report.machines[i]
        == punctual.run(machine.program, machine.inputs + heard, trial.until, trial.start)
    }
  }
}

fn joined_for_network(so_far: NetworkReport?, piece: NetworkReport) -> NetworkReport {
  earlier = so_far else return piece
  NetworkReport {
    machines: List.filled_by(
      earlier.machines.size,
      i => joined(earlier.machines[i], piece.machines[i]),
    ),
    messages: earlier.messages + piece.messages,
    totals: piece.totals,
  }
}

test "a network that's run in pieces, and told of its inputs late, is the same" (seed: u64) {
  var rng = random.new(seed)
  for _ in 0..10 {
    scale = pick(edit rng, [1, 1, long])
    trial = new_trial(edit rng, scale)
    longest = scale * pick(edit rng, [3, 30, 200])
    var network =
      Network.new(trial.radio, trial.machines.map(it => Machine { ..it, inputs: [] }), trial.start)
    var so_far: NetworkReport? = none, done = trial.start - 1
    while done < trial.until {
      // This may be before the start, or in the part that's been simulated.
      last = (done - scale + rng.below(longest + 2)).clamp(0, trial.until)
      for i, machine in trial.machines {
        network.add_inputs(i, machine.inputs.filter(input => done < input.at <= last))
      }

      piece = network.run_until(last)
      expect piece.messages.all(it => done < it.at + trial.radio.airtime <= last)
      done = max(done, last)
      so_far = joined_for_network(so_far, piece)
    }

    expect so_far == trial.run()
  }
}

test "the order of the machines only changes their numbers" (seed: u64) {
  var rng = random.new(seed)
  for _ in 0..10 {
    trial = new_trial(edit rng, scale: pick(edit rng, [1, 1, long]))
    var order = List.filled_by(trial.machines.size, i => Size(i))
    rng.shuffle(edit order)
    shuffled = Trial { ..trial, machines: order.map(i => trial.machines[i]) }.run()
    renumbered = shuffled.messages.map(it => {
      Message { ..it, sender: order[it.sender], lost_by: it.lost_by.map(i => order[i]).sorted() }
    })

    report = trial.run()
    expect shuffled.machines == order.map(i => report.machines[i])
    expect shuffled.totals == order.map(i => report.totals[i])
    expect renumbered.sorted_by(it => (it.at, it.sender)) == report.messages
  }
}

// The tests above would show little if their messages always collided, or nobody read them.
test "random networks reach every fate of a message, in short runs and long ones" {
  scale = each(1, long)
  var rng = random.new(1), seen = Map<Text, Int>()
  for _ in 0..200 {
    report = new_trial(edit rng, scale).run()
    if report.messages.any(it => it.is_in_slot) { seen.increment("in slot") }
    if report.totals.any(it => it.out_of_slot > 0) { seen.increment("out of slot") }
    if report.totals.any(it => it.collided > 0) { seen.increment("collided") }
    if report.totals.any(it => it.lost > 0) { seen.increment("lost") }
    if report.totals.any(it => it.silent_slots > 0) { seen.increment("silent") }
    if report.machines.any(it => it.outputs.any(out => out.channel == 1)) { seen.increment("read") }
    if report.machines.any(it => it.state is not :running) { seen.increment("stopped") }
    if report.machines.any(it => it.offset != 0 and not it.outputs.is_empty()) {
      seen.increment("moved")
    }
  }

  expect seen.size == 8 and seen.all((_, count) => count >= 10)
}
