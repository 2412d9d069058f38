// What the tests share. factory.tests has the network that most of them use.

import punctual { Cycle, Input, Report }
import random { Rng }

pub const lap = 1 << 32
pub const last_cycle = 1 << 62

// Runs assembly in which a | separates the lines.
pub fn run(
  source: Str,
  start: Cycle = 0,
  until: Cycle = last_cycle,
  inputs: [Input] = [],
) -> Report {
  punctual.run(program_of(source), inputs, until, start)
}

pub fn program_of(source: Str) -> List<u8> { punctual.assemble(source.replace("|", "\n")) }

pub fn stamps(report: Report) -> List<Int> { report.outputs.map(output => output.at) }

// The report that one call would have given for the pieces so far, if there are any, and the next.
pub fn joined(so_far: Report?, piece: Report) -> Report {
  earlier = so_far else return piece
  Report {
    ..piece,
    outputs: earlier.outputs + piece.outputs,
    budgets: earlier.budgets + piece.budgets,
  }
}

pub fn pick<T: Copy>(edit rng: Rng, choices: [T]) -> T { choices[rng.below(choices.size)] }
