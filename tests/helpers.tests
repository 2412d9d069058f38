import punctual { Cycle, Input, Report }

pub const last_cycle = 1 << 62

// Runs assembly in which a | separates the lines.
pub fn run(
  source: Str,
  start: Cycle = 0,
  until: Cycle = last_cycle,
  inputs: [Input] = [],
) -> Report {
  punctual.run(program_of(source), inputs, until, start)
}

pub fn program_of(source: Str) -> List<u8> { punctual.assemble(source.replace("|", "\n")) }

pub fn stamps(report: Report) -> List<Int> { report.outputs.map(output => output.at) }
