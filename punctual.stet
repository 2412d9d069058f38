// A processor whose instructions can wait for an exact time, set nested deadlines and trap on the
// very cycle that one is missed. README.md describes its instruction set.

pub module

// This covers the modules below too, so no firmware, assembly or input can crash a caller.
must not panic

import ./core/assembler
import ./core/budgets
import ./core/clock
import ./core/datapath
import ./core/inbox
import ./core/instructions
import ./core/network
import ./core/processor
import ./core/setup
import ./core/tally
import ./core/trace { Trace }

pub type BadAssembly = assembler.BadAssembly
pub type BadProgram = instructions.BadProgram
pub type Budget = budgets.Budget
pub type Cycle = clock.Cycle
pub type Fault = datapath.Fault
pub type Input = inbox.Input
pub type LateInput = processor.LateInput
pub type Mistake = assembler.Mistake
pub type Offset = clock.Offset
pub type Outcome = budgets.Outcome
pub type Output = processor.Output
pub type Processor = processor.Processor
pub type Report = processor.Report
pub type State = processor.State
pub type TooLarge = processor.TooLarge

// Several machines on one shared radio.
pub type BadInputs = network.BadInputs
pub type BadNetwork = setup.BadNetwork
pub type Machine = setup.Machine
pub type Message = tally.Message
pub type Network = network.Network
pub type NetworkReport = network.NetworkReport
pub type Radio = setup.Radio
pub type Slot = setup.Slot
pub type Totals = tally.Totals

// A run whose last cycle is before its start. It would run nothing, and so look clean.
pub data EndsBeforeStart { until: Cycle, start: Cycle }

EndsBeforeStart is Shown {
  fn text(self) -> Text {
    "the run's last cycle, {@until}, is before its start, {@start}"
  }
}

// The most outputs and ended budgets that `run` reports, counted together. They take up to 1 GiB.
const max_events = 1 << 24

// Turns assembly into a program's bytes.
pub fn assemble(source: Str) -> List<u8> fails BadAssembly { assembler.assemble(source) }

// Runs a program from the cycle `start` until it stops, or up to and including the cycle `until`.
// The inputs can be in any order. If the report would be too large, use a Processor instead.
pub fn run(program: [u8], inputs: [Input], until: Cycle, start: Cycle = 0) -> Report
    fails BadProgram | EndsBeforeStart | TooLarge {
  claim if succeeds { processor.is_well_budgeted(result) }

  // No firmware can make a report larger than this.
  claim if succeeds { result.outputs.size + result.budgets.size <= 16_777_216 }
  claim if succeeds { result.open_budgets.size <= 256 }

  // A budget whose time had passed when it opened is never reported as met.
  claim if succeeds {
    every budget in result.budgets { budget.outcome is not :met or budget.opened < budget.wanted }
  }

  // A bad program is refused first, and then a last cycle that's before the start.
  claim (fails BadProgram) == (instructions.decode(program) fails)
  claim (fails EndsBeforeStart) == (instructions.decode(program) succeeds and until < start)
  claim if fails EndsBeforeStart(refusal) { refusal.until == until and refusal.start == start }

  // A report is about the cycles that were asked for, and covers all of them unless it stopped.
  claim if succeeds { start <= result.cycle <= until }
  claim if succeeds and result.state is :running { result.cycle == until }

  // It's only too large if a processor that was loaded in the same way would pass the limit.
  claim if fails TooLarge(refusal) and Processor.new(program, inputs, start) returns loaded {
    refusal.limit == 16_777_216
      and any stopped: Processor { processor.is_at_limit(loaded, stopped, 16_777_216, until) }
  }

  // The report comes from an unbroken series of steps, each of which kept the rules in trace.stet.
  claim if succeeds and instructions.decode(program) returns code {
    any history: Trace {
      history.start.now == start
        and history.start.offset == 0
        and history.start.pc == 0
        and history.start.executed == 0
        and history.is_run_of(code)
        and result.outputs == history.sent()
        and result.budgets == history.closed()
        and result.offset == history.end().offset
        and result.address == history.end().pc
        and result.executed == history.end().executed
        and result.registers == history.end().registers
        and history.reads_in_order(inputs)
    }
  }

  var machine = Processor.new(program, inputs, start)
  if until < start { fail EndsBeforeStart { until, start } }
  processor.run_within(edit machine, until, max_events)
}
