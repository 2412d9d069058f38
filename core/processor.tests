// What callers can't reach: the parts of a processor that a network needs in order to run several
// in step, and the limit on a report, which is tried here at small sizes.

import ../tests/helpers { program_of }

fn next_event_after(source: Str, last: Cycle) -> Int {
  var processor = Processor.new(program_of(source), [Input { at: 70, channel: 1, value: 0 }])
  processor.advance(last)
  processor.next_event()
}

test next_event_after {
  "div r1, r1, 1", 0              => 12
  "sleep 50 | halt", 10           => 51
  "recv r1, 1 | halt", 10         => 70
  "budget 30, 0 | recv r1, 1", 10 => 31
  "recv r1, 0", 10                => no_end
  "halt", 10                      => no_end
}

expect Processor.new([], []).next_event() == 0

test "one report covers all the advances since the last" {
  program = program_of("a: budget 9, a | send r0, 1 | end | jump a")
  var stepped = Processor.new(program, []), whole = Processor.new(program, [])
  for last in 0..100 { stepped.advance(last) }
  expect stepped.run_until(100) == whole.run_until(100)
}

test "unread inputs are counted across batches, on one channel" {
  input = Input { at: 0, channel: 1, value: 0 }
  var processor = Processor.new(program_of("recv r1, 1 | halt"), List.filled(5, input))
  processor.add_inputs([input, Input { ..input, channel: 2 }])
  expect processor.inbox.count_unread(1) == 6
  processor.advance(10)
  expect processor.inbox.count_unread(1) == 5
}

// Says how a run with a small limit ends, and how many outputs and ended budgets it has by then.
fn limited_to(limit: Size, source: Str) -> Text {
  var processor = Processor.new(program_of(source), [])
  report = run_within(edit processor, 1 << 62, limit) catch _ {
    return "refused on {processor.core.now} with {processor.held()}"
  }

  "{report.state} with {report.outputs.size + report.budgets.size}"
}

test limited_to {
  0, "budget 1, 0 | halt"                          => "halted with 0"
  2, "a: send r0, 1 | jump a"                      => "refused on 12 with 2"
  2, "a: budget 0, a | halt"                       => "refused on 3 with 2"
  2, "budget 9, 0 | send r0, 1 | end | halt"       => "halted with 2"
  1, "budget 9, 0 | send r0, 1 | end | halt"       => "refused on 5 with 1"
  1, "send r0, 1 | budget 9, 0 | halt"             => "halted with 1"
  1, "send r0, 1 | recv r1, 0"                     => "running with 1"
  1, "send r0, 1 | send r0, 256"                   => "faulted(bad_channel) with 1"
  1, "send r0, 1 | end"                            => "faulted(no_budget) with 1"
  1, "budget 99, 0 | budget 1, 3 | sleep 5 | halt" => "halted with 1"
}

test "a trap that ends 256 budgets at once is refused before it ends any, unless they all fit" {
  source = "budget 765, done | deeper: budget 9999, 0 | jump deeper | done: halt"
  expect limited_to(256, source) == "halted with 256"
  expect limited_to(255, source) == "refused on 766 with 0"
}
