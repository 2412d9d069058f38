// What a network needs of a processor, in order to run several in step.

import ./assembler

fn load(source: Str, inputs: [Input] = []) -> Processor {
  Processor.new(assembler.assemble(source.replace("|", "\n")), inputs)
}

fn next_event_after(source: Str, last: Cycle) -> Int {
  var processor = load(source, [Input { at: 70, channel: 1, value: 0 }])
  processor.advance(last)
  processor.next_event()
}

test next_event_after {
  "div r1, r1, 1", 0              => 12
  "sleep 50 | halt", 10           => 51
  "recv r1, 1 | halt", 10         => 70
  "budget 30, 0 | recv r1, 1", 10 => 31
  "recv r1, 0", 10                => no_end
  "halt", 10                      => no_end
}

expect load("").next_event() == 0

test "one report covers all the advances since the last" {
  source = "a: budget 9, a | send r0, 1 | end | jump a"
  var stepped = load(source), whole = load(source)
  for last in 0..100 { stepped.advance(last) }
  expect stepped.run_until(100) == whole.run_until(100)
}

test "unread inputs are counted across batches, on one channel" {
  input = Input { at: 0, channel: 1, value: 0 }
  var processor = load("recv r1, 1 | halt", List.filled(5, input))
  processor.add_inputs([input, Input { ..input, channel: 2 }])
  expect processor.inbox.count_unread(1) == 6
  processor.advance(10)
  expect processor.inbox.count_unread(1) == 5
}
