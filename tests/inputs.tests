import punctual { Cycle, Input, LateInput, Output, Processor }
import ./helpers { last_cycle, program_of, run, stamps }

const echo = "again: recv r1, 5 | send r1, 0 | jump again"

fn input_at(at: Cycle, value: u32, channel: u8 = 5) -> Input { Input { at, channel, value } }

test "recv waits for its own channel, in one jump" {
  far = 1 << 50
  report = run(echo, inputs: [input_at(7, 1, channel: 6), input_at(far, 2)])
  expect report.outputs == [Output { at: far + 4, channel: 0, value: 2 }]
  expect report.executed == 3 and report.state == :running and report.cycle == last_cycle
}

test "inputs that are already waiting cost only the instruction" {
  expect stamps(run(echo, start: 100, inputs: [input_at(0, 1), input_at(3, 2)])) == [106, 114]
}

test "each input is read once, in order of time, with ties in the order given" (times: List<u8>) {
  inputs = List.filled_by(times.size, i => input_at(times[i] % 16 * 5, u32(i)))
  expected = inputs.sorted_by(input => (input.at, input.value))
  outputs = run(echo, inputs: inputs).outputs
  expect outputs.map(output => output.value) == expected.map(input => input.value)
  for i, output in outputs { expect output.at >= expected[i].at + 4 }
}

test "poll sees an input from the cycle that it arrives, and leaves it unread" {
  report = run("poll r1, 5 | poll r2, 5 | recv r3, 5 | poll r4, 5 | halt", inputs: [
    input_at(each(3, 4), 9),
  ])
  expect report.registers[1..5] == [0, 1, 9, 0]
}

test "a budget is a timeout for recv, and an input that comes too late isn't lost" {
  source = "deadline 50, timeout | recv r1, 5 | halt | timeout: recv r2, 5 | halt"
  expect run(source, inputs: [input_at(50, 9)]).registers[1..3] == [9, 0]
  expect run(source, inputs: [input_at(51, 9)]).registers[1..3] == [0, 9]
  expect run(source).budgets[0].outcome == :missed
}

test "there are 256 channels" {
  expect run(each("recv r1, 256", "poll r1, 256")).state == :faulted(:bad_channel)
  expect run("recv r1, 255 | halt", inputs: [input_at(0, 9, channel: 255)]).registers[1] == 9
}

test "an input can be added while recv is waiting for a later one" {
  var processor = Processor.new(program_of(echo), [input_at(900, 1)])
  expect processor.run_until(100).outputs.is_empty()
  processor.add_inputs([input_at(101, 2)])
  expect stamps(processor.run_until(1000)) == [105, 904]
}

test "an input for a cycle that's been simulated is refused, along with the rest of its batch" {
  var processor = Processor.new(program_of(echo), [])
  _ = processor.run_until(100)
  late = input_at(100, 2)
  expect processor.add_inputs([input_at(200, 1), late]) fails LateInput { simulated: 100, .. }
  expect processor.run_until(1000).outputs.is_empty()
  expect "{LateInput { input: late, simulated: 120 }}"
    == "an input for cycle 100 is too late, since cycle 120 has been simulated"
}
