import punctual { Cycle, Input, LateInput, Output, Processor }
import ./helpers { lap, last_cycle, program_of, run, stamps }

const echo = "again: recv r1, 5 | send r1, 0 | jump again"

// A wrapping clock, or a count with too few bits, would take some of these for the past or for 0.
const distances: List<Int> = [
  1,
  lap / 2 - 1,
  lap / 2,
  lap / 2 + 1,
  3_000_000_000,
  lap - 1,
  lap,
  lap + 1,
  1 << 40,
  1 << 60,
]

fn input_at(at: Cycle, value: u32, channel: u8 = 5) -> Input { Input { at, channel, value } }

test "recv waits for its own channel, in one jump" {
  far = 1 << 50
  report = run(echo, inputs: [input_at(7, 1, channel: 6), input_at(far, 2)])
  expect report.outputs == [Output { at: far + 4, channel: 0, value: 2 }]
  expect report.executed == 3 and report.state == :running and report.cycle == last_cycle
}

test "inputs that are already waiting cost only the instruction" {
  expect stamps(run(echo, start: 100, inputs: [input_at(0, 1), input_at(3, 2)])) == [106, 114]
}

test "each input is read once, in order of time, with ties in the order given" (times: List<u8>) {
  inputs = List.filled_by(times.size, i => input_at(times[i] % 16 * 5, u32(i)))
  expected = inputs.sorted_by(input => (input.at, input.value))
  outputs = run(echo, inputs: inputs).outputs
  expect outputs.map(output => output.value) == expected.map(input => input.value)
  for i, output in outputs { expect output.at >= expected[i].at + 4 }
}

test "poll sees an input from the cycle that it arrives, and leaves it unread" {
  report = run("poll r1, 5 | poll r2, 5 | recv r3, 5 | poll r4, 5 | halt", inputs: [
    input_at(each(3, 4), 9),
  ])
  expect report.registers[1..5] == [0, 1, 9, 0]
}

test "poll tells an input that's to come from one that has arrived, however far away it is" {
  now = each(1 << 60, (1 << 60) + lap - 1)
  distance = each(distances)
  inputs = [input_at(now + distance, 1, channel: 5), input_at(now - distance, 2, channel: 6)]
  expect run("poll r1, 5 | halt", start: now - 2, inputs: inputs).registers[1] == 0
  expect run("poll r1, 6 | halt", start: now - 2, inputs: inputs).registers[1] == 1
}

test "inputs that are laps apart are read in order of time" {
  first = each(distances) + 100
  second = first + each(distances)
  report = run(echo, inputs: [input_at(second, 2), input_at(first, 1), input_at(50, 0)])
  expect report.outputs.map(output => output.value) == [0, 1, 2]
  expect stamps(report) == [54, first + 4, max(second + 4, first + 12)]
}

test "every channel's inputs are put in order, and kept apart from the others" {
  var inputs = List<Input>()
  for at in [300, 100, 200] {
    for channel in 0..256 {
      inputs.push(input_at(at, u32(at * 1000 + channel), u8(channel)))
    }
  }

  for channel in 0..256 {
    report = run("again: recv r1, {channel} | send r1, 0 | jump again", inputs: inputs)
    expect report.outputs.map(output => Int(output.value) - channel) == [100_000, 200_000, 300_000]
  }
}

test "a budget is a timeout for recv, and an input that comes too late isn't lost" {
  source = "deadline 50, timeout | recv r1, 5 | halt | timeout: recv r2, 5 | halt"
  expect run(source, inputs: [input_at(50, 9)]).registers[1..3] == [9, 0]
  expect run(source, inputs: [input_at(51, 9)]).registers[1..3] == [0, 9]
  expect run(source).budgets[0].outcome == :missed
}

test "there are 256 channels" {
  expect run(each("recv r1, 256", "poll r1, 256")).state == :faulted(:bad_channel)
  expect run("recv r1, 255 | halt", inputs: [input_at(0, 9, channel: 255)]).registers[1] == 9
}

test "an input can be added while recv is waiting for a later one" {
  var processor = Processor.new(program_of(echo), [input_at(900, 1)])
  expect processor.run_until(100).outputs.is_empty()
  processor.add_inputs([input_at(101, 2)])
  expect stamps(processor.run_until(1000)) == [105, 904]
}

test "an input for a cycle that's been simulated is refused, along with the rest of its batch" {
  var processor = Processor.new(program_of(echo), [])
  _ = processor.run_until(100)
  late = input_at(100, 2)
  expect processor.add_inputs([input_at(200, 1), late]) fails LateInput { simulated: 100, .. }
  expect processor.run_until(1000).outputs.is_empty()
  expect "{LateInput { input: late, simulated: 120 }}"
    == "an input for cycle 100 is too late, since cycle 120 has been simulated"
}

test "an input is too late exactly when its cycle has been simulated, however far away it is" {
  simulated = each(1 << 60, (1 << 60) + lap - 1)
  distance = each(distances)
  var processor = Processor.new(program_of(echo), [])
  _ = processor.run_until(simulated)
  expect processor.add_inputs([input_at(simulated - distance, 1)]) fails LateInput { .. }
  processor.add_inputs([input_at(simulated + distance, 2)])
  expect processor.run_until(last_cycle).outputs
    == [Output { at: simulated + distance + 4, channel: 0, value: 2 }]
}

test "asking for an earlier cycle doesn't let an input into the past" {
  var processor = Processor.new(program_of(echo), [])
  _ = processor.run_until(100)
  _ = processor.run_until(10)
  expect processor.add_inputs([input_at(50, 1)]) fails LateInput { simulated: 100, .. }
}

test "cycles before the start, and after a halt, count as simulated too" {
  var processor = Processor.new(program_of("recv r1, 0 | send r1, 1 | halt"), [], start: 1000)
  _ = processor.run_until(500)
  expect processor.add_inputs([input_at(500, 6, channel: 0)]) fails LateInput { simulated: 500, .. }
  processor.add_inputs([input_at(501, 7, channel: 0)])

  first = processor.run_until(2000)
  expect first.outputs == [Output { at: 1006, channel: 1, value: 7 }]
  expect first.state == :halted and first.cycle == 1007
  expect processor.add_inputs([input_at(2000, 8)]) fails LateInput { simulated: 2000, .. }
  processor.add_inputs([input_at(2001, 9)])

  second = processor.run_until(3000)
  expect second.state == :halted and second.cycle == 1007 and second.outputs.is_empty()
}

test "an input for cycle 0 is only late once that cycle has been simulated" {
  var processor = Processor.new(program_of(echo), [])
  processor.add_inputs([input_at(0, 1)])
  _ = processor.run_until(0)
  expect processor.add_inputs([input_at(0, 2)]) fails LateInput { simulated: 0, .. }
}
