// Long runs in pieces, with many inputs waiting. If a call's cost grows with how many there are,
// these go over the limit on a test's work, which is the same on any machine.

import punctual { Input, Output, Processor }
import random { Rng }
import ./helpers { last_cycle, program_of, stamps }

const echo = "again: recv r1, 0 | send r1, 0 | jump again"
const frames = 100_000
const frame_length = 1000

// Where an input that's added during the run falls among those that are waiting.
type Placing = first | last | either_end | anywhere | ever_earlier | tied

fn Placing.frame(self, current: Int, edit rng: Rng) -> Int {
  match self {
    :first => current
    :last => frames + current
    :either_end => if current % 2 == 0 { current } else { frames + current }
    :anywhere => current + rng.below(frames)
    :ever_earlier => 3 * frames - current
    :tied => frames
  }
}

test "a long run in pieces is quick and the same as in one go, wherever its inputs fall" {
  placing = each(Placing.all)
  var rng = random.new(1)
  var inputs =
    List.filled_by(frames, i => Input { at: frame_length * (i + 1), channel: 0, value: u32(i) })
  var processor = Processor.new(program_of(echo), inputs), outputs = List<Output>()
  for current in 0..frames {
    // Most batches have one input, and a few have hundreds.
    size = if rng.below(1000) == 0 { rng.below(1000) } else { 1 }
    batch = List.filled_by(size, i => {
      at = frame_length * placing.frame(current, edit rng)
      Input { at, channel: 0, value: u32(inputs.size + i) }
    })

    processor.add_inputs(batch)
    inputs.extend(batch)
    outputs.extend(processor.run_until(frame_length * (current + 1) - 1).outputs)
  }

  outputs.extend(processor.run_until(last_cycle).outputs)
  expect outputs == punctual.run(program_of(echo), inputs, last_cycle).outputs
  expect outputs.map(output => output.value)
    == inputs.sorted_by(input => (input.at, input.value)).map(input => input.value)
}

test "a reply can be added in each frame, ahead of a long timetable on the same channel" {
  timetable =
    List.filled_by(frames, i => Input { at: frame_length * i + 500, channel: 0, value: 1 })
  var processor = Processor.new(program_of(echo), timetable)
  for frame in 0..frames {
    start = frame_length * frame
    processor.add_inputs([Input { at: start + 100, channel: 0, value: 2 }])
    expect stamps(processor.run_until(start + frame_length - 1)) == [start + 104, start + 504]
  }
}
