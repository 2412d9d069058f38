// Times the processor on large runs, and fails if one of them gives a wrong answer.
import punctual { Input, Processor }
import random
import ./timing { check, measure }

const forever = 1 << 62

// Counts the primes below 65,536 with the sieve of Eratosthenes, 300 times over.
const sieve = """
  size = 65536
  again:   set r1, 0
  clear:   store r0, r1
           add r1, r1, 4
           blt r1, size, clear
           set r1, 2
           set r4, 0
  try:     loadb r2, r1
           bne r2, 0, next
           add r4, r4, 1
           add r3, r1, r1
  cross:   bge r3, size, next
           storeb r15, r3
           add r3, r3, r1
           jump cross
  next:    add r1, r1, 1
           set r15, 1
           blt r1, size, try
           add r5, r5, 1
           blt r5, 300, again
           halt
  """

// Sends a reading in each 10 ms frame, at 100 MHz.
const radio = """
           set r1, 1_000_000
  frame:   slot r1, 5000
           budget 999, frame
           budget 500, skip
           recv r2, 0
           end
           send r2, 0
  skip:    end
           jump frame
  """

const echo = "again: recv r1, 0\n send r1, 0\n jump again"

// Opens 256 budgets, which expire together, 40,000 times over.
const nest = """
  again:   budget 765, expired
  deeper:  budget 0x7fff_ffff, 0
           jump deeper
  expired: add r1, r1, 1
           blt r1, 40_000, again
           halt
  """

fn main() {
  measure("computing", "instructions", count_primes)
  measure("a day of radio frames", "instructions", run_for_a_day)
  measure("10 million inputs, out of order", "instructions", echo_shuffled_inputs)
  measure("a million replies, among a million inputs", "instructions", echo_replies)
  measure("10 million budgets, nested 256 deep", "instructions", expire_deep_nests)
  measure("the longest program", "instructions", run_longest_program)
}

fn count_primes() -> Int {
  report = punctual.run(punctual.assemble(sieve), [], forever)
  check(report.registers[4] == 6542)
  report.executed
}

// The clock wraps 2,011 times. Every tenth frame has no reading.
fn run_for_a_day() -> Int {
  var processor = Processor.new(punctual.assemble(radio), [])
  var sent = 0, executed = 0
  for second in 0..86_400 {
    frames = List.filled_by(90, i => (second * 100 + i + i / 9) * 1_000_000)
    processor.add_inputs(frames.map(at => Input { at: at + 5100, channel: 0, value: 1 }))
    report = processor.run_until((second + 1) * 100_000_000)
    check(report.outputs.all(output => output.at % 1_000_000 == 5105))
    sent += report.outputs.size
    executed = report.executed
  }

  check(sent == 86_400 * 90)
  executed
}

fn echo_shuffled_inputs() -> Int {
  var inputs = List.filled_by(10_000_000, i => Input { at: 1000 * i, channel: 0, value: u32(i) })
  var rng = random.new(1)
  rng.shuffle(edit inputs)
  report = punctual.run(punctual.assemble(echo), inputs, forever)
  check(report.outputs.size == inputs.size)
  for i, output in report.outputs { check(output.value == i) }

  report.executed
}

// Each reply is added just before its frame, when the rest of the timetable is already waiting.
fn echo_replies() -> Int {
  frames = 1_000_000
  timetable = List.filled_by(frames, i => Input { at: 1000 * i + 500, channel: 0, value: 1 })
  var processor = Processor.new(punctual.assemble(echo), timetable), executed = 0
  for frame in 0..frames {
    processor.add_inputs([Input { at: 1000 * frame + 100, channel: 0, value: 2 }])
    report = processor.run_until(1000 * frame + 999)
    check(report.outputs.map(output => output.value) == [2, 1])
    executed = report.executed
  }

  executed
}

fn expire_deep_nests() -> Int {
  report = punctual.run(punctual.assemble(nest), [], forever)
  check(report.budgets.count(budget => budget.outcome == :discarded) == 40_000 * 255)

  report.executed
}

fn run_longest_program() -> Int {
  source =
    List.filled_by(65_535, i => "line_{i}: jump line_{i + 1}\n").join("") + "line_65535: halt"
  report = punctual.run(punctual.assemble(source), [], forever)
  check(report.address == 65_535)
  report.executed
}
