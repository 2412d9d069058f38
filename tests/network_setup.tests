import punctual { BadInputs, BadNetwork, Input, LateInput, Machine, Network, Radio, Slot }
import ./factory { base, lathe, machines, press, radio }
import ./helpers { stamps }

fn verdict(settings: Radio, given: [Machine]) -> Text {
  _ = Network.new(settings, given) catch reason { return "{reason}" }
  "accepted"
}

fn with_lathe_slot(first: Int, length: Int) -> Text {
  var given = machines()
  given[lathe].slot = Slot { first, length }
  verdict(radio, given)
}

test with_lathe_slot {
  199, 100                         => "machines 0 and 1: their slots overlap"
  81, 20                           => "machines 0 and 1: their slots overlap"
  120, 20                          => "machines 0 and 1: their slots overlap"
  0, 1000                          => "machines 0 and 1: their slots overlap"
  901, 100                         => "machine 1: its slot doesn't lie within the frame"
  -1, 100                          => "machine 1: its slot doesn't lie within the frame"
  Int.max_value(), Int.max_value() => "machine 1: its slot doesn't lie within the frame"
  200, 19                          => "machine 1: its slot is shorter than the airtime"
  200, Int.min_value()             => "machine 1: its slot is shorter than the airtime"
  900, 100                         => "accepted"
  200, 20                          => "accepted"
  80, 20                           => "accepted"
}

fn with_sizes(frame: Int, airtime: Int, count: Size) -> Text {
  verdict(Radio { frame, airtime, channel: 9 }, List.filled(count, machines()[base]))
}

test with_sizes {
  1, 1, 1                       => "accepted"
  1, 1_000_000, 1               => "accepted"
  4_294_967_295, 1_000_000, 256 => "accepted"
  0, 20, 3                      => "the frame isn't from 1 to 4294967295 cycles"
  4_294_967_296, 20, 3          => "the frame isn't from 1 to 4294967295 cycles"
  1000, 0, 3                    => "the airtime isn't from 1 to 1000000 cycles"
  1000, 1_000_001, 3            => "the airtime isn't from 1 to 1000000 cycles"
  1000, 20, 0                   => "there are no machines"
  1000, 20, 257                 => "there are more than 256 machines"
}

test "a bad program is refused, with its machine and its reason" {
  var given = machines()
  given[lathe].program[8] = 0xff
  expect Network.new(radio, given) fails BadNetwork.bad_program(lathe, :unknown_opcode(1))
  expect verdict(radio, given) == "machine 1: instruction 1 has an unknown opcode"
}

test "no machine can be given an input on the radio channel, at the start or later" {
  machine = each(press, base)
  inputs = [Input { at: 5, channel: 0, value: 1 }, Input { at: 5, channel: 9, value: 1 }]
  var given = machines()
  given[machine].inputs.extend(inputs)
  expect verdict(radio, given) == "machine {machine}: an input is on the radio channel"

  var network = Network.new(radio, machines())
  expect network.add_inputs(machine, inputs) fails BadInputs.radio_input(machine)
}

fn batch_verdict(edit network: Network, machine: Int, inputs: [Input]) -> Text {
  network.add_inputs(machine, inputs) catch reason { return "{reason}" }
  "accepted"
}

test "a batch with one bad input is refused whole" {
  var network = Network.new(radio, machines("a: recv r1, 0 | send r1, 1 | jump a"))
  _ = network.run_until(123)
  good = Input { at: 500, channel: 0, value: 1 }
  expect batch_verdict(edit network, press, [good, Input { ..good, at: 123 }])
    == "machine 0: an input for cycle 123 is too late, since cycle 123 has been simulated"
  expect batch_verdict(edit network, press, [good, Input { ..good, channel: 9 }])
    == "machine 0: an input is on the radio channel"
  expect batch_verdict(edit network, 3, [good]) == "there's no machine 3"
  expect batch_verdict(edit network, -1, []) == "there's no machine -1"
  expect batch_verdict(edit network, press, [Input { ..good, at: 124 }]) == "accepted"
  expect stamps(network.run_until(999).machines[press]) == [128]
}

test "an input is late for a machine that's idle or has stopped, too" {
  var network = Network.new(radio, machines(base_source: each("halt", "recv r1, 0")))
  _ = network.run_until(99)
  input = Input { at: 99, channel: 0, value: 1 }
  expect network.add_inputs(base, [input]) fails BadInputs.late(base, LateInput {
    input,
    simulated: 99,
  })
}
