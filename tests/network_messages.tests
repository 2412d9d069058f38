// When messages leave the air, and which are out of slot or collide.

import punctual { Machine, Message, Network, Output, Slot }
import ./factory { base, lathe, machines, press, radio, run, sender, summary }
import ./helpers { last_cycle, program_of }

test "machines that keep to their slots don't collide, even when the clocks wrap" {
  start = each(0, 4_294_967_000)
  good = Message { sender: press, at: 0, value: 7, is_in_slot: true, has_collided: false }
  expect run(machines(), until: start + 1999, start: start).messages == [
    Message { ..good, at: start + 104 },
    Message { ..good, at: start + 204, sender: lathe, value: 8 },
    Message { ..good, at: start + 1104 },
    Message { ..good, at: start + 1204, sender: lathe, value: 8 },
  ]
}

test "a message is reported once, in the piece in which it leaves the air" {
  var network = Network.new(radio, machines())
  first = network.run_until(123)
  expect first.machines[press].outputs == [Output { at: 104, channel: 9, value: 7 }]
  expect first.messages.is_empty()
  second = network.run_until(124)
  expect second.machines[press].outputs.is_empty() and summary(second) == "104"
  expect summary(network.run_until(124)) == "" and summary(network.run_until(50)) == ""
  expect summary(network.run_until(999)) == "204"
}

fn summary_for_cycles(press_cycle: Int, lathe_cycle: Int) -> Text {
  summary(run(machines(sender(press_cycle, 7), sender(lathe_cycle, 8)), until: 999))
}

test summary_for_cycles {
  176, 196 => "180, 200"
  177, 196 => "181 out of slot collided, 200 collided"
  177, 250 => "181 out of slot, 254"
  95, 250  => "99 out of slot, 254"
  96, 250  => "100, 254"
}

test "a message can collide with one on each side of it" {
  report = run(machines(sender(170, 7), base_source: sender(185, 5)), until: 999)
  expect summary(report) == "174 collided, 189 out of slot collided, 204 collided"
}

test "a machine's messages collide with each other, and stay on the air when it stops" {
  report = run(machines("sleep 100 | send r0, 9 | send r0, 9 | halt", "halt"), until: 999)
  expect summary(report) == "105 collided, 109 collided"
}

test "messages with one stamp are in the machines' order" {
  report = run(machines(sender(150, 3), sender(150, 2), sender(150, 1)), until: 999)
  expect report.messages.map(message => message.sender) == [press, lathe, base]
}

test "other channels stay private" {
  report = run(machines("send r0, 8 | send r0, 10 | halt", "recv r1, 8 | send r1, 9"), until: 999)
  expect report.messages.is_empty() and report.machines[press].outputs.size == 2
}

test "a message that spans two slots is out of slot, even if they touch" {
  program = program_of("sleep 990 | send r0, 9 | halt")
  machine = Machine { program, slot: Slot { first: 0, length: 1000 } }
  expect summary(run([machine], until: 2000)) == "995 out of slot"
}

test "a message that would leave after the last possible cycle isn't reported" {
  given = machines("send r0, 9 | halt", "halt")
  expect run(given, until: last_cycle, start: last_cycle - 24).messages.size == 1
  expect run(given, until: last_cycle, start: last_cycle - 23).messages.is_empty()
}
