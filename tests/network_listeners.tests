// Who hears a message, and when.

import punctual { Machine, Network, NetworkReport, Output, Radio }
import ./factory { base, echo, lathe, machines, press, radio, run, sender, summary }
import ./helpers { last_cycle, program_of, stamps }

test "the base hears each message as it leaves the air, even when the clocks wrap" {
  start = each(0, 4_294_967_000)
  outputs = run(machines(), until: start + 1999, start: start).machines[base].outputs
  expect outputs.map(output => (output.at - start, output.value))
    == [(128, 7), (228, 8), (1128, 7), (1228, 8)]
}

fn base_stamps(press_source: Str, lathe_source: Str) -> List<Int> {
  stamps(run(machines(press_source, lathe_source), until: 999).machines[base])
}

test "a message that's out of slot is heard, and one that collided isn't" {
  expect base_stamps(sender(176, 7), sender(196, 8)) == [204, 224]
  expect base_stamps(sender(177, 7), sender(196, 8)).is_empty()
  expect base_stamps(sender(177, 7), sender(250, 8)) == [205, 278]
  expect base_stamps("sleep 100 | send r0, 9 | send r0, 9 | halt", "halt").is_empty()
}

test "neither its sender nor a machine that doesn't listen hears a message" {
  report = run(machines("halt", echo, "send r0, 9 | {echo}"), until: 999)
  expect summary(report) == "4 out of slot"
  expect stamps(report.machines[lathe]).is_empty() and stamps(report.machines[base]) == [4]
}

fn ask_and_wait(budget: Int) -> NetworkReport {
  ask = "set r1, 1000 | slot r1, 100 | send r1, 9 | budget {budget}, late | recv r2, 9 | end"
  answer = "set r1, 1000 | recv r2, 9 | add r2, r2, 1 | slot r1, 200 | send r2, 9 | halt"
  given = machines("{ask} | send r2, 1 | late: halt", answer)
  run(given.map(machine => Machine { ..machine, listens: true }), until: 999)
}

test "a reply can come on the last cycle of a budget" {
  report = ask_and_wait(120)
  expect report.messages.map(message => (message.at, message.value)) == [(104, 1000), (204, 1001)]
  expect report.machines[press].budgets.map(it => (it.outcome, it.slack)) == [(:met, 0)]
  expect report.machines[press].outputs.last() == Output { at: 229, channel: 1, value: 1001 }
}

test "a reply that takes a cycle too long misses the budget" {
  report = ask_and_wait(119).machines[press]
  expect report.budgets.map(it => (it.outcome, it.deadline)) == [(:missed, 224)]
  expect report.state == :halted and report.cycle == 225
}

test "a listener that reads on the cycle before a 17th message has room for it" {
  report = run(machines(lathe_source: "halt", base_source: "sleep 16120 | {echo}"), until: 16_999)
  expect report.machines[base].outputs.size == 17 and stamps(report.machines[base])[0] == 16_127
  expect report.messages.all(message => message.lost_by.is_empty())
}

test "one that reads a cycle later loses it, and another listener still gets it" {
  var given = machines(lathe_source: "halt", base_source: "sleep 16121 | {echo}")
  given.push(machines()[base])
  report = run(given, until: 16_999)
  expect report.machines[base].outputs.size == 16 and report.machines[3].outputs.size == 17
  expect report.messages.filter(it => not it.lost_by.is_empty()).map(it => (it.at, it.lost_by))
    == [(16_104, [base])]
}

test "a full listener doesn't lose a message that collided" {
  given = machines(lathe_source: "sleep 16105 | send r0, 9 | halt", base_source: "recv r1, 0")
  report = run(given, until: 17_999)
  expect report.messages[16..].map(it => (it.at, it.has_collided, it.lost_by))
    == [(16_104, true, []), (16_110, true, []), (17_104, false, [base])]
  expect report.totals[base].lost == 1
}

// The 17th message arrives on cycle 16,124.
fn is_lost_by_a_base_that_halts_on(cycle: Int) -> Bool {
  given = machines(lathe_source: "halt", base_source: "sleep {cycle - 2} | halt")
  run(given, until: 16_999).messages[16].lost_by == [base]
}

test is_lost_by_a_base_that_halts_on {
  16_123 => false
  16_124 => true
}

test "a poll sees a message on the cycle that it arrives, and no sooner" {
  cycle = each(123, 124)
  given = machines(base_source: "sleep {cycle - 3} | poll r1, 9 | halt")
  expect run(given, until: 999).machines[base].registers[1] == Int(cycle == 124)
}

test "an idle stretch is skipped in one jump, however short the airtime" {
  given = machines("sleep 100 | send r0, 9 | halt", "halt")
  var network = Network.new(Radio { ..radio, airtime: 1 }, given)
  expect network.run_until(last_cycle).machines[base].outputs
    == [Output { at: 110, channel: 1, value: 0 }]
}
