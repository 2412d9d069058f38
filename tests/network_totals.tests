import punctual { Network, Radio, Totals }
import ./factory { base, echo, lathe, machines, press, radio, run, sender, summary }
import ./helpers { last_cycle }

test "a good run only totals messages, even when the clocks wrap" {
  start = each(0, 4_294_967_000)
  expect run(machines(), until: start + 1999, start: start).totals
    == [Totals { messages: 2 }, Totals { messages: 2 }, Totals {}]
}

test "totals go on from piece to piece, and count a message once it has left the air" {
  var network = Network.new(radio, machines())
  expect [123, 124, 1123, 1124].map(last => network.run_until(last).totals[press].messages)
    == [0, 1, 1, 2]
}

test "messages that collide or are out of slot count against their senders" {
  expect run(machines(sender(170, 7), base_source: sender(185, 5)), until: 999).totals == [
    Totals { messages: 1, collided: 1 },
    Totals { messages: 1, collided: 1 },
    Totals { messages: 1, collided: 1, out_of_slot: 1 },
  ]
}

test "a message that starts a cycle before its slot leaves that silent" {
  expect run(machines(sender(95, 7), sender(250, 8)), until: 999).totals[press]
    == Totals { messages: 1, out_of_slot: 1, silent_slots: 1 }
}

test "a lost message counts against its listener, and a stopped machine's slots are silent" {
  (sleep, lost) = each((16_120, 0), (16_121, 1))
  given = machines(lathe_source: "halt", base_source: "sleep {sleep} | {echo}")
  expect run(given, until: 16_999).totals
    == [Totals { messages: 17 }, Totals { silent_slots: 17 }, Totals { lost }]
}

fn sleeping_after_each_send(cycles: Int) -> Totals {
  source = "set r1, 1000 | a: slot r1, 100 | send r1, 9 | sleep {cycles} | jump a"
  run(machines(source), until: 9999).totals[press]
}

test "firmware that's a cycle too slow skips every other slot" {
  expect sleeping_after_each_send(992) == Totals { messages: 10 }
  expect sleeping_after_each_send(993) == Totals { messages: 5, silent_slots: 5 }
}

// The press's slot is from 100 to 200.
fn silent_slots(source: Str, start: Int, until: Int) -> Int {
  run(machines(source), until, start).totals[press].silent_slots
}

test silent_slots {
  "halt", 0, 199                                        => 0
  "halt", 0, 200                                        => 1
  "halt", 100, 200                                      => 1
  "halt", 101, 1199                                     => 0
  "halt", 101, 1200                                     => 1
  "halt", 5000, 300                                     => 0
  sender(195, 7), 0, 200                                => 0
  sender(196, 7), 0, 200                                => 1
  "send r0, 9 | halt", 101, 1200                        => 1
  "sleep 100 | send r0, 9 | send r0, 9 | halt", 0, 1200 => 1
}

test "a message can be in a slot that began before the start" {
  alone = [machines("send r0, 9 | halt")[press]]
  (until, silent_slots) = each((1199, 0), (1200, 1))
  report = run(alone, until, start: 150)
  expect summary(report) == "154" and report.totals == [Totals { messages: 1, silent_slots }]
}

test "asking for an earlier cycle takes no silent slot back" {
  var network = Network.new(radio, machines("halt"))
  totals = network.run_until(5000).totals
  expect network.run_until(10).totals == totals
}

test "silent slots are counted in one jump" {
  given = machines("sleep 100 | send r0, 9 | halt", "halt")
  var network = Network.new(Radio { ..radio, airtime: 1 }, given)
  expect network.run_until(last_cycle).totals == [
    Totals { messages: 1, silent_slots: 4_611_686_018_427_387 },
    Totals { silent_slots: 4_611_686_018_427_388 },
    Totals {},
  ]
}
