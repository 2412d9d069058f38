import system { FakeLog, FakeStdout }

test "each machine sends inside its slot, or not at all" {
  var stdout = FakeStdout.new()
  code = with Console = edit stdout, Log = FakeLog.new() { main() }
  expect code == 0
  expect stdout.out.utf8_lossy().trim() == """
    The press has cycles 100 to 300 of each frame.
       121    budget at 5: met, with 82 cycles to spare
       175    budget at 8: met, with 97 cycles to spare
       176  slot: met, with 100 cycles to spare
       180    radio sends 7
      1111    budget at 5: met, with 92 cycles to spare
      1262    budget at 8: missed, so its handler runs
      1263  slot: met, with 13 cycles to spare
      1267    radio sends 21
      2203    budget at 5: missed, so its handler runs
      2204  slot: met, with 72 cycles to spare
      2208    radio sends 0
    It ran 174 instructions in 3000 cycles.

    The lathe has cycles 300 to 500 of each frame.
       306    budget at 5: met, with 97 cycles to spare
       395    budget at 8: met, with 62 cycles to spare
       396  slot: met, with 80 cycles to spare
       400    radio sends 12
      1391    budget at 5: met, with 12 cycles to spare
      1476    budget at 8: discarded, though it wanted until 1542
      1476  slot: missed, so its handler runs
      1481  lamp on
      2351    budget at 5: met, with 52 cycles to spare
      2384    budget at 8: met, with 92 cycles to spare
      2385  slot: met, with 91 cycles to spare
      2389    radio sends 4
    It ran 178 instructions in 3000 cycles.

    The base station only listens.
       204  display shows 7
       424  display shows 12
      1291  display shows 21
      2232  display shows 0
      2413  display shows 4
    It ran 15 instructions in 3000 cycles.

    The radio carried 5 messages.
       180  7 from the press, in slot
       400  12 from the lathe, in slot
      1267  21 from the press, in slot
      2208  0 from the press, in slot
      2389  4 from the lathe, in slot
    The press's totals: 3 sent, 0 collided, 0 out of slot, 0 lost, 0 silent slots
    The lathe's totals: 2 sent, 0 collided, 0 out of slot, 0 lost, 1 silent slot
    The base station's totals: 0 sent, 0 collided, 0 out of slot, 0 lost, 0 silent slots
    """
}

test "whatever the sensor does, the radio is only used inside the slot" (
  readings: List<(u16, u16)>,
) {
  slot = each(0, 250, 800)
  machine = monitor(u32(slot), readings.map(((at, value)) => (at % 9000, u32(value))))
  var network = Network.new(radio, [machine], start)
  report = network.run_until(start + 10_000)
  outputs = report.machines[0].outputs
  expect outputs.size >= 9
  for output in outputs.filter(output => output.channel == radio.channel) {
    // A send takes the four cycles before its stamp, and its message takes the 20 from there.
    expect slot <= (output.at - 4) % 1000 <= slot + 200 - 4 - 20
  }

  expect report.totals[0].out_of_slot == 0
}

// Returns what the firmware does in its first frame, if a reading of 441 comes on this cycle.
fn given_441_on(cycle: u16) -> Text {
  inputs = [
    Input { at: 0, channel: setup, value: 100 },
    Input { at: cycle, channel: sensor, value: 441 },
  ]

  var network = Network.new(radio, [Machine { ..monitor(100, []), inputs }])
  report = network.run_until(999)
  sent = report.messages.map(it => "{it.value} {if it.is_in_slot { "in" } else { "out of" }} slot")
  lamps = report.machines[0].outputs.filter(it => it.channel == lamp).map(it => "lamp {it.value}")
  (sent + lamps).join(", ")
}

test given_441_on {
  110 => "21 in slot"
  190 => "lamp 1"
}

test "a reading that only just fits, or only just doesn't, gives a message or the lamp" {
  expect given_441_on(u16(each(120..=130))) is "21 in slot" | "lamp 1"
}

// The sensor's budget ends on cycle 203 of the frame, which leaves no time for its `end`.
test "a reading on the last cycle of the timeout is taken, but 0 is sent" {
  var network = Network.new(radio, [monitor(100, [(203, 441)])], start)
  report = network.run_until(start + 999)
  expect report.machines[0].registers[3] == 441 and report.machines[0].budgets[0].outcome == :missed
  expect report.messages.map(message => message.value) == [0]
}

// Returns how many messages and lamps there are in each frame, once the machine has been set up.
fn signals_by_frame(machine: Machine, frames: Int) -> List<Int> {
  var network = Network.new(radio, [machine], start)
  _ = network.run_until(start + radio.frame - 1)
  List.filled_by(frames, i => {
    report = network.run_until(start + (i + 2) * radio.frame - 1)
    expect report.totals[0].out_of_slot == 0
    report.machines[0].outputs.size
  })
}

// The firmware's timing only depends on when a reading comes and on its root, so this has every
// case. The budget for the root runs out before it gets to 24.
test "each frame has a message in slot or the lamp, whenever a reading comes and whatever it is" {
  slot = each(0, 100, 800)
  idle = monitor(u32(slot), [])
  for delay in 0..=110 {
    for root in 0..=24 {
      at = start + radio.frame + slot + delay
      reading = Input { at, channel: sensor, value: u32(root * root) }
      machine = Machine { ..idle, inputs: idle.inputs + [reading] }
      expect (delay, root, signals_by_frame(machine, 2)) == (delay, root, [1, 1])
    }
  }
}

test "so it does with any slot and any number of readings" (
  first: u16,
  readings: List<(u16, u16)>,
) {
  machine = monitor(first % 801, readings.map(((at, value)) => (at % 9000, u32(value))))
  expect signals_by_frame(machine, 9) == List.filled(9, 1)
}
