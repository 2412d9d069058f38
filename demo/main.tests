import system { FakeLog, FakeStdout }

test "each machine sends inside its slot, or not at all" {
  var stdout = FakeStdout.new()
  code = with Console = edit stdout, Log = FakeLog.new() { main() }
  expect code == 0
  expect stdout.out.utf8_lossy().trim() == """
    The press has cycles 100 to 300 of each frame.
       121    budget at 5: met, with 82 cycles to spare
       175    budget at 8: met, with 97 cycles to spare
       179    radio sends 7
       180  slot: met, with 120 cycles to spare
      1111    budget at 5: met, with 92 cycles to spare
      1262    budget at 8: missed, so its handler runs
      1266    radio sends 21
      1267  slot: met, with 33 cycles to spare
      2203    budget at 5: missed, so its handler runs
      2207    radio sends 0
      2208  slot: met, with 92 cycles to spare
    It ran 174 instructions in 3000 cycles.

    The lathe has cycles 300 to 500 of each frame.
       306    budget at 5: met, with 97 cycles to spare
       395    budget at 8: met, with 62 cycles to spare
       399    radio sends 12
       400  slot: met, with 100 cycles to spare
      1391    budget at 5: met, with 12 cycles to spare
      1500    budget at 8: discarded, though it wanted until 1542
      1500  slot: missed, so its handler runs
      1505  lamp on
      2351    budget at 5: met, with 52 cycles to spare
      2384    budget at 8: met, with 116 cycles to spare
      2388    radio sends 4
      2389  slot: met, with 111 cycles to spare
    It ran 195 instructions in 3000 cycles.
    """
}

test "whatever the sensor does, the radio is only used inside the slot" (
  readings: List<(u16, u16)>,
) {
  slot = each(0, 250, 800)
  var inputs =
    readings.map(((at, value)) => Input { at: start + at % 9000, channel: sensor, value })
  inputs.push(Input { at: start, channel: setup, value: u32(slot) })
  report = punctual.run(punctual.assemble(firmware), inputs, until: start + 10_000, start: start)
  expect report.outputs.size >= 9
  for output in report.outputs.filter(output => output.channel == radio) {
    // A send takes the four cycles before its stamp.
    expect slot <= (output.at - 4) % 1000 <= slot + 200 - 4
  }
}
