// What a network is made from, and why one may be refused. A machine is named by its position in
// the list that was given, from 0.

import ./inbox { Input }
import ./instructions { BadProgram }

const max_frame = (1 << 32) - 1
const max_airtime = 1_000_000
const max_machines = 256

pub type Frame = Int where 1 <= it <= max_frame
pub type Airtime = Int where 1 <= it <= max_airtime

// The frame and the airtime are in cycles. They're plain numbers so that a bad one can be refused.
pub data Radio { frame: Int, airtime: Int, channel: u8 }

// The `length` cycles from the cycle `first` of each frame.
pub data Slot { first: Int, length: Int }

pub data Machine {
  program: List<u8>,
  inputs: List<Input> = [],
  slot: Slot? = none,
  listens: Bool = false,
}

// Why a network was refused. A Size is the machine that's at fault.
pub type BadNetwork =
  | bad_frame
  | bad_airtime
  | no_machines
  | too_many_machines
  | bad_program(Size, BadProgram)
  | short_slot(Size)
  | slot_outside_frame(Size)
  | overlapping_slots(Size, Size)
  | radio_input(Size)

BadNetwork is Shown {
  fn text(self) -> Text {
    match self {
      :bad_frame => "the frame isn't from 1 to {max_frame} cycles"
      :bad_airtime => "the airtime isn't from 1 to {max_airtime} cycles"
      :no_machines => "there are no machines"
      :too_many_machines => "there are more than {max_machines} machines"
      :bad_program(machine, reason) => "machine {machine}: {reason}"
      :short_slot(machine) => "machine {machine}: its slot is shorter than the airtime"
      :slot_outside_frame(machine) => "machine {machine}: its slot doesn't lie within the frame"
      :overlapping_slots(first, second) => "machines {first} and {second}: their slots overlap"
      :radio_input(machine) => "machine {machine}: an input is on the radio channel"
    }
  }
}

// Checks everything but the programs, which are checked as they're loaded.
pub fn check(radio: Radio, machines: [Machine]) fails BadNetwork {
  claim succeeds == is_allowed(radio, machines)
  claim if fails reason { reason.is_true_of(radio, machines) }

  if Frame.of(radio.frame) is none { fail :bad_frame }
  if Airtime.of(radio.airtime) is none { fail :bad_airtime }
  if machines.is_empty() { fail :no_machines }
  if machines.size > max_machines { fail :too_many_machines }

  for index, machine in machines {
    if radio.is_used_by(machine.inputs) { fail :radio_input(index) }
    slot = machine.slot else continue
    if slot.length < radio.airtime { fail :short_slot(index) }
    if not (0 <= slot.first <= radio.frame - slot.length) { fail :slot_outside_frame(index) }
    for earlier in 0..index {
      if machines[earlier].slot is some(other) and slot.overlaps(other) {
        fail :overlapping_slots(earlier, index)
      }
    }
  }
}

internal fn Radio.is_used_by(self, inputs: [Input]) -> Bool {
  inputs.any(input => input.channel == @channel)
}

fn Slot.overlaps(self, other: Slot) -> Bool {
  proved require @fits(max_frame) and other.fits(max_frame)

  @first < other.first + other.length and other.first < @first + @length
}

internal spec fn Slot.fits(self, frame: Int) -> Bool {
  0 <= @first and 0 < @length and @first + @length <= frame
}

// Some cycle of the frame is in both slots.
spec fn share_a_cycle(a: Slot?, b: Slot?) -> Bool {
  a is some(one)
    and b is some(other)
    and max(one.first, other.first) < min(one.first + one.length, other.first + other.length)
}

pub spec fn is_allowed(radio: Radio, machines: [Machine]) -> Bool {
  1 <= radio.frame < 1 << 32
    and 1 <= radio.airtime <= 1_000_000
    and 1 <= machines.size <= 256
    and are_allowed(radio, machines, machines.size)
}

spec fn are_allowed(radio: Radio, machines: [Machine], count: Int) -> Bool {
  count <= machines.size and every i in 0..count {
    (every input in machines[i].inputs { input.channel != radio.channel })
      and (if machines[i].slot is some(slot) {
        slot.length >= radio.airtime and slot.fits(radio.frame)
      })
      and every j in 0..i { not share_a_cycle(machines[j].slot, machines[i].slot) }
  }
}

// A refusal gives a mistake that's really there, and the machines that have it.
internal spec fn BadNetwork.is_true_of(self, radio: Radio, machines: [Machine]) -> Bool {
  match self {
    :bad_frame => not (1 <= radio.frame < 1 << 32)
    :bad_airtime => not (1 <= radio.airtime <= 1_000_000)
    :no_machines => machines.size == 0
    :too_many_machines => machines.size > 256
    :bad_program(i, _) =>
      i < machines.size and not (instructions.decode(machines[i].program) succeeds)
    :short_slot(i) => machines.get(i)?.slot is some(slot) and slot.length < radio.airtime
    :slot_outside_frame(i) => machines.get(i)?.slot is some(slot) and not slot.fits(radio.frame)
    :overlapping_slots(i, j) =>
      i < j < machines.size and share_a_cycle(machines[i].slot, machines[j].slot)
    :radio_input(i) => i < machines.size
      and any input in machines[i].inputs { input.channel == radio.channel }
  }
}
