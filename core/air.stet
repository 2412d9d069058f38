// The messages that have been sent and haven't left the air, and which of them collide.

import ./clock { Cycle }
import ./setup { Airtime }

// A `send` on the radio channel.
pub data Transmission { at: Cycle, sender: Size, value: u32 }

pub type Air {
  pub readonly airtime: Airtime,
  waiting: Heap<Transmission> = Heap(),

  // The stamp of the last message that left.
  latest: Cycle? = none,
}

pub fn Air.new(airtime: Airtime) -> Air { Air { airtime } }

fn leaves_before(a: Transmission, b: Transmission) -> Bool {
  a.at < b.at or (a.at == b.at and a.sender < b.sender)
}

pub fn Air.add(edit self, transmission: Transmission) { @waiting.push(transmission, leaves_before) }

// Returns the stamp of the message that will leave next.
pub fn Air.first_stamp(self) -> Cycle? { @waiting.peek()?.at }

// Removes that message, and says whether it collided. Any that overlap it must have been added.
pub fn Air.remove_first(edit self) -> (Transmission, Bool) {
  first = @waiting.pop(leaves_before) else panic("the air is empty")

  // Messages leave in order, so if any overlaps this one, one of its two neighbors does.
  has_collided = (@latest is some(previous) and first.at - previous < @airtime)
    or (@first_stamp() is some(next) and next - first.at < @airtime)
  @latest = first.at
  (first, has_collided)
}
