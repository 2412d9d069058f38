// The messages that have been sent and haven't left the air, and which of them collide.

import ./clock { Cycle }
import ./setup { Airtime }

// A `send` on the radio channel.
pub data Transmission { at: Cycle, sender: Size, value: u32 }

pub type Air {
  pub readonly airtime: Airtime,
  waiting: Heap<Transmission> = Heap(),

  // The last message that left.
  pub readonly latest: Transmission? = none,

  // Every message since the start, including those that have left.
  pub readonly sent: ProofOnly<List<Transmission>> = proof_only([]),
}
  claim is_heap(@waiting.items(), leaves_before)

  // It only keeps the messages that haven't left, once each.
  claim every it: Transmission { @waiting.items().count_of(it) == Int(@is_waiting(it)) }
  claim if @latest is some(latest) { @sent.has(latest) }
  claim every a in @sent {
    every b in @sent { a == b or leaves_before(a, b) or leaves_before(b, a) }
  }

pub spec fn Air.has_left(self, it: Transmission) -> Bool {
  @latest is some(latest) and not leaves_before(latest, it)
}

pub spec fn Air.is_waiting(self, it: Transmission) -> Bool { @sent.has(it) and not @has_left(it) }

// Another message, of any machine, is on the air on one of the same cycles.
pub spec fn Air.is_overlapped(self, it: Transmission) -> Bool {
  any other in @sent {
    other != it and max(it.at, other.at) < min(it.at, other.at) + @airtime
  }
}

pub spec fn Air.size(self) -> Int { @waiting.size }

pub fn Air.new(airtime: Airtime) -> Air { Air { airtime } }

pub fn leaves_before(a: Transmission, b: Transmission) -> Bool {
  a.at < b.at or (a.at == b.at and a.sender < b.sender)
}

pub fn Air.add(edit self, new: Transmission) {
  // It's too late to add a message that collides with one that has left.
  proved require if @latest is some(latest) { new.at >= latest.at + @airtime }
  proved require every it in @sent { it.sender != new.sender or it.at < new.at }
  claim @sent == old @sent + [new] and @latest == old @latest and @airtime == old @airtime

  @waiting.push(new, leaves_before)
  @sent = proof_only(@sent + [new])
}

// Returns the stamp of the message that will leave next.
pub fn Air.first_stamp(self) -> Cycle? {
  claim every it in @sent { @has_left(it) or (result is some(stamp) and stamp <= it.at) }
  claim if result is some(stamp) {
    any it in @sent { it.at == stamp and not @has_left(it) }
  }

  @waiting.peek()?.at
}

// Removes that message, and says whether it collided.
pub fn Air.remove_first(edit self) -> (Transmission, Bool) {
  proved require @first_stamp() is not none

  // That message leaves, and no other does.
  claim (old self).is_waiting(result.0) and result.0.at == (old self).first_stamp()
  claim every it in @sent { @has_left(it) == (it == result.0 or (old self).has_left(it)) }
  claim @latest == result.0 and @size() == (old self).size() - 1
  claim @sent == old @sent and @airtime == old @airtime
  claim result.1 == @is_overlapped(result.0)

  first = @waiting.pop(leaves_before) else panic("the air is empty")
  previous = replace(edit @latest, first)

  // Messages leave in order, so if any overlaps this one, one of its two neighbors does.
  has_collided = (previous is some(before) and first.at - before.at < @airtime)
    or (@first_stamp() is some(next) and next - first.at < @airtime)
  (first, has_collided)
}
