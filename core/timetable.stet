// One machine's slots, of which there's one in each frame. Frames start from cycle 0, and a slot
// has its frame's number.

import ./clock { Cycle }
import ./setup { Airtime, Frame, Slot }

pub type Timetable {
  pub readonly frame: Frame,
  pub readonly first: u32,
  pub readonly length: u32,

  // No message has started in this slot or a later one, and `earlier_silent` of those before it
  // were silent. So a silent slot takes no work as it passes.
  first_unused: Int,
  earlier_silent: Int = 0,

  // The starting cycle, and the stamp of every message since.
  pub readonly start: ProofOnly<Cycle>,
  pub readonly stamps: ProofOnly<List<Cycle>> = proof_only([]),
} where length > 0 and Int(first) + length <= frame
  claim 0 <= @earlier_silent <= @first_unused <= max_slots
  claim @earlier_silent == range_list(0, @first_unused).count(number => @is_unused(number))
  claim every number: Int { number < @first_unused or @is_unused(number) }
  claim every number in 0..@first_unused { not @is_unused(number) or @has_passed(number) }

// There's at most one slot for each cycle.
const max_slots = (1 << 62) + 1

spec fn Timetable.beginning(self, number: Int) -> Int { number * @frame + @first }

pub spec fn Timetable.slot(self) -> Slot { Slot { first: @first, length: @length } }

// All of these cycles lie within the slot with this number.
spec fn is_within(slot: Slot, frame: Int, number: Int, from: Int, cycles: Int) -> Bool {
  beginning = number * frame + slot.first
  beginning <= from and from + cycles <= beginning + slot.length
}

spec fn Timetable.is_within(self, number: Int, from: Int, cycles: Int) -> Bool {
  is_within(@slot(), @frame, number, from, cycles)
}

pub spec fn is_in_a_slot(slot: Slot, frame: Int, from: Int, cycles: Int) -> Bool {
  opaque
  any number: Int { is_within(slot, frame, number, from, cycles) }
}

// The slot doesn't begin before the starting cycle, and no message has started in it.
spec fn Timetable.is_unused(self, number: Int) -> Bool {
  @beginning(number) >= @start and every stamp in @stamps { not @is_within(number, stamp, 1) }
}

// A message has started since the slot ended.
spec fn Timetable.has_passed(self, number: Int) -> Bool {
  any stamp in @stamps { stamp >= @beginning(number) + @length }
}

spec fn Timetable.is_silent(self, number: Int, last: Int) -> Bool {
  @is_unused(number) and @beginning(number) + @length <= last
}

pub spec fn Timetable.silent_slots(self, last: Int) -> Int {
  range_list(0, max_slots).count(number => @is_silent(number, last))
}

// Slots that begin before the cycle `start` are never counted as silent.
pub fn Timetable.new(frame: Frame, slot: Slot, start: Cycle) -> Timetable {
  proved require slot.fits(frame)

  Timetable {
    frame,
    first: u32(slot.first),
    length: u32(slot.length),
    first_unused: (start - slot.first).ceil_div(frame),
    start: proof_only(start),
  }
}

// Whether all of a message's time on the air lies within one slot.
pub fn Timetable.is_in_slot(self, stamp: Cycle, airtime: Airtime) -> Bool {
  claim result == is_in_a_slot(@slot(), @frame, stamp, airtime)
  claim result == @is_within(stamp / @frame, stamp, airtime)

  into_slot = stamp % @frame - @first
  fits = 0 <= into_slot and into_slot + airtime <= @length
  prove fits == @is_within(stamp / @frame, stamp, airtime)
  fits
}

// Notes that a message has started.
pub fn Timetable.note_message(edit self, stamp: Cycle) {
  proved require every earlier in @stamps { earlier <= stamp }
  claim @stamps == old @stamps + [stamp]

  number = stamp / @frame
  prove every other: Int { not @is_within(other, stamp, 1) or other == number }

  if @is_in_slot(stamp, airtime: 1) and number >= @first_unused {
    @earlier_silent += number - @first_unused
    @first_unused = number + 1
  }

  @stamps = proof_only(@stamps + [stamp])
}

// Counts the silent slots that have ended by the cycle `last`.
pub fn Timetable.count_silent(self, last: Cycle) -> Int {
  proved require every stamp in @stamps { stamp <= last }
  claim result == @silent_slots(last)

  ended = (last + @frame - @first - @length) / @frame

  proof count_with_a_run(
    n => @is_unused(n),
    n => @is_silent(n, last),
    @first_unused,
    max(ended, @first_unused),
    max_slots,
  )

  @earlier_silent + max(ended - @first_unused, 0)
}

// The new test agrees with the old one below `from`, and from there only holds until `to`.
proof fn count_with_a_run(
  before: fn(Int) -> Bool,
  after: fn(Int) -> Bool,
  from: Int,
  to: Int,
  end: Int,
) {
  require 0 <= from <= to <= end
  require every n in 0..end {
    after(n) == if n < from { before(n) } else { n < to }
  }

  claim range_list(0, end).count(after) == range_list(0, from).count(before) + to - from
  decreases end

  if end > from {
    count_with_a_run(before, after, from, min(to, end - 1), end - 1)
  }
}
