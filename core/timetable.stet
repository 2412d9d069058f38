// One machine's slots, of which there's one in each frame. Frames start from cycle 0, and a slot
// has its frame's number.

import ./clock { Cycle }
import ./setup { Airtime, Frame, Slot }

pub type Timetable {
  frame: Frame,
  first: u32,
  length: u32,

  // No message has started in this slot or a later one, and `skipped` of the earlier ones were
  // silent. So a silent slot takes no work as it passes.
  first_unused: Int,
  skipped: Int = 0,
} where length > 0 and Int(first) + length <= frame

// Slots that begin before the cycle `start` are never counted as silent.
pub fn Timetable.new(frame: Frame, slot: Slot, start: Cycle) -> Timetable {
  first_unused = (start - slot.first).ceil_div(frame)
  Timetable { frame, first: u32(slot.first), length: u32(slot.length), first_unused }
}

// Whether all of a message's time on the air lies within one slot.
pub fn Timetable.has_room(self, stamp: Cycle, airtime: Airtime) -> Bool {
  offset = stamp % @frame - @first
  0 <= offset and offset + airtime <= @length
}

// Notes that a message has started. Stamps have to be given in order.
pub fn Timetable.note_message(edit self, stamp: Cycle) {
  number = stamp / @frame
  if number >= @first_unused and @has_room(stamp, airtime: 1) {
    @skipped += number - @first_unused
    @first_unused = number + 1
  }
}

// Counts the silent slots that have ended by the cycle `last`, which no stamp so far is after.
pub fn Timetable.count_silent(self, last: Cycle) -> Int {
  ended = (last + @frame - @first - @length) / @frame
  @skipped + max(ended - @first_unused, 0)
}
