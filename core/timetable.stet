// One machine's slots, of which there's one in each frame. Frames start from cycle 0.

import ./clock { Cycle }
import ./setup { Airtime, Frame, Slot }

pub type Timetable { frame: Frame, first: u32, length: u32 }
  where length > 0 and Int(first) + length <= frame

pub fn Timetable.new(frame: Frame, slot: Slot) -> Timetable {
  Timetable { frame, first: u32(slot.first), length: u32(slot.length) }
}

// Whether all of a message's time on the air lies within one slot.
pub fn Timetable.has_room(self, stamp: Cycle, airtime: Airtime) -> Bool {
  offset = stamp % @frame - @first
  0 <= offset and offset + airtime <= @length
}
