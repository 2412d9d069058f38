// Time, which is counted in cycles.
//
// Firmware sees a 32-bit clock that wraps, and that it can move. A time that it names is turned
// into a true, full count of cycles here, once, so nothing else has to compare numbers that may
// have wrapped or moved.

// A time as the caller sees it, which never wraps. At 1 GHz the last one is 146 years away, and the
// limit leaves room to add any wait or budget to it.
pub type Cycle = Int where 0 <= it <= 1 << 62

// The last cycle that's been simulated. At first that's `nothing_yet`, which is before any cycle.
pub type Simulated = Int where nothing_yet <= it <= 1 << 62
pub const nothing_yet = -1

// A cycle that's been worked out, and so may be a little past the last one that can be simulated.
pub type Upcoming = Int where 0 <= it <= (1 << 62) + lap

// The clock shows the same time again after this many cycles.
pub const lap = 1 << 32

// How far firmware has moved its clock ahead of the true cycle.
pub type Offset = Int where -lap / 2 < it < lap / 2

// Returns what the clock shows on a cycle.
pub fn reading(cycle: Upcoming, offset: Offset) -> u32 {
  claim result == (cycle + offset).floor_mod(lap)

  u32.wrap(cycle + offset)
}

// Returns the cycle nearest to `now` on which the clock shows `time`. Half a lap away counts as the
// past, which may be before cycle 0.
pub fn nearest_cycle(time: u32, now: Upcoming, offset: Offset) -> Int {
  claim (result + offset).floor_mod(lap) == time
  claim now - lap / 2 <= result < now + lap / 2

  now + i32.wrap(time -% reading(now, offset))
}

// Returns the first cycle, from `now` on, that's `phase` cycles into a frame. Frames are counted
// from where the cycle plus the offset is 0, and not from the clock's 32 bits, whose wrap would
// shift them unless the period divided a lap.
pub fn next_slot(period: u32, phase: u32, now: Upcoming, offset: Offset) -> Int {
  require phase < period
  claim (result + offset).floor_mod(period) == phase
  claim now <= result < now + period

  in_this_frame = now - (now + offset).floor_mod(period) + phase
  if in_this_frame >= now { in_this_frame } else { in_this_frame + period }
}
