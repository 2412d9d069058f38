// Time, which is counted in cycles.
//
// Firmware sees a 32-bit clock that wraps. A time that it names is turned into a full count of
// cycles here, once, so nothing else has to compare numbers that may have wrapped.

// A time as the caller sees it, which never wraps. At 1 GHz the last one is 146 years away, and the
// limit leaves room to add any wait or budget to it.
pub type Cycle = Int where 0 <= it <= 1 << 62

// A cycle that's been worked out, and so may be a little past the last one that can be simulated.
pub type Upcoming = Int where 0 <= it <= (1 << 62) + lap

// The clock shows the same time again after this many cycles.
pub const lap = 1 << 32

// Returns what the clock shows on a cycle.
pub fn reading(cycle: Upcoming) -> u32 {
  claim result == cycle % lap

  u32.wrap(cycle)
}

// Returns the cycle nearest to `now` on which the clock shows `time`. Half a lap away counts as the
// past, which may be before cycle 0.
pub fn nearest_cycle(time: u32, now: Upcoming) -> Int {
  claim result.floor_mod(lap) == time
  claim now - lap / 2 <= result < now + lap / 2

  now + i32.wrap(time -% reading(now))
}

// Returns the first cycle, from `now` on, that's `offset` cycles into a frame. Frames are counted
// from cycle 0 and not from the clock, whose wrap would shift them unless the period divided a lap.
pub fn next_slot(period: u32, offset: u32, now: Upcoming) -> Int {
  require offset < period
  claim result % period == offset
  claim now <= result < now + period

  in_this_frame = now - now % period + offset
  if in_this_frame >= now { in_this_frame } else { in_this_frame + period }
}
