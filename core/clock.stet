// Time, which is counted in cycles.

// A time as the caller sees it, which never wraps. At 1 GHz the last one is 146 years away, and the
// limit leaves room to add any wait or budget to it.
pub type Cycle = Int where 0 <= it <= 1 << 62
