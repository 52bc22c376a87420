// Time is a whole number of ticks, and the caller decides how long a tick is.

// The limits leave room in an Int for the distance between two times, or for a time and a period.
// Unix time in nanoseconds fits until the year 2116.
pub const max_time = (1 << 62) - 1
pub const max_period = 1 << 60

pub type Time = Int where -max_time <= it <= max_time

// A period of one tick has no phase, since every event would be on its beat.
pub type Period = Int where 2 <= it <= max_period
