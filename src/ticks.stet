// Time is a whole number of ticks, and the caller decides how long a tick is.

// The limits leave room in an Int for the distance between two times, or for a time and a period.
// Unix time in nanoseconds fits until the year 2116.
pub const max_time = (1 << 62) - 1
pub const max_period = 1 << 60

pub type Time = Int where -max_time <= it <= max_time

// A period of one tick has no phase, since every event would be on its beat.
pub type Period = Int where 2 <= it <= max_period

// Whether one of these times, which are in order, is at most `reach` from the one that's wanted.
pub fn has_near(times: [Time], wanted: i128, reach: Int) -> Bool {
  proved require wanted.abs() <= 1 << 64

  at = times.partition_point(time => time < wanted - reach)
  at < times.size and times[at] <= wanted + reach
}
