// A steady series of beats, and the events that fall on them.

import ./ticks { Time, max_period }

// A schedule is kept in fine units, so that an error in its period doesn't add up over many beats.
pub const fine_bits = 48
pub const fine_per_tick: i128 = 1 << fine_bits

pub type FinePeriod = i128 where 2 * fine_per_tick <= it <= i128(max_period) * fine_per_tick

// Beat 0 is at `start`, and the others are numbered from there in both directions.
pub data Schedule { start: i128, period: FinePeriod }

// An event that's near a beat. Its offset is negative if it came early.
pub data Hit { time: Time, beat: Int, offset: Int }

pub spec fn Schedule.is_near(self, beat: Int, time: Int, reach: Int) -> Bool {
  time - reach <= (@start + beat * @period).floor_div(fine_per_tick) <= time + reach
}

pub fn Schedule.fine_time_of(self, beat: Int) -> i128 { @start + i128(beat) * @period }

// The tick in which a beat falls.
pub fn Schedule.time_of(self, beat: Int) -> Int { Int(@fine_time_of(beat) >> fine_bits) }

pub fn Schedule.first_beat_from(self, time: Int) -> Int {
  distance = i128(time) * fine_per_tick - @start
  Int(if distance > 0 { (distance - 1) / @period + 1 } else { distance / @period })
}

pub fn Schedule.period_in_ticks(self) -> F64 { F64(@period) / F64(fine_per_tick) }

pub fn Schedule.whole_period(self) -> Int { Int((@period + fine_per_tick / 2) / fine_per_tick) }

// The largest reach at which no event is near two beats.
pub fn Schedule.widest_reach(self) -> Int { (Int(@period / fine_per_tick) - 1) / 2 }

// Returns the events that are at most `reach` from a beat.
pub fn Schedule.hits(self, times: [Time], reach: Int) -> List<Hit> {
  require 0 <= reach <= @widest_reach()

  times.filter_map(time => {
    beat = @first_beat_from(time - reach)
    offset = time - @time_of(beat)
    if offset >= -reach { Hit { time, beat, offset } } else { none }
  })
}

// Keeps the closest event to each beat, so that a burst weighs no more than a single event.
pub fn closest_to_each_beat(hits: [Hit]) -> List<Hit> {
  var closest = List<Hit>()
  for hit in hits {
    if edit closest.last() is some(last) and last.beat == hit.beat {
      if hit.offset.abs() < last.offset.abs() { last = hit }
    } else {
      closest.push(hit)
    }
  }

  closest
}
