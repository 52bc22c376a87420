// A steady series of beats, and the events that fall on them.

import ./ticks { Time, max_period, max_time }

// A schedule is kept in fine units, so that an error in its period doesn't add up over many beats.
pub const fine_bits = 48
pub const fine_per_tick: i128 = 1 << fine_bits

pub type FinePeriod = i128 where 2 * fine_per_tick <= it <= i128(max_period) * fine_per_tick

// Beat 0 is at `start`, and the others are numbered from there in both directions. It's the first
// beat from time 0 on, so that the distance between any two beats with events fits in an Int.
pub data Schedule { start: i128, period: FinePeriod } where 0 <= start < period

// Less than half of the longest period.
pub type Reach = Int where 0 <= it < max_period / 2

// A time that may be off the end of the range by a reach.
type NearTime = Int where -max_time - max_period / 2 <= it <= max_time + max_period / 2

// The shortest period is two ticks, so a beat near an event has at most about half its number.
pub const max_beat = (max_time + max_period) / 2
pub type Beat = Int where -max_beat <= it <= max_beat
type Offset = Int where -max_period / 2 < it < max_period / 2

// An event that's near a beat. Its offset is negative if it came early.
pub data Hit { time: Time, beat: Beat, offset: Offset }

// Returns the schedule that has a beat at this time, which is in fine units.
pub fn Schedule.through(time: i128, period: FinePeriod) -> Schedule {
  claim result.period == period

  Schedule { start: time.floor_mod(period), period }
}

// The tick in which a beat falls, in exact arithmetic. The claims are written in terms of this.
pub spec fn Schedule.due(self, beat: Int) -> Int {
  (Int(@start) + beat * Int(@period)).floor_div(1 << fine_bits)
}

pub spec fn Schedule.is_near(self, beat: Int, time: Int, reach: Int) -> Bool {
  time - reach <= @due(beat) <= time + reach
}

pub spec fn Schedule.is_filled(self, beat: Int, times: [Time], reach: Int) -> Bool {
  any time in times { @is_near(beat, time, reach) }
}

pub spec fn Schedule.is_on_a_beat(self, time: Int, reach: Int) -> Bool {
  any beat: Int { @is_near(beat, time, reach) }
}

pub spec fn Schedule.are_cycles_apart(
  self,
  first: Int,
  last: Int,
  cycles: Int,
  reach: Int,
) -> Bool {
  opaque

  any from: Int {
    any to: Int {
      to - from >= cycles and @is_near(from, first, reach) and @is_near(to, last, reach)
    }
  }
}

pub spec fn Schedule.has_hits(self, hits: [Hit]) -> Bool {
  every hit in hits { hit.offset == hit.time - @due(hit.beat) }
}

pub spec fn has_beat(hits: [Hit], beat: Int) -> Bool {
  any hit in hits { hit.beat == beat }
}

// Each cycle lasts at least the period, rounded down to a tick.
pub proof fn beats_are_spaced(schedule: Schedule, earlier: Int, later: Int) {
  require earlier <= later
  claim schedule.due(later) - schedule.due(earlier)
    >= (later - earlier) * (schedule.period / fine_per_tick)
}

pub fn Schedule.fine_time_of(self, beat: Int) -> i128 {
  proved require -(1 << 70) <= @due(beat) <= 1 << 70
  claim result == @start + beat * @period and result.abs() <= 1 << 120

  @start + i128(beat) * @period
}

// The tick in which a beat falls.
pub fn Schedule.time_of(self, beat: Int) -> Int {
  proved require Int.min_value() <= @due(beat) <= Int.max_value()
  claim result == @due(beat)

  Int(@fine_time_of(beat) >> fine_bits)
}

pub fn Schedule.first_beat_from(self, time: NearTime) -> Beat {
  claim time <= @due(result) <= time + max_period
  claim every beat: Int { (beat >= result) == (@due(beat) >= time) }

  distance = i128(time) * fine_per_tick - @start
  Int(if distance > 0 { (distance - 1) / @period + 1 } else { distance / @period })
}

// Returns the schedule that keeps one beat in every `factor`, starting with the beat `first`.
pub fn Schedule.multiple(self, factor: Int, first: Int) -> Schedule {
  require 0 <= first < factor
  proved require @period * factor <= max_period * fine_per_tick
  claim result.period == @period * factor and result.start == @start + first * @period

  Schedule { start: @start + @period * first, period: @period * factor }
}

pub fn Schedule.period_in_ticks(self) -> F64 { F64(@period) / F64(fine_per_tick) }

pub fn Schedule.whole_period(self) -> Int { Int((@period + fine_per_tick / 2) / fine_per_tick) }

// The largest reach at which no event is near two beats.
pub fn Schedule.widest_reach(self) -> Reach { (Int(@period / fine_per_tick) - 1) / 2 }

// Returns the events that are at most `reach` from a beat.
pub fn Schedule.hits(self, times: [Time], reach: Int) -> List<Hit> {
  require 0 <= reach <= @widest_reach()
  claim every beat: Int { has_beat(result, beat) == @is_filled(beat, times, reach) }
  claim @has_hits(result)
  claim every hit in result { times.has(hit.time) and @is_near(hit.beat, hit.time, reach) }
  claim result.map(hit => hit.time) == times.filter(time => @is_on_a_beat(time, reach))
  claim if times.is_sorted() {
    every at in 1..result.size { result[at - 1].beat <= result[at].beat }
  }

  var hits = List<Hit>()
  for at, time in times {
    invariant every hit in hits {
      times[..at].has(hit.time) and @is_near(hit.beat, hit.time, reach)
    }

    hit = @hit(time, reach) else continue
    prove if times.is_sorted() and hits.size > 0 { hits[hits.size - 1].beat <= hit.beat } by {
      // An earlier beat is over twice the reach away, so a later event can't be near it.
      if hit.beat < hits[hits.size - 1].beat {
        beats_are_spaced(self, hit.beat, hits[hits.size - 1].beat)
      }
    }

    hits.push(hit)
  }

  hits
}

pub fn Schedule.hit(self, time: Time, reach: Int) -> Hit? {
  require 0 <= reach <= @widest_reach()
  claim every beat: Int {
    @is_near(beat, time, reach) == (result is some(hit) and hit.beat == beat)
  }

  claim if result is some(hit) { hit.time == time and hit.offset == time - @due(hit.beat) }

  beat = @first_beat_from(time - reach)
  offset = time - @time_of(beat)
  if offset >= -reach { Hit { time, beat, offset } } else { none }
}

// Keeps the closest event to each beat, so that a burst weighs no more than a single event.
pub fn closest_to_each_beat(hits: [Hit]) -> List<Hit> {
  claim every beat: Int { has_beat(result, beat) == has_beat(hits, beat) }
  claim every hit in result { hits.has(hit) }
  claim if (every at in 1..hits.size { hits[at - 1].beat <= hits[at].beat }) {
    every at in 1..result.size { result[at - 1].beat < result[at].beat }
  }

  var closest = List<Hit>()
  for hit in hits {
    if edit closest.last() is some(last) and last.beat == hit.beat {
      if hit.offset.abs() < last.offset.abs() { last = hit }
    } else {
      closest.push(hit)
    }
  }

  closest
}
