// Builds a multiple of a schedule, which keeps one beat in every so many.

import ./numbers { commonest }
import ./schedule { Hit, Schedule, fine_per_tick }
import ./search { Search, is_in_range }
import ./ticks { Period, max_period }

// Returns the multiple at the phase that has the most of `filled`, and at most the longest period.
pub fn multiple(schedule: Schedule, factor: Int, filled: [Hit], search: Search) -> Schedule {
  require factor >= 2, filled.size > 0
  proved require is_in_range(schedule, search)
  claim is_in_range(result, search) and result.period >= schedule.period

  kept = fullest_phase(filled, factor)
  if factor > largest_factor(schedule, search) { return centered(kept, factor, search.longest) }
  schedule.multiple(factor, kept[0].beat.floor_mod(factor))
}

// Of the ways to keep one beat in every `factor`, takes the one that keeps the most filled beats.
pub fn fullest_phase(filled: [Hit], factor: Int) -> List<Hit> {
  require factor >= 2, filled.size > 0
  claim result.size > 0

  first = commonest(filled.map(hit => hit.beat.floor_mod(factor))) else never
  filled.filter(hit => hit.beat.floor_mod(factor) == first)
}

pub fn largest_factor(schedule: Schedule, search: Search) -> Int {
  claim 0 <= result <= max_period
  claim every factor: Int {
    (factor <= result) == (schedule.period * factor <= search.longest * fine_per_tick)
  }

  Int(i128(search.longest) * fine_per_tick / schedule.period)
}

// Returns the schedule with this period whose worst miss is smallest, for events that are `factor`
// of their own beats to a cycle.
pub fn centered(hits: [Hit], factor: Int, period: Period) -> Schedule {
  require hits.size > 0, factor > 0
  claim result.period == period * fine_per_tick

  starts = hits.map(hit => i128(hit.time) - i128(hit.beat.floor_div(factor)) * i128(period))
  earliest = starts.min() else never
  latest = starts.max() else never
  start = (earliest + (latest - earliest) / 2).floor_mod(period)
  Schedule { start: start * fine_per_tick, period: i128(period) * fine_per_tick }
}
