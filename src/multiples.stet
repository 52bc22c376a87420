// A faint rhythm can stand out in the histogram of a fraction of its period, and by bad luck not in
// its own. So that the fraction doesn't win unopposed, its multiples are proposed too.

import ./fit { are_rising }
import ./schedule { Hit, Schedule, fine_per_tick }
import ./search { Search }
import ./ticks { Period, max_period }
import ./tuning { is_in_range }

// These are always tried, since many unrelated events can hide any pattern in the gaps.
const small_factors = [2, 3, 4, 5, 6, 7]

// If the filled beats are all some number of beats apart, that number divides the commonest gap
// between them. Unlike a common divisor of every gap, this survives a few unrelated events.
pub fn multiples(schedule: Schedule, filled: [Hit], search: Search) -> List<Schedule> {
  require filled.size > 0
  proved require is_in_range(schedule, search) and are_rising(filled)
  claim every proposal in result { is_in_range(proposal, search) }

  gaps = List.filled_by(filled.size - 1, at => filled[at + 1].beat - filled[at].beat)
  gap = commonest(gaps) else return []
  largest = largest_factor(schedule, search)

  // A fraction's period is only an estimate. If the true one is at the very end of the range, the
  // multiple that stands for it may be just outside, so the first factor that's too large counts.
  var factors = divisors(gap, largest + 1)
  for factor in small_factors {
    if factor <= largest + 1 { factors.push_unique(factor) }
  }

  factors.map(factor => multiple(schedule, factor, filled, search))
}

// Of the ways to keep one beat in every `factor`, takes the one that keeps the most filled beats.
fn multiple(schedule: Schedule, factor: Int, filled: [Hit], search: Search) -> Schedule {
  require factor >= 2, filled.size > 0
  proved require is_in_range(schedule, search)
  claim is_in_range(result, search)

  first = commonest(filled.map(hit => hit.beat.floor_mod(factor))) else never
  prove any hit in filled { hit.beat.floor_mod(factor) == first }
  prove 0 <= first < factor
  if factor <= largest_factor(schedule, search) { return schedule.multiple(factor, first) }

  kept = filled.filter(hit => hit.beat.floor_mod(factor) == first)
  prove kept.size > 0
  centered(kept, factor, search.longest)
}

fn largest_factor(schedule: Schedule, search: Search) -> Int {
  claim 0 <= result <= max_period
  claim every factor: Int {
    (factor <= result) == (schedule.period * factor <= search.longest * fine_per_tick)
  }

  Int(i128(search.longest) * fine_per_tick / schedule.period)
}

// Returns the schedule with this period whose worst miss is smallest, for events that are `factor`
// of their own beats to a cycle.
fn centered(hits: [Hit], factor: Int, period: Period) -> Schedule {
  require hits.size > 0, factor > 0
  claim result.period == period * fine_per_tick

  starts = hits.map(hit => i128(hit.time) - i128(hit.beat.floor_div(factor)) * i128(period))
  earliest = starts.min() else never
  latest = starts.max() else never
  start = (earliest + (latest - earliest) / 2).floor_mod(period)
  Schedule { start: start * fine_per_tick, period: i128(period) * fine_per_tick }
}

fn commonest(numbers: [Int]) -> Int? {
  claim (result is none) == numbers.is_empty()
  claim if result is some(number) { numbers.has(number) }

  var counts = Map<Int, Int>()
  for at, number in numbers {
    invariant at == 0 or counts.has(numbers[at - 1])
    invariant every key, _ in counts { numbers.has(key) }

    counts.increment(number)
  }

  counts.entry_list().max_by(entry => entry.value)?.key
}

// Returns the divisors from 2 to `largest`, in no particular order.
fn divisors(number: Int, largest: Int) -> List<Int> {
  require number >= 0
  claim every divisor in result { 2 <= divisor <= largest }

  var found = List<Int>()
  for divisor in 1..=min(number.isqrt(), largest) {
    if number % divisor != 0 { continue }
    found.push(divisor)
    found.push_unique(number / divisor)
  }

  found.filter(divisor => 2 <= divisor <= largest)
}
