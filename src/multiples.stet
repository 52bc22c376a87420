// A faint rhythm can stand out in the histogram of a fraction of its period, and by bad luck not in
// its own. So that the fraction doesn't win unopposed, its multiples are proposed too.

import ./schedule { Hit, Schedule, fine_per_tick }
import ./search { Search }
import ./ticks { Period }
import ./tuning { is_in_range }

// These are always tried, since many unrelated events can hide any pattern in the gaps.
const small_factors = [2, 3, 4, 5, 6, 7]

// If the filled beats are all some number of beats apart, that number divides the commonest gap
// between them. Unlike a common divisor of every gap, this survives a few unrelated events.
pub fn multiples(schedule: Schedule, filled: [Hit], search: Search) -> List<Schedule> {
  require filled.size > 0
  proved require is_in_range(schedule, search)
  claim every multiple in result { is_in_range(multiple, search) }

  gaps = List.filled_by(filled.size - 1, at => filled[at + 1].beat - filled[at].beat)
  gap = commonest(gaps) else return []
  largest = Int(i128(search.longest) * fine_per_tick / schedule.period)

  // A fraction's period is only an estimate. If the true one is at the very end of the range, the
  // multiple that stands for it may be just outside, so the first factor that's too large counts.
  var factors = divisors(gap, largest + 1)
  for factor in small_factors {
    if factor <= largest + 1 { factors.push_unique(factor) }
  }

  factors.map(factor => {
    beat = commonest(filled.map(hit => hit.beat.floor_mod(factor))) else panic("a beat is filled")
    if factor <= largest {
      Schedule { start: schedule.fine_time_of(beat), period: schedule.period * factor }
    } else {
      centered(filled.filter(hit => hit.beat.floor_mod(factor) == beat), factor, search.longest)
    }
  })
}

// Returns the schedule with this period whose worst miss is smallest, for events that are `factor`
// of their own beats to a cycle.
fn centered(hits: [Hit], factor: Int, period: Period) -> Schedule {
  require hits.size > 0
  claim result.period == period * fine_per_tick

  starts = hits.map(hit => i128(hit.time) - i128(hit.beat.floor_div(factor)) * i128(period))
  earliest = starts.min() else never
  latest = starts.max() else never
  start = (earliest + (latest - earliest) / 2) % i128(period)
  Schedule { start: start * fine_per_tick, period: i128(period) * fine_per_tick }
}

fn commonest(numbers: [Int]) -> Int? {
  var counts = Map<Int, Int>()
  for number in numbers { counts.increment(number) }
  counts.entry_list().max_by(entry => entry.value)?.key
}

// Returns the divisors from 2 to `largest`, in no particular order.
fn divisors(number: Int, largest: Int) -> List<Int> {
  claim every divisor in result { 2 <= divisor <= largest }

  var found = List<Int>()
  for divisor in 1..=min(number.isqrt(), largest) {
    if number % divisor != 0 { continue }
    found.push(divisor)
    found.push_unique(number / divisor)
  }

  found.filter(divisor => 2 <= divisor <= largest)
}
