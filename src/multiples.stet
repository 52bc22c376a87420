// A faint rhythm can stand out in the histogram of a fraction of its period, and by bad luck not in
// its own. So that the fraction doesn't win unopposed, its multiples are proposed too.

part proofs/multiples

import ./chance { Chance }
import ./fit { Fit, are_rising }
import ./schedule { Hit, Schedule, fine_per_tick, has_beat }
import ./search { Search, Tolerance }
import ./ticks { Period, Time, max_period }
import ./tuning { is_in_range }

// These are always tried, since many unrelated events can hide any pattern in the gaps.
const small_factors = [2, 3, 4, 5, 6, 7]

// If the filled beats are all some number of beats apart, that number divides the commonest gap
// between them. Unlike a common divisor of every gap, this survives a few unrelated events.
pub fn multiples(schedule: Schedule, filled: [Hit], search: Search) -> List<Schedule> {
  require filled.size > 0
  proved require is_in_range(schedule, search) and are_rising(filled)
  claim every proposal in result { is_in_range(proposal, search) }

  gaps = List.filled_by(filled.size - 1, at => filled[at + 1].beat - filled[at].beat)
  gap = commonest(gaps) else return []
  largest = largest_factor(schedule, search)

  // A fraction's period is only an estimate. If the true one is at the very end of the range, the
  // multiple that stands for it may be just outside, so the first factor that's too large counts.
  var factors = divisors(gap, largest + 1)
  for factor in small_factors {
    if factor <= largest + 1 { factors.push_unique(factor) }
  }

  factors.map(factor => multiple(schedule, factor, filled, search))
}

// Of the ways to keep one beat in every `factor`, takes the one that keeps the most filled beats.
fn multiple(schedule: Schedule, factor: Int, filled: [Hit], search: Search) -> Schedule {
  require factor >= 2, filled.size > 0
  proved require is_in_range(schedule, search)
  claim is_in_range(result, search)

  first = commonest(filled.map(hit => hit.beat.floor_mod(factor))) else never
  if factor <= largest_factor(schedule, search) { return schedule.multiple(factor, first) }

  kept = filled.filter(hit => hit.beat.floor_mod(factor) == first)
  centered(kept, factor, search.longest)
}

// Whether a multiple of this schedule is in the range and still has every beat that has an event.
// That multiple would hold the same events, and leave fewer cycles empty. `first` is one such beat.
pub spec fn is_fraction(schedule: Schedule, first: Int, times: [Time], search: Search) -> Bool {
  opaque

  any factor: Int {
    factor >= 2 and schedule.period * factor <= search.longest * fine_per_tick and every beat: Int {
      (beat - first) % factor == 0 or not schedule.is_filled(beat, times, search.tolerance)
    }
  }
}

// Whether more than four in five of the gaps between a fit's filled beats are whole cycles of one
// multiple that's in the range. A restart or a few strays can make the rest.
pub spec fn is_mostly_fraction(fit: Fit, search: Search) -> Bool {
  opaque

  any factor: Int {
    factor >= 2
      and fit.schedule.period * factor <= search.longest * fine_per_tick
      and are_mostly_spaced_by(fit.filled, factor)
  }
}

spec fn are_mostly_spaced_by(hits: [Hit], factor: Int) -> Bool {
  gaps = range_list(1, hits.size).map(at => hits[at].beat - hits[at - 1].beat)
  5 * gaps.count(gap => gap % factor == 0) > 4 * gaps.size
}

// What's proposed above is a guess, and may itself be a fraction. This returns the longest multiple
// of a fit that's in the range and loses none of its events, which may be the fit itself.
pub fn whole(fit: Fit, times: [Time], search: Search) -> Fit {
  require times.size > 0
  proved require is_in_range(fit.schedule, search) and fit.is_true_of(times, search.tolerance)
  claim is_in_range(result.schedule, search) and result.is_true_of(times, search.tolerance)
  claim result.on_beat == fit.on_beat and result.empty_cycles() <= fit.empty_cycles()
  claim if result.full_cycles() > 0 {
    not is_fraction(result.schedule, result.first_beat(), times, search)
  }

  factor = widest_spacing(fit.filled, largest_factor(fit.schedule, search))
  if factor == 1 {
    proof if fit.full_cycles() > 0 { is_no_fraction(fit, times, search) }
    return fit
  }

  schedule = fit.schedule.multiple(factor, fit.first_beat().floor_mod(factor))
  filled = fit.filled.map(hit => Hit { ..hit, beat: hit.beat.floor_div(factor) })
  longer = Fit { ..fit, schedule, filled, score: Chance(search, times).score(schedule, filled) }
  proof keeps_its_events(fit, longer, factor, times, search.tolerance)
  proof has_no_wider_spacing(fit, longer, factor, search)
  proof if longer.full_cycles() > 0 { is_no_fraction(longer, times, search) }
  longer
}

spec fn are_spaced_by(hits: [Hit], factor: Int) -> Bool {
  every hit in hits { (hit.beat - hits[0].beat) % factor == 0 }
}

// Returns the largest number, up to a limit, that divides every distance between these beats. It's
// 1 if there's only one beat.
fn widest_spacing(hits: [Hit], limit: Int) -> Int {
  require hits.size > 0
  claim result == 1 or 2 <= result <= limit
  claim are_spaced_by(hits, result)
  claim if hits[0].beat != hits[hits.size - 1].beat {
    every factor in result + 1..=limit { not are_spaced_by(hits, factor) }
  }

  var spacing = 0
  for at, hit in hits {
    invariant spacing >= 0
    invariant every factor in 1..=Int.max_value() {
      (spacing % factor == 0)
        == every earlier in hits[..at] { (earlier.beat - hits[0].beat) % factor == 0 }
    }

    spacing = spacing.gcd(hit.beat - hits[0].beat)
  }

  divisors(spacing, limit).max() else 1
}

fn largest_factor(schedule: Schedule, search: Search) -> Int {
  claim 0 <= result <= max_period
  claim every factor: Int {
    (factor <= result) == (schedule.period * factor <= search.longest * fine_per_tick)
  }

  Int(i128(search.longest) * fine_per_tick / schedule.period)
}

// Returns the schedule with this period whose worst miss is smallest, for events that are `factor`
// of their own beats to a cycle.
fn centered(hits: [Hit], factor: Int, period: Period) -> Schedule {
  require hits.size > 0, factor > 0
  claim result.period == period * fine_per_tick

  starts = hits.map(hit => i128(hit.time) - i128(hit.beat.floor_div(factor)) * i128(period))
  earliest = starts.min() else never
  latest = starts.max() else never
  start = (earliest + (latest - earliest) / 2).floor_mod(period)
  Schedule { start: start * fine_per_tick, period: i128(period) * fine_per_tick }
}

fn commonest(numbers: [Int]) -> Int? {
  claim (result is none) == numbers.is_empty()
  claim if result is some(number) { numbers.has(number) }

  var counts = Map<Int, Int>()
  for at, number in numbers {
    invariant at == 0 or counts.has(numbers[at - 1])
    invariant every key, _ in counts { numbers.has(key) }

    counts.increment(number)
  }

  counts.entry_list().max_by(entry => entry.value)?.key
}

// Returns the divisors from 2 to `largest`, in no particular order.
fn divisors(number: Int, largest: Int) -> List<Int> {
  require number >= 0
  claim every divisor in result { 2 <= divisor <= largest and number % divisor == 0 }
  claim every divisor in 2..=largest { result.has(divisor) or number == 0 or number % divisor != 0 }

  var found = List<Int>()
  root = number.isqrt()
  last = min(root, largest)
  for divisor in 1..last + 1 {
    invariant every each in found { each > 0 and number % each == 0 }
    invariant every tried in 1..divisor {
      number % tried != 0 or (found.has(tried) and found.has(number / tried))
    }

    if number % divisor != 0 { continue }
    found.push(divisor)
    found.push_unique(number / divisor)
  }

  prove every divisor in 2..=largest {
    if number > 0 and number % divisor == 0 { found.has(divisor) }
  } by {
    divisors_come_in_pairs(number, divisor)
    one_of_a_pair_is_small(number, divisor, root)
    if divisor > root {
      prove 1 <= number / divisor <= last and found.has(number / divisor)
    }
  }

  found.filter(divisor => 2 <= divisor <= largest)
}
