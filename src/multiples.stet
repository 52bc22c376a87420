// A faint rhythm can stand out in the histogram of a fraction of its period, and by bad luck not in
// its own. So that the fraction doesn't win unopposed, its multiples are proposed too.
//
// A fraction can also win outright, if a restart or a stray lies on its extra beats. Its gaps give
// it away, and a multiple then stands in for it.

part proofs/multiples

import ./chance { Chance }
import ./fit { Fit, are_rising, is_measured, measure }
import ./runs { gaps_between, groups, outage_factor }
import ./schedule { Beat, Hit, Schedule, fine_per_tick, has_beat }
import ./search { Search, Tolerance, is_in_range }
import ./stream { Stream }
import ./ticks { Period, Time, max_period }

// These are always tried, since many unrelated events can hide any pattern in the gaps.
const small_factors = [2, 3, 4, 5, 6, 7]

// If the filled beats are all some number of beats apart, that number divides the commonest gap
// between them. Unlike a common divisor of every gap, this survives a few unrelated events.
pub fn multiples(schedule: Schedule, filled: [Hit], search: Search) -> List<Schedule> {
  require filled.size > 0
  proved require is_in_range(schedule, search) and are_rising(filled)
  claim every proposal in result { is_in_range(proposal, search) }

  gap = commonest(gaps_between(filled)) else return []
  largest = largest_factor(schedule, search)

  // A fraction's period is only an estimate. If the true one is at the very end of the range, the
  // multiple that stands for it may be just outside, so the first factor that's too large counts.
  var factors = divisors(gap, largest + 1)
  for factor in small_factors {
    if factor <= largest + 1 { factors.push_unique(factor) }
  }

  factors.map(factor => multiple(schedule, factor, filled, search))
}

// Returns the multiple at the phase that has the most of `filled`, and at most the longest period.
pub fn multiple(schedule: Schedule, factor: Int, filled: [Hit], search: Search) -> Schedule {
  require factor >= 2, filled.size > 0
  proved require is_in_range(schedule, search)
  claim is_in_range(result, search) and result.period >= schedule.period

  kept = fullest_phase(filled, factor)
  if factor > largest_factor(schedule, search) { return centered(kept, factor, search.longest) }
  schedule.multiple(factor, kept[0].beat.floor_mod(factor))
}

// Of the ways to keep one beat in every `factor`, takes the one that keeps the most filled beats.
fn fullest_phase(filled: [Hit], factor: Int) -> List<Hit> {
  require factor >= 2, filled.size > 0
  claim result.size > 0

  first = commonest(filled.map(hit => hit.beat.floor_mod(factor))) else never
  filled.filter(hit => hit.beat.floor_mod(factor) == first)
}

// Whether a multiple of this schedule is in the range and still has every beat that has an event.
// That multiple would hold the same events, and leave fewer cycles empty. `first` is one such beat.
pub spec fn is_fraction(schedule: Schedule, first: Int, times: [Time], search: Search) -> Bool {
  opaque

  any factor: Int {
    factor >= 2 and schedule.period * factor <= search.longest * fine_per_tick and every beat: Int {
      (beat - first) % factor == 0 or not schedule.is_filled(beat, times, search.tolerance)
    }
  }
}

// Whether more than four in five of the gaps between a fit's filled beats are whole cycles of one
// multiple that's in the range. A restart or a few strays can make the rest.
pub spec fn is_mostly_fraction(fit: Fit, search: Search) -> Bool {
  opaque

  any factor: Int {
    factor >= 2
      and fit.schedule.period * factor <= search.longest * fine_per_tick
      and are_mostly_multiples(gaps_of(fit.filled), factor)
  }
}

spec fn are_mostly_multiples(gaps: [Int], factor: Int) -> Bool {
  5 * gaps.count(gap => gap % factor == 0) > 4 * gaps.size
}

spec fn gaps_of(hits: [Hit]) -> [Int] {
  range_list(1, hits.size).map(at => hits[at].beat - hits[at - 1].beat)
}

// Returns the fit itself, or if it's mostly a fraction, the multiple that stands in its place.
// `tried` are the fits that it won against.
pub fn whole(fit: Fit, tried: [Fit], stream: Stream) -> Fit {
  proved require is_measured(fit, stream)
  proved require every rival in tried { is_measured(rival, stream) }
  claim is_measured(result, stream) and not is_mostly_fraction(result, stream.search)
  claim every rival in tried {
    if rival.on_beat == result.on_beat and not is_mostly_fraction(rival, stream.search) {
      result.empty_cycles() <= rival.empty_cycles()
    }
  }

  // A multiple has gaps of its own, so it may have to give way in turn.
  var current = fit
  while stand_in(current, stream) is some(longer) {
    decreases stream.search.longest * fine_per_tick - current.schedule.period

    // A fraction bends to reach its odd events, and may miss whole runs. So the multiple may have
    // been tuned better already, or tried at a better phase.
    alike = tried.filter(other => {
      other.schedule.period > current.schedule.period
        and (other.schedule.whole_period() - longer.schedule.whole_period()).abs()
          <= stream.search.tolerance
    })

    current = (alike + [longer]).max_by(other => other.score) else never
  }

  with_fewest_empty_cycles(current, tried, stream.search)
}

// Chooses among the fits that hold the same events as this one, and aren't mostly fractions.
fn with_fewest_empty_cycles(fit: Fit, tried: [Fit], search: Search) -> Fit {
  proved require every rival in tried { are_rising(rival.filled) }
  claim identical(result, fit) or any rival in tried {
    identical(result, rival) and not is_mostly_fraction(rival, search)
  }

  claim every rival in tried {
    if rival.on_beat == result.on_beat and not is_mostly_fraction(rival, search) {
      result.empty_cycles() <= rival.empty_cycles()
    }
  }

  var best = fit
  for rival in tried {
    invariant best.on_beat == fit.on_beat

    if rival.on_beat != fit.on_beat or rival.empty_cycles() >= best.empty_cycles() { continue }
    if usual_factor(rival, search) is none { best = rival }
  }

  best
}

// Returns the longest multiple that most of a fit's gaps keep to, at its best phase.
pub fn stand_in(fit: Fit, stream: Stream) -> Fit? {
  proved require is_measured(fit, stream)
  claim if result is some(longer) {
    is_measured(longer, stream) and longer.schedule.period > fit.schedule.period
  } else {
    not is_mostly_fraction(fit, stream.search)
  }

  if stand_in_at_the_end(fit, stream) is some(longer) { return longer }

  factor = try usual_factor(fit, stream.search)
  beat = best_phase(fit, factor, stream.chance)
  schedule = fit.schedule.multiple(factor, beat.floor_mod(factor))
  proof keeps_an_event(fit, schedule, factor, beat, stream.times, stream.search.tolerance)
  measure(schedule, stream)
}

// A true period at the very end of the range may be estimated as just outside it. It still stands
// in, if the longest period in the range fills as many beats.
fn stand_in_at_the_end(fit: Fit, stream: Stream) -> Fit? {
  proved require is_measured(fit, stream)
  claim if result is some(longer) {
    is_measured(longer, stream) and longer.schedule.period > fit.schedule.period
  }

  factor = largest_factor(fit.schedule, stream.search) + 1
  excess = fit.schedule.period * factor - i128(stream.search.longest) * fine_per_tick
  if excess >= i128(2 * stream.search.tolerance + 1) * fine_per_tick { return none }
  if not divides_most(factor, gaps_between(fit.filled)) { return none }

  kept = fullest_phase(fit.filled, factor)
  longer = try measure(centered(kept, factor, stream.search.longest), stream)
  if longer.filled.size >= kept.size { longer } else { none }
}

// Returns a filled beat on the phase of a multiple that has the most evidence.
fn best_phase(fit: Fit, factor: Int, chance: Chance) -> Beat {
  require factor >= 2
  proved require fit.schedule.period * factor <= max_period * fine_per_tick
  claim has_beat(fit.filled, result)

  sorted = fit.filled.sorted_by(hit => hit.beat.floor_mod(factor))
  phases = sorted.chunks_by(hit => hit.beat.floor_mod(factor))
  best = phases.max_by(hits => {
    schedule = fit.schedule.multiple(factor, hits[0].beat.floor_mod(factor))
    chance.score(schedule, hits.map(hit => Hit { ..hit, beat: hit.beat.floor_div(factor) }))
  })

  (best else never)[0].beat
}

// Returns the largest factor that makes a fit mostly a fraction.
pub fn usual_factor(fit: Fit, search: Search) -> Int? {
  spec limit = largest_factor(fit.schedule, search)

  proved require are_rising(fit.filled)
  claim (result is not none) == is_mostly_fraction(fit, search)
  claim if result is some(factor) {
    2 <= factor <= limit
      and are_mostly_multiples(gaps_of(fit.filled), factor)
      and every larger in factor + 1..=limit {
        not are_mostly_multiples(gaps_of(fit.filled), larger)
      }
  }

  gaps = gaps_between(fit.filled)
  prove gaps == gaps_of(fit.filled)
  divisors_of_most(gaps, largest_factor(fit.schedule, search)).max()
}

// Whether most runs begin on the beats of a multiple that's in the range, and longer than an
// outage.
pub fn runs_keep_a_multiple(schedule: Schedule, filled: [Hit], search: Search) -> Bool {
  starts = groups(filled, outage_factor).filter(group => group.size > 1).map(run => run[0])
  gaps = gaps_between(starts).filter(gap => gap > 0)
  divisors_of_most(gaps, largest_factor(schedule, search)).any(factor => factor > outage_factor)
}

fn divides_most(factor: Int, gaps: [Int]) -> Bool {
  require factor >= 2
  claim result == are_mostly_multiples(gaps, factor)

  5 * gaps.count(gap => gap % factor == 0) > 4 * gaps.size
}

fn divisors_of_most(gaps: [Int], largest: Int) -> List<Int> {
  proved require every gap in gaps { gap > 0 }
  claim every factor in result {
    2 <= factor <= largest and are_mostly_multiples(gaps, factor)
  }

  claim every factor in 2..=largest {
    if are_mostly_multiples(gaps, factor) { result.has(factor) }
  }

  // Such a factor divides one of any fifth of the gaps, and the shortest are the quickest to try.
  sorted = gaps.sorted()
  fifth = gaps.size.ceil_div(5)
  factors = divisors_of_any(sorted[..fifth], largest)
  prove every factor in 2..=largest {
    if are_mostly_multiples(gaps, factor) { factors.has(factor) }
  } by {
    if are_mostly_multiples(gaps, factor) { divides_one_of_a_fifth(factor, sorted, fifth) }
  }

  factors.filter(factor => divides_most(factor, gaps))
}

fn divisors_of_any(numbers: [Int], largest: Int) -> List<Int> {
  proved require every number in numbers { number > 0 }
  claim every divisor in result { 2 <= divisor <= largest }
  claim every number in numbers {
    every divisor in 2..=largest {
      if number % divisor == 0 { result.has(divisor) }
    }
  }

  distinct(distinct(numbers).flat_map(number => divisors(number, largest)))
}

fn distinct(numbers: [Int]) -> List<Int> {
  claim every number in result { numbers.has(number) }
  claim every number in numbers { result.has(number) }

  Set.of(numbers).keys()
}

pub fn largest_factor(schedule: Schedule, search: Search) -> Int {
  claim 0 <= result <= max_period
  claim every factor: Int {
    (factor <= result) == (schedule.period * factor <= search.longest * fine_per_tick)
  }

  Int(i128(search.longest) * fine_per_tick / schedule.period)
}

// Returns the schedule with this period whose worst miss is smallest, for events that are `factor`
// of their own beats to a cycle.
fn centered(hits: [Hit], factor: Int, period: Period) -> Schedule {
  require hits.size > 0, factor > 0
  claim result.period == period * fine_per_tick

  starts = hits.map(hit => i128(hit.time) - i128(hit.beat.floor_div(factor)) * i128(period))
  earliest = starts.min() else never
  latest = starts.max() else never
  start = (earliest + (latest - earliest) / 2).floor_mod(period)
  Schedule { start: start * fine_per_tick, period: i128(period) * fine_per_tick }
}

fn commonest(numbers: [Int]) -> Int? {
  claim (result is none) == numbers.is_empty()
  claim if result is some(number) { numbers.has(number) }

  var counts = Map<Int, Int>()
  for at, number in numbers {
    invariant at == 0 or counts.has(numbers[at - 1])
    invariant every key, _ in counts { numbers.has(key) }

    counts.increment(number)
  }

  counts.entry_list().max_by(entry => entry.value)?.key
}

// Returns the divisors from 2 to `largest`, in no particular order.
fn divisors(number: Int, largest: Int) -> List<Int> {
  require number >= 0
  claim every divisor in result { 2 <= divisor <= largest and number % divisor == 0 }
  claim every divisor in 2..=largest { result.has(divisor) or number == 0 or number % divisor != 0 }

  var found = List<Int>()
  root = number.isqrt()
  last = min(root, largest)
  for divisor in 1..last + 1 {
    invariant every each in found { each > 0 and number % each == 0 }
    invariant every tried in 1..divisor {
      number % tried != 0 or (found.has(tried) and found.has(number / tried))
    }

    if number % divisor != 0 { continue }
    found.push(divisor)
    found.push_unique(number / divisor)
  }

  prove every divisor in 2..=largest {
    if number > 0 and number % divisor == 0 { found.has(divisor) }
  } by {
    divisors_come_in_pairs(number, divisor)
    one_of_a_pair_is_small(number, divisor, root)
    if divisor > root {
      prove 1 <= number / divisor <= last and found.has(number / divisor)
    }
  }

  found.filter(divisor => 2 <= divisor <= largest)
}
