// The rules that keep a mere fraction of a period from being reported.
//
// A fraction can win outright, if a restart or a stray lies on its extra beats. Its gaps give it
// away, and a multiple then stands in for it.

part proofs/fractions

import ./chance { Chance }
import ./divisors { divisors_of_any }
import ./fit { Fit, are_rising, is_measured, measure }
import ./multiples { centered, fullest_phase, largest_factor }
import ./runs { gaps_between, groups, outage_factor }
import ./schedule { Beat, Hit, Schedule, fine_per_tick, has_beat }
import ./search { Search, Tolerance }
import ./stream { Stream }
import ./ticks { Time, max_period }

// Whether a multiple of this schedule is in the range and still has every beat that has an event.
// That multiple would hold the same events, and leave fewer cycles empty. `first` is one such beat.
pub spec fn is_fraction(schedule: Schedule, first: Int, times: [Time], search: Search) -> Bool {
  opaque

  any factor: Int {
    factor >= 2 and schedule.period * factor <= search.longest * fine_per_tick and every beat: Int {
      (beat - first) % factor == 0 or not schedule.is_filled(beat, times, search.tolerance)
    }
  }
}

// Whether more than four in five of the gaps between a fit's filled beats are whole cycles of one
// multiple that's in the range. A restart or a few strays can make the rest.
pub spec fn is_mostly_fraction(fit: Fit, search: Search) -> Bool {
  opaque

  any factor: Int {
    factor >= 2
      and fit.schedule.period * factor <= search.longest * fine_per_tick
      and are_mostly_multiples(gaps_of(fit.filled), factor)
  }
}

spec fn are_mostly_multiples(gaps: [Int], factor: Int) -> Bool {
  5 * gaps.count(gap => gap % factor == 0) > 4 * gaps.size
}

spec fn gaps_of(hits: [Hit]) -> [Int] {
  range_list(1, hits.size).map(at => hits[at].beat - hits[at - 1].beat)
}

// Returns the fit itself, or if it's mostly a fraction, the multiple that stands in its place.
// `tried` are the fits that it won against.
pub fn whole(fit: Fit, tried: [Fit], stream: Stream) -> Fit {
  proved require is_measured(fit, stream)
  proved require every rival in tried { is_measured(rival, stream) }
  claim is_measured(result, stream) and not is_mostly_fraction(result, stream.search)
  claim every rival in tried {
    if rival.on_beat == result.on_beat and not is_mostly_fraction(rival, stream.search) {
      result.empty_cycles() <= rival.empty_cycles()
    }
  }

  // A multiple has gaps of its own, so it may have to give way in turn.
  var current = fit
  while stand_in(current, stream) is some(longer) {
    decreases stream.search.longest * fine_per_tick - current.schedule.period

    // A fraction bends to reach its odd events, and may miss whole runs. So the multiple may have
    // been tuned better already, or tried at a better phase.
    alike = tried.filter(other => {
      other.schedule.period > current.schedule.period
        and (other.schedule.whole_period() - longer.schedule.whole_period()).abs()
          <= stream.search.tolerance
    })

    current = (alike + [longer]).max_by(other => other.score) else never
  }

  with_fewest_empty_cycles(current, tried, stream.search)
}

// Chooses among the fits that hold the same events as this one, and aren't mostly fractions.
fn with_fewest_empty_cycles(fit: Fit, tried: [Fit], search: Search) -> Fit {
  proved require every rival in tried { are_rising(rival.filled) }
  claim identical(result, fit) or any rival in tried {
    identical(result, rival) and not is_mostly_fraction(rival, search)
  }

  claim every rival in tried {
    if rival.on_beat == result.on_beat and not is_mostly_fraction(rival, search) {
      result.empty_cycles() <= rival.empty_cycles()
    }
  }

  var best = fit
  for rival in tried {
    invariant best.on_beat == fit.on_beat

    if rival.on_beat != fit.on_beat or rival.empty_cycles() >= best.empty_cycles() { continue }
    if dominant_factor(rival, search) is none { best = rival }
  }

  best
}

// Returns the longest multiple that most of a fit's gaps keep to, at its best phase.
pub fn stand_in(fit: Fit, stream: Stream) -> Fit? {
  proved require is_measured(fit, stream)
  claim if result is some(longer) {
    is_measured(longer, stream) and longer.schedule.period > fit.schedule.period
  } else {
    not is_mostly_fraction(fit, stream.search)
  }

  if stand_in_at_the_end(fit, stream) is some(longer) { return longer }

  factor = try dominant_factor(fit, stream.search)
  beat = best_phase(fit, factor, stream.chance)
  schedule = fit.schedule.multiple(factor, beat.floor_mod(factor))
  proof keeps_an_event(fit, schedule, factor, beat, stream.times, stream.search.tolerance)
  measure(schedule, stream)
}

// A true period at the very end of the range may be estimated as just outside it. It still stands
// in, if the longest period in the range fills as many beats.
fn stand_in_at_the_end(fit: Fit, stream: Stream) -> Fit? {
  proved require is_measured(fit, stream)
  claim if result is some(longer) {
    is_measured(longer, stream) and longer.schedule.period > fit.schedule.period
  }

  factor = largest_factor(fit.schedule, stream.search) + 1
  excess = fit.schedule.period * factor - i128(stream.search.longest) * fine_per_tick
  if excess >= i128(2 * stream.search.tolerance + 1) * fine_per_tick { return none }
  if not divides_most(factor, gaps_between(fit.filled)) { return none }

  kept = fullest_phase(fit.filled, factor)
  longer = try measure(centered(kept, factor, stream.search.longest), stream)
  if longer.filled.size >= kept.size { longer } else { none }
}

// Returns a filled beat on the phase of a multiple that has the most evidence.
fn best_phase(fit: Fit, factor: Int, chance: Chance) -> Beat {
  require factor >= 2
  proved require fit.schedule.period * factor <= max_period * fine_per_tick
  claim has_beat(fit.filled, result)

  sorted = fit.filled.sorted_by(hit => hit.beat.floor_mod(factor))
  phases = sorted.chunks_by(hit => hit.beat.floor_mod(factor))
  best = phases.max_by(hits => {
    schedule = fit.schedule.multiple(factor, hits[0].beat.floor_mod(factor))
    chance.score(schedule, hits.map(hit => Hit { ..hit, beat: hit.beat.floor_div(factor) }))
  })

  (best else never)[0].beat
}

// Returns the largest factor that makes a fit mostly a fraction.
pub fn dominant_factor(fit: Fit, search: Search) -> Int? {
  spec limit = largest_factor(fit.schedule, search)

  proved require are_rising(fit.filled)
  claim (result is not none) == is_mostly_fraction(fit, search)
  claim if result is some(factor) {
    2 <= factor <= limit
      and are_mostly_multiples(gaps_of(fit.filled), factor)
      and every larger in factor + 1..=limit {
        not are_mostly_multiples(gaps_of(fit.filled), larger)
      }
  }

  gaps = gaps_between(fit.filled)
  prove gaps == gaps_of(fit.filled)
  divisors_of_most(gaps, largest_factor(fit.schedule, search)).max()
}

// Whether most runs begin on the beats of a multiple that's in the range, and longer than an
// outage.
pub fn runs_keep_a_multiple(schedule: Schedule, filled: [Hit], search: Search) -> Bool {
  starts = groups(filled, outage_factor).filter(group => group.size > 1).map(run => run[0])
  gaps = gaps_between(starts).filter(gap => gap > 0)
  divisors_of_most(gaps, largest_factor(schedule, search)).any(factor => factor > outage_factor)
}

fn divides_most(factor: Int, gaps: [Int]) -> Bool {
  require factor >= 2
  claim result == are_mostly_multiples(gaps, factor)

  5 * gaps.count(gap => gap % factor == 0) > 4 * gaps.size
}

fn divisors_of_most(gaps: [Int], largest: Int) -> List<Int> {
  proved require every gap in gaps { gap > 0 }
  claim every factor in result {
    2 <= factor <= largest and are_mostly_multiples(gaps, factor)
  }

  claim every factor in 2..=largest {
    if are_mostly_multiples(gaps, factor) { result.has(factor) }
  }

  // Such a factor divides one of any fifth of the gaps, and the shortest are the quickest to try.
  sorted = gaps.sorted()
  fifth = gaps.size.ceil_div(5)
  factors = divisors_of_any(sorted[..fifth], largest)
  prove every factor in 2..=largest {
    if are_mostly_multiples(gaps, factor) { factors.has(factor) }
  } by {
    if are_mostly_multiples(gaps, factor) { divides_one_of_a_fifth(factor, sorted, fifth) }
  }

  factors.filter(factor => divides_most(factor, gaps))
}
