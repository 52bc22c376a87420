// Proposes the multiples and the likeliest fraction of the leading schedule, so that it doesn't win
// unopposed.
//
// A faint rhythm can stand out in the histogram of a fraction of its period, and by bad luck not in
// its own. And the candidates that a stream has settled on may suit a multiple of a new job's
// period, and not the period itself.

import ./divisors { divisors }
import ./fit { Fit, are_rising }
import ./multiples { largest_factor, multiple }
import ./nearby { tuning_reach }
import ./numbers { commonest }
import ./odds { beyond_luck }
import ./runs { gaps_between }
import ./schedule { Hit, Schedule, fine_per_tick }
import ./search { Search, is_in_range }
import ./stream { Stream }
import ./ticks { has_near }
import ./tuning { Lead }

// These are always tried, since many unrelated events can hide any pattern in the gaps.
const small_factors = [2, 3, 4, 5, 6, 7]

// If the filled beats are all some number of beats apart, that number divides the commonest gap
// between them. Unlike a common divisor of every gap, this survives a few unrelated events.
pub fn multiples(schedule: Schedule, filled: [Hit], search: Search) -> List<Schedule> {
  require filled.size > 0
  proved require is_in_range(schedule, search) and are_rising(filled)
  claim every proposal in result { is_in_range(proposal, search) }

  gap = commonest(gaps_between(filled)) else return []
  largest = largest_factor(schedule, search)

  // A fraction's period is only an estimate. If the true one is at the very end of the range, the
  // multiple that stands for it may be just outside, so the first factor that's too large counts.
  var factors = divisors(gap, largest + 1)
  for factor in small_factors {
    if factor <= largest + 1 { factors.push_unique(factor) }
  }

  factors.map(factor => multiple(schedule, factor, filled, search))
}

// Returns a lead for the fraction of a fit's period that the events between its beats keep best, if
// they fill over a quarter of its other beats, and more than chance would.
pub fn fraction(fit: Fit, stream: Stream) -> Lead? {
  (period, shortest) = (fit.schedule.period, i128(stream.search.shortest) * fine_per_tick)
  reach = tuning_reach(stream.search)

  // The period is only an estimate, so a fraction may seem to be just short of the range. And there
  // are too few events to fill a quarter of a very short one's beats.
  in_range = (period + i128(reach) * fine_per_tick) / shortest
  largest = Int(min(in_range, i128(4 * stream.times.size / fit.filled.size)))

  var best: Int? = none, most = 0.0
  for factor in 2..=largest {
    found = filled_between(fit, factor, stream)
    if 4 * found <= fit.filled.size
        or stream.chance.score_of_gap(found, fit.filled.size) < beyond_luck {
      continue
    }

    // Half the right factor finds as many, and twice it finds half as many.
    merit = F64(factor) * F64(found).powi(2)
    if merit > most { (best, most) = (factor, merit) }
  }

  middle = fit.filled[fit.filled.size / 2]
  through = (i128(middle.time) - middle.offset) * fine_per_tick
  Lead { schedule: Schedule.through(through, max(period / try best, shortest)), reach }
}

// Tries one of a fraction's beats after each filled beat, and counts those that have an event.
fn filled_between(fit: Fit, factor: Int, stream: Stream) -> Size {
  require factor >= 2

  (step, reach) = (fit.schedule.period / factor, stream.chance.gap_reach())
  var found = 0
  for at, hit in fit.filled {
    ahead = 1 + at % (factor - 1)
    if has_near(stream.times, i128(hit.time) + step * ahead / fine_per_tick, reach) { found += 1 }
  }

  found
}
