// Follows up rough schedules, by tuning each one and then measuring it exactly.

import ./chance { Chance }
import ./fit { Fit, measure, winner }
import ./fractions { fraction }
import ./moves { straightened }
import ./multiples { is_measured, multiples, whole }
import ./schedule { Schedule }
import ./search { Search }
import ./ticks { Time }
import ./tuning { Lead, is_in_range, tune }

// The leader's multiples and its likeliest fraction are tried against it. If one takes the lead,
// its own are tried in turn. The lead seldom changes even twice.
const rounds_of_rivals = 4

// Returns every fit that was tried.
pub fn follow(leads: [Lead], times: [Time], search: Search, chance: Chance) -> List<Fit> {
  require times.size > 0
  proved require times.is_sorted()
  claim every fit in result { is_measured(fit, times, search) }

  var fits = measure_all(leads.flat_map(lead => tune(lead, search, times)), times, search, chance)
  var previous: Schedule? = none
  for _ in 0..rounds_of_rivals {
    invariant every fit in fits { is_measured(fit, times, search) }

    leader = winner(fits, chance) else return []
    if leader.schedule == previous { break }
    previous = leader.schedule
    longer = multiples(leader.schedule, leader.filled, search)
    shorter = fraction(leader, times, search, chance).map(lead => tune(lead, search, times)) else []
    fits.append(measure_all(longer + shorter, times, search, chance))
  }

  fits
}

// Returns the winner, or the fit that stands in for it if it's a fraction or cuts across a move.
pub fn champion(fits: [Fit], times: [Time], search: Search, chance: Chance) -> Fit? {
  require times.size > 0
  proved require times.is_sorted() and every fit in fits { is_measured(fit, times, search) }
  claim (result is none) == fits.is_empty()
  claim if result is some(fit) { is_measured(fit, times, search) }

  fit = whole(try winner(fits, chance), fits, times, search, chance)
  whole(straightened(fit, times, search, chance) else return fit, fits, times, search, chance)
}

pub fn measure_all(
  schedules: [Schedule],
  times: [Time],
  search: Search,
  chance: Chance,
) -> List<Fit> {
  proved require times.is_sorted()
  proved require every schedule in schedules { is_in_range(schedule, search) }
  claim every fit in result { is_measured(fit, times, search) }

  schedules.filter_map(schedule => measure(schedule, times, search.tolerance, chance))
}
