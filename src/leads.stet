// Follows up rough schedules, by tuning each one and then measuring it exactly.

import ./band { fold, leads_in }
import ./chance { Chance }
import ./fit { Fit, are_rising, is_measured, measure_all, winner }
import ./fractions { fraction }
import ./moves { straightened }
import ./multiples { multiples, whole }
import ./schedule { Schedule }
import ./search { Search, is_in_range }
import ./ticks { Time }
import ./tuning { Lead, tune, tuning_reach }

// The leader's multiples and its likeliest fraction are tried against it. If one takes the lead,
// its own are tried in turn. The lead seldom changes even twice.
const rounds_of_rivals = 4

// A score that no faint rhythm reaches, nor a schedule that has borrowed a crowd's events.
const beyond_doubt = 50.0

// Returns every fit that was tried.
pub fn follow(leads: [Lead], times: [Time], search: Search, chance: Chance) -> List<Fit> {
  require times.size > 0
  proved require times.is_sorted()
  claim every fit in result { is_measured(fit, times, search) }

  fits = with_rivals(leads, times, search, chance)
  if fits.any(fit => fit.score > beyond_doubt) { return fits }

  // A crowd can tower over a job in every histogram.
  var hidden = leads_in_hours(fits, search, chance)
  if lead_after_hours(times, search, chance) is some(lead) { hidden.push(lead) }
  fits + with_rivals(hidden, times, search, chance)
}

// A job that's inside a crowd's hours has a multiple of the crowd's period, and draws the luckiest
// schedule through that crowd to its own events.
fn leads_in_hours(fits: [Fit], search: Search, chance: Chance) -> List<Lead> {
  proved require every fit in fits { is_in_range(fit.schedule, search) and are_rising(fit.filled) }

  crowd = fits.max_by(fit => chance.score_at_best(fit.schedule, fit.filled)) else return []
  if chance.score_at_best(crowd.schedule, crowd.filled) <= max(crowd.score, 0.0) { return [] }
  multiples(crowd.schedule, crowd.filled, search)
    .map(schedule => Lead { schedule, reach: tuning_reach(search) })
}

// A job that's outside a crowd's hours is alone there. So if only a few events are far from any
// other, those are searched by themselves.
fn lead_after_hours(times: [Time], search: Search, chance: Chance) -> Lead? {
  require times.size > 0
  proved require times.is_sorted()

  mean_gap = (times[times.size - 1] - times[0]) / times.size
  var lonely = List<Time>()
  for at in 1..times.size - 1 {
    if min(times[at] - times[at - 1], times[at + 1] - times[at]) > mean_gap {
      lonely.push(times[at])
    }
  }

  // Of events that are spread evenly at random, about one in seven is lonely.
  if lonely.is_empty() or 16 * lonely.size > times.size { return none }

  among = chance.among(lonely, 0.0)
  fits = with_rivals(leads_in(fold(search, lonely), lonely), lonely, search, among)
  Lead { schedule: (try winner(fits, among)).schedule, reach: tuning_reach(search) }
}

fn with_rivals(leads: [Lead], times: [Time], search: Search, chance: Chance) -> List<Fit> {
  require times.size > 0
  proved require times.is_sorted()
  claim every fit in result { is_measured(fit, times, search) }

  var fits = measure_all(leads.flat_map(lead => tune(lead, search, times)), times, search, chance)
  var previous: Schedule? = none
  for _ in 0..rounds_of_rivals {
    invariant every fit in fits { is_measured(fit, times, search) }

    leader = winner(fits, chance) else return []
    if leader.schedule == previous { break }
    previous = leader.schedule
    longer = multiples(leader.schedule, leader.filled, search)
    shorter = fraction(leader, times, search, chance).map(lead => tune(lead, search, times)) else []
    fits.append(measure_all(longer + shorter, times, search, chance))
  }

  fits
}

// Returns the winner, or the fit that stands in for it if it's a fraction or cuts across a move.
pub fn champion(fits: [Fit], times: [Time], search: Search, chance: Chance) -> Fit? {
  require times.size > 0
  proved require times.is_sorted() and every fit in fits { is_measured(fit, times, search) }
  claim (result is none) == fits.is_empty()
  claim if result is some(fit) { is_measured(fit, times, search) }

  fit = whole(try winner(fits, chance), fits, times, search, chance)
  whole(straightened(fit, times, search, chance) else return fit, fits, times, search, chance)
}
