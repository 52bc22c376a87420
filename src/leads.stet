// Follows up rough schedules, by tuning each one and then measuring it exactly.

import ./band { fold, leads_in }
import ./fit { Fit, are_rising, is_measured, measure_all, winner }
import ./fractions { whole }
import ./moves { straightened }
import ./nearby { tuning_reach }
import ./rivals { fraction, multiples }
import ./schedule { Schedule }
import ./search { is_in_range }
import ./stream { Stream }
import ./ticks { Time }
import ./tuning { Lead, tune }

// The leader's multiples and its likeliest fraction are tried against it. If one takes the lead,
// its own are tried in turn. The lead seldom changes even twice.
const rounds_of_rivals = 4

// A score that no faint rhythm reaches, nor a schedule that has borrowed a crowd's events.
const beyond_doubt = 50.0

// Tunes and measures the leads, and their rivals. Unless one of those is beyond doubt, it searches
// twice more, for a job inside a crowd's hours and for one outside them. Returns every fit that was
// measured against the whole stream.
pub fn follow(leads: [Lead], stream: Stream) -> List<Fit> {
  claim every fit in result { is_measured(fit, stream) }

  fits = with_rivals(leads, stream)
  if fits.any(fit => fit.score > beyond_doubt) { return fits }

  // A crowd can tower over a job in every histogram.
  var hidden = leads_in_hours(fits, stream)
  if lead_after_hours(stream) is some(lead) { hidden.push(lead) }
  fits + with_rivals(hidden, stream)
}

// A job that's inside a crowd's hours has a multiple of the crowd's period, and draws the luckiest
// schedule through that crowd to its own events.
fn leads_in_hours(fits: [Fit], stream: Stream) -> List<Lead> {
  proved require every fit in fits {
    is_in_range(fit.schedule, stream.search) and are_rising(fit.filled)
  }

  chance = stream.chance
  crowd = fits.max_by(fit => chance.score_at_best(fit.schedule, fit.filled)) else return []
  if chance.score_at_best(crowd.schedule, crowd.filled) <= max(crowd.score, 0.0) { return [] }
  multiples(crowd.schedule, crowd.filled, stream.search)
    .map(schedule => Lead { schedule, reach: tuning_reach(stream.search) })
}

// A job that's outside a crowd's hours is alone there. So if only a few events are far from any
// other, those are searched by themselves.
fn lead_after_hours(stream: Stream) -> Lead? {
  times = stream.times
  mean_gap = stream.span() / times.size
  var lonely = List<Time>()
  for at in 1..times.size - 1 {
    if min(times[at] - times[at - 1], times[at + 1] - times[at]) > mean_gap {
      lonely.push(times[at])
    }
  }

  // Of events that are spread evenly at random, about one in seven is lonely.
  if lonely.is_empty() or 16 * lonely.size > times.size { return none }

  among = stream.among(lonely)
  fits = with_rivals(leads_in(fold(stream.search, lonely), lonely), among)
  Lead { schedule: (try winner(fits, among.chance)).schedule, reach: tuning_reach(stream.search) }
}

fn with_rivals(leads: [Lead], stream: Stream) -> List<Fit> {
  claim every fit in result { is_measured(fit, stream) }

  var fits = measure_all(leads.flat_map(lead => tune(lead, stream)), stream)
  var previous: Schedule? = none
  for _ in 0..rounds_of_rivals {
    invariant every fit in fits { is_measured(fit, stream) }

    leader = winner(fits, stream.chance) else return []
    if leader.schedule == previous { break }
    previous = leader.schedule
    longer = multiples(leader.schedule, leader.filled, stream.search)
    shorter = fraction(leader, stream).map(lead => tune(lead, stream)) else []
    fits.append(measure_all(longer + shorter, stream))
  }

  fits
}

// Returns the winner, or the fit that stands in for it if it's a fraction or cuts across a move.
pub fn champion(fits: [Fit], stream: Stream) -> Fit? {
  proved require every fit in fits { is_measured(fit, stream) }
  claim (result is none) == fits.is_empty()
  claim if result is some(fit) { is_measured(fit, stream) }

  fit = whole(try winner(fits, stream.chance), fits, stream)
  whole(straightened(fit, stream) else return fit, fits, stream)
}
