// Finds all of a stream's rhythms, strongest first. Each one's events are then set aside, and the
// rest are searched as if they were the whole stream.

import ./band { Band }
import ./chance { Chance }
import ./fit { Fit, measure, winner }
import ./leads { follow }
import ./missed { is_late_run }
import ./multiples { usual_factor, whole }
import ./retries { are_retries }
import ./schedule { Schedule }
import ./search { Search }
import ./ticks { Time }
import ./tuning { Lead }

// All of the events, and what a rhythm among them has to meet.
pub data Stream { times: [Time], search: Search, min_cycles: Int, min_odds: Int }

// Returns the fits to list, in order of first beat and then of period. Each is measured against
// the whole stream. `bands` are the stream's own, which saves folding it again.
pub fn Stream.list(self, bands: [Band]) -> List<Fit> {
  var listed = List<Fit>(), rest = copy @times

  // Each round sets at least one event aside.
  for round in 0..@times.size {
    if rest.is_empty() { break }

    chance = Chance(@search, rest)
    leads = if round == 0 { bands.flat_map(band => band.leads(rest)) } else { @leads_among(rest) }
    fits = follow(leads, rest, @search, chance)
    if not fits.any(fit => @meets_odds(fit)) { break }

    // As for the single answer, the winner is chosen before its cycles are counted. If it's too
    // young it's still set aside, so that no fraction of it is found later.
    fit = whole(winner(fits, chance) else break, fits, rest, @search, chance)
    if @is_rhythm(fit, rest, chance)
        and @in_full(fit.schedule) is some(full)
        and @admit(edit listed, full) {
      rest.retain(time => not is_late_run(full, time, @search.tolerance))
    }

    rest = fit.off_the_beats(rest)
  }

  listed
}

fn Stream.leads_among(self, times: [Time]) -> List<Lead> {
  require times.size > 0

  @search.octaves().flat_map(octave => {
    var band = Band(octave)
    band.add(times, 0)
    band.leads(times)
  })
}

fn Stream.meets_odds(self, fit: Fit) -> Bool { fit.score >= F64(@min_odds).ln() }

// Whether a fit would be reported, if `times` were all the events that there are.
fn Stream.is_rhythm(self, fit: Fit, times: [Time], chance: Chance) -> Bool {
  fit.age() >= @min_cycles
    and @meets_odds(fit)
    and not are_retries(fit, times, chance, @min_cycles, @min_odds)
}

// Measures a schedule against every event, since one that was set aside still fills its beats.
fn Stream.in_full(self, schedule: Schedule) -> Fit? {
  require @times.size > 0

  measure(schedule, @times, @search.tolerance, Chance(@search, @times))
}

// Adds a fit to the list and returns true, unless that would break a rule. The events that it
// shares can make it a fraction, or leave a stronger rhythm too few of its own.
fn Stream.admit(self, edit listed: List<Fit>, fit: Fit) -> Bool {
  if fit.age() < @min_cycles or usual_factor(fit, @search) is not none { return false }

  all = (listed + [fit]).sorted_by(each => rank(each))
  if not all.all(each => @has_own_cycles(each, all)) { return false }
  listed = all
  true
}

fn rank(fit: Fit) -> (Int, i128) {
  (fit.schedule.time_of(fit.first_beat()), fit.schedule.period)
}

// Whether the events that a fit shares with no other span `min_cycles`.
fn Stream.has_own_cycles(self, fit: Fit, all: [Fit]) -> Bool {
  hits = fit.schedule.hits(fit.on_beat, @search.tolerance)
  first = hits.first_where(hit => @is_unshared(hit.time, all)) else return false
  last = hits.last_where(hit => @is_unshared(hit.time, all)) else return false
  last.beat - first.beat >= @min_cycles
}

fn Stream.is_unshared(self, time: Time, all: [Fit]) -> Bool {
  all.count(fit => fit.schedule.hit(time, @search.tolerance) is not none) == 1
}

// Returns the events that are on none of these fits' beats.
pub fn unrelated(fits: [Fit], times: [Time]) -> List<Time> {
  related = Set.of(fits.flat_map(fit => fit.on_beat))
  times.filter(time => not related.has(time))
}
