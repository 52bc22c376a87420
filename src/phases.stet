// Jobs that share a period blend into a fraction of it, which has all of their events and many
// empty beats. The blend gives itself away at that period, where a few phases are full and the
// others are all but empty.

import ./chance { surprise }
import ./fit { Fit }
import ./multiples { largest_factor, multiple }
import ./schedule { Hit, Schedule }
import ./search { Search }

const most_jobs = 7

// Returns a schedule for each job that a fit is a blend of, or nothing if it isn't one. `in_full`
// is the same schedule with the stronger rhythms' events too.
pub fn blended_jobs(fit: Fit, in_full: Fit, search: Search) -> List<Schedule> {
  lent = in_full.filled.filter(hit => {
    fit.first_beat() < hit.beat < fit.last_beat() and not fit.fills(hit.beat)
  })

  // A multiple at the very end of the range may be estimated as just outside it. The longest period
  // in the range then stands for it, if that keeps all of its events.
  largest = min(largest_factor(fit.schedule, search) + 1, fit.full_cycles())
  for factor in likely_factors(fit.filled, largest) {
    var jobs = List<Schedule>()
    for phase in fuller_phases(fit, lent, factor) {
      hits = fit.filled.filter(hit => hit.beat.floor_mod(factor) == phase)
      job = multiple(fit.schedule, factor, hits, search)
      if hits.any(hit => job.hit(hit.time, search.tolerance) is none) { return [] }
      jobs.push(job)
    }

    if not jobs.is_empty() { return jobs }
  }

  []
}

// Every factor up to this is tried. There can be far too many larger ones, so of those it's only
// the commonest distances between nearby filled beats.
const every_factor_to = 256
const distances_tried = 32

// Returns factors from 2 to `largest`, smallest first.
fn likely_factors(filled: [Hit], largest: Int) -> List<Int> {
  var counts = Map<Int, Int>()
  for at, hit in filled {
    for later in filled[at + 1..].first_items(2 * most_jobs) {
      distance = later.beat - hit.beat
      if every_factor_to < distance <= largest { counts.increment(distance) }
    }
  }

  commonest = counts.entry_list().sorted_by(entry => -entry.value)
  List.filled_by(max(min(largest, every_factor_to) - 1, 0), at => at + 2)
    + commonest.first_items(distances_tried).map(entry => entry.key).sorted()
}

// The beats of one phase: how many there are, how many the fit's own events fill, and how many
// only a stronger rhythm's do. Those last say nothing either way.
data Tally { phase: Int, beats: Int, own: Int = 0, lent: Int = 0 }

fn Tally.open(self) -> Int { @beats - @lent }

// Returns the phases of a multiple that are over half filled, if there are at most seven and the
// others are at most a fifth filled. A phase that a stronger rhythm keeps is in neither group.
fn fuller_phases(fit: Fit, lent: [Hit], factor: Int) -> List<Int> {
  all = tallies(fit, lent, factor)
  kept = all.filter(tally => 2 * tally.lent > tally.beats)
  fuller = all.filter(tally => 2 * tally.lent <= tally.beats and 2 * tally.own > tally.open())
  if fuller.size > most_jobs or kept.size + fuller.size == factor { return [] }

  other_beats = fit.full_cycles() + 1 - lent.size - (kept + fuller).sum(tally => tally.open())
  other_filled = fit.filled.size - (kept + fuller).sum(tally => tally.own)
  if 5 * other_filled > other_beats { return [] }

  // A sparse rhythm has so many multiples, each with so many phases, that luck fills some. So where
  // most events are on the other phases, a fuller one has to be more than luck.
  is_sparse = other_filled >= fuller.sum(tally => tally.own)
  rate = F64(other_filled) / F64(other_beats)
  fuller.filter(tally => not (is_sparse and is_luck(tally, rate, factor))).map(tally => tally.phase)
}

// Whether beats that are filled at this rate would make a phase so full over once in 100 tries,
// at some factor up to this one.
fn is_luck(tally: Tally, rate: F64, factor: Int) -> Bool {
  surprise(tally.own, tally.open(), rate) < (100.0 * F64(factor).powi(2)).ln()
}

// Leaves out the phases that have no event at all.
fn tallies(fit: Fit, lent: [Hit], factor: Int) -> List<Tally> {
  var found = Map<Int, Tally>()
  for hit in fit.filled {
    phase = hit.beat.floor_mod(factor)
    found.get_or_insert_by(phase, () => empty_tally(fit, phase, factor)).own += 1
  }

  for hit in lent {
    phase = hit.beat.floor_mod(factor)
    found.get_or_insert_by(phase, () => empty_tally(fit, phase, factor)).lent += 1
  }

  found.values()
}

fn empty_tally(fit: Fit, phase: Int, factor: Int) -> Tally {
  wait = (phase - fit.first_beat()).floor_mod(factor)
  Tally { phase, beats: (fit.full_cycles() - wait) / factor + 1 }
}
