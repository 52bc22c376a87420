// Jobs that share a period blend into a fraction of it, which has all of their events and many
// empty beats. The blend gives itself away at that period, where a few phases are full and the
// others are all but empty.

import ./fit { Fit, are_rising }
import ./multiples { largest_factor, multiple }
import ./odds { surprise }
import ./schedule { Hit, Schedule, max_beat }
import ./search { Search, is_in_range }

const most_jobs = 7

// Returns a schedule for each job that a fit is a blend of, or nothing if it isn't one. `in_full`
// is the same schedule with the stronger rhythms' events too.
pub fn blended_jobs(fit: Fit, in_full: Fit, search: Search) -> List<Schedule> {
  proved require is_in_range(fit.schedule, search) and are_rising(fit.filled)
  claim never panics
  claim every job in result { job.period >= fit.schedule.period }

  lent = in_full.filled.filter(hit => {
    fit.first_beat() < hit.beat < fit.last_beat() and not fit.fills(hit.beat)
  })

  // A multiple at the very end of the range may be estimated as just outside it. The longest period
  // in the range then stands for it, if that keeps all of its events.
  largest = min(largest_factor(fit.schedule, search) + 1, fit.full_cycles())
  for factor in likely_factors(fit.filled, largest) {
    var jobs = List<Schedule>()
    for hits in fuller_phases(fit, lent, factor) {
      job = multiple(fit.schedule, factor, hits, search)
      if hits.any(hit => job.hit(hit.time, search.tolerance) is none) { return [] }
      jobs.push(job)
    }

    if not jobs.is_empty() { return jobs }
  }

  []
}

// Every factor up to this is tried. There can be far too many larger ones, so of those it's only
// the commonest distances between nearby filled beats.
const every_factor_to = 256
const distances_tried = 32

// Returns factors from 2 to `largest`, smallest first.
fn likely_factors(filled: [Hit], largest: Int) -> List<Int> {
  claim every factor in result { factor >= 2 }

  var counts = Map<Int, Int>()
  for at, hit in filled {
    for later in filled[at + 1..].first_items(2 * most_jobs) {
      distance = later.beat - hit.beat
      if every_factor_to < distance <= largest { counts.increment(distance) }
    }
  }

  commonest = counts.entry_list().sorted_by(entry => entry.value).last_items(distances_tried)
  (
    List.filled_by(every_factor_to, at => at + 1) + commonest.map(entry => entry.key).sorted()
  ).filter(factor => 2 <= factor <= largest)
}

type Beats = Int where 0 <= it <= max_beat + 1

// The beats of one phase: how many there are, the fit's own events on them, and how many only a
// stronger rhythm's events fill. Those last say nothing either way.
data Tally { beats: Beats, own: List<Hit>, lent: Size }

fn Tally.open(self) -> Int { @beats - @lent }
fn Tally.is_mostly_lent(self) -> Bool { 2 * @lent > @beats }
fn Tally.is_fuller(self) -> Bool { not @is_mostly_lent() and 2 * @own.size > @open() }

// Returns the events of each phase of a multiple that's over half filled, if there are at most
// seven and the others are at most a fifth filled. A stronger rhythm's phase is in neither group.
fn fuller_phases(fit: Fit, lent: [Hit], factor: Int) -> List<List<Hit>> {
  proved require factor >= 2 and fit.full_cycles() >= 0
  claim every hits in result { hits.size > 0 }

  apart = tallies(fit, lent, factor).filter(tally => tally.is_fuller() or tally.is_mostly_lent())
  fuller = apart.filter(tally => tally.is_fuller())
  if fuller.size > most_jobs or apart.size == factor { return [] }

  other_beats = i128(fit.full_cycles() + 1 - lent.size) - apart.sum(tally => i128(tally.open()))
  other_filled = i128(fit.filled.size) - apart.sum(tally => i128(tally.own.size))
  if 5 * other_filled > other_beats { return [] }

  // A sparse rhythm has so many multiples, each with so many phases, that luck fills some. So where
  // most events are on the other phases, a fuller one has to be more than luck.
  is_sparse = other_filled >= fuller.sum(tally => i128(tally.own.size))
  rate = F64(other_filled) / F64(other_beats)
  fuller.filter(tally => not (is_sparse and is_luck(tally, rate, factor))).map(tally => tally.own)
}

// Whether beats that are filled at this rate would make a phase so full over once in 100 tries, at
// some factor up to this one.
fn is_luck(tally: Tally, rate: F64, factor: Int) -> Bool {
  surprise(tally.own.size, tally.open(), rate) < (100.0 * F64(factor).powi(2)).ln()
}

// Leaves out the phases that have no event at all.
fn tallies(fit: Fit, lent: [Hit], factor: Int) -> List<Tally> {
  proved require factor >= 2 and fit.full_cycles() >= 0

  own = fit.filled.group_by(hit => hit.beat.floor_mod(factor))
  others = lent.group_by(hit => hit.beat.floor_mod(factor))
  Set.of(own.keys() + others.keys()).map(phase => Tally {
    beats: beats_on(phase, factor, fit),
    own: own.get(phase) else [],
    lent: others.get(phase)?.size else 0,
  })
}

// Counts the beats on a phase, from a fit's first filled beat to its last.
fn beats_on(phase: Int, factor: Int, fit: Fit) -> Beats {
  proved require factor >= 2 and fit.full_cycles() >= 0

  wait = Int((i128(phase) - fit.first_beat()).floor_mod(i128(factor)))
  (fit.full_cycles() - wait) / factor + 1
}
