// Finds all of a stream's rhythms, strongest first. Each one's events are then set aside, and the
// rest are searched as if they were the whole stream.

import ./band { Band, fold, leads_in }
import ./clusters { gathered }
import ./fit { Fit, is_measured, measure }
import ./leads { champion, follow }
import ./missed { late_runs, late_tolerances }
import ./multiples { is_mostly_fraction, usual_factor }
import ./phases { blended_jobs }
import ./retries { are_retries, first_tries }
import ./runs { steady_cycles }
import ./schedule { Hit, Schedule }
import ./search { Search, is_in_range }
import ./stream { Stream }
import ./ticks { Time }
import ./tuning { Lead, tuning_reach }
import ./usual { Timetable }
import ./verdict { is_convincing, is_rhythm, meets_odds }

// A fit that may be listed, and the events that it was found among.
type Job { fit: Fit, among: Stream }

// The events that can still be evidence, and the share of the time that the others were taken from.
type Rest { times: List<Time>, taken: F64 = 0.0 }
  claim @times.is_sorted()

// Returns the fits to list, in order of first beat and then of period. Each is measured against
// the whole stream. `bands` are the stream's own, which saves folding it again.
pub fn list(bands: [Band], stream: Stream) -> List<Fit> {
  claim can_be_listed(result, stream)

  var listed = List<Fit>(), rest = Rest { times: copy stream.times }

  // Each round sets at least one event aside.
  for round in 0..stream.times.size {
    if rest.times.is_empty() { break }

    leads = if round == 0 {
      leads_in(bands, rest.times)
    } else {
      leads_in(fold(stream.search, rest.times), rest.times)
    }

    top = strongest(leads, stream.among(rest.times, rest.taken)) else break
    if are_retries(top.fit, top.among) {
      rest.times = first_tries(top.fit, top.among)
      continue
    }

    for job in jobs_in(top, stream) { consider(job, edit listed, edit rest, stream) }
  }

  listed
}

// A job that isn't listed is set aside too, so that no fraction of it is found later.
fn consider(job: Job, edit listed: List<Fit>, edit rest: Rest, stream: Stream) {
  proved require is_found(job, stream.search) and can_be_listed(listed, stream)
  claim can_be_listed(listed, stream)

  if rest.times.is_empty() { return }

  own = gathered(job.fit, stream.among(rest.times, rest.taken)) else job.fit

  // It's measured against every event, since one that was set aside still fills its beats.
  if holds_up(job, rest.times)
      and measure(own.schedule, stream) is some(fit)
      and admit(edit listed, fit, stream) {
    set_aside_late_runs(fit, edit rest, stream)
  }

  set_aside(own, edit rest, stream)
}

fn set_aside(fit: Fit, edit rest: Rest, stream: Stream) {
  rest.times = fit.off_the_beats(rest.times)
  rest.taken += F64(2 * stream.search.tolerance + 1) / fit.schedule.period_in_ticks()
}

fn set_aside_late_runs(fit: Fit, edit rest: Rest, stream: Stream) {
  late = late_runs(fit, stream.times, stream.search.tolerance)
  rest.times.retain(time => not late.has(time))

  period = fit.schedule.period_in_ticks()
  beats = F64(stream.span()) / period + 1.0
  empty_share = max(1.0 - F64(fit.filled.size) / beats, 0.0)
  rest.taken += empty_share * F64(2 * (late_tolerances - 1) * stream.search.tolerance) / period
}

// As for the single answer, the winner is chosen before its cycles are counted. Returns none if
// nothing here meets the odds.
fn strongest(leads: [Lead], take among: Stream) -> Job? {
  claim if result is some(job) { is_found(job, among.search) }

  fits = follow(leads, among)
  if not fits.any(fit => meets_odds(fit, among.search)) { return none }

  fit = try champion(fits, among)
  Job { fit, among }
}

// Whether a job still meets the odds by the events in `rest`, now that stronger ones are set aside.
fn holds_up(job: Job, rest: [Time]) -> Bool {
  proved require is_measured(job.fit, job.among)

  left = job.among.keeping(Set.of(rest)) else return false
  fit = measure(job.fit.schedule, left) else return false
  is_convincing(fit, left)
}

// Each split at least doubles the period, and none is over 2^60.
const most_splits = 60

// Returns the jobs that are blended in this one, strongest first, or else just itself. They may be
// blends in turn, as an hourly job's days are if it rests at weekends.
fn jobs_in(top: Job, stream: Stream) -> List<Job> {
  proved require is_found(top, stream.search)
  claim every job in result { is_found(job, stream.search) }

  var jobs = List<Job>(), pending: List<Job> = [top]
  for _ in 0..most_splits {
    invariant (every job in jobs { is_found(job, stream.search) })
      and every job in pending { is_found(job, stream.search) }

    var next = List<Job>()
    for job in pending {
      invariant (every each in jobs { is_found(each, stream.search) })
        and every each in next { is_found(each, stream.search) }

      if split(job, stream) is some(parts) { next.append(parts) } else { jobs.push(job) }
    }

    pending = next
  }

  (jobs + pending).sorted_by(job => -job.fit.score)
}

// Returns the jobs that take a blend's place, or none if it stays.
fn split(blend: Job, stream: Stream) -> List<Job>? {
  proved require is_found(blend, stream.search)
  claim if result is some(parts) {
    every part in parts { is_found(part, stream.search) }
  }

  if not is_rhythm(blend.fit, blend.among) { return none }

  var parts = List<Job>()
  for schedule in blended_jobs(blend.fit, try measure(blend.fit.schedule, stream), stream.search) {
    parts.push(try by_itself(schedule, blend, stream))
  }

  if parts.is_empty() { return none }
  if parts.all(part => is_rhythm(part.fit, part.among)) or is_one_young_job(parts, blend, stream) {
    parts
  } else {
    none
  }
}

// A blend bends to suit all of its jobs, so each is tuned again to the events around its own beats.
fn by_itself(schedule: Schedule, blend: Job, stream: Stream) -> Job? {
  proved require is_found(blend, stream.search) and schedule.period >= blend.fit.schedule.period
  claim if result is some(job) { is_found(job, stream.search) }

  reach = min(tuning_reach(stream.search), blend.fit.schedule.widest_reach())
  nearby = near_the_beats(schedule, blend.among.times, reach)
  if nearby.is_empty() { none } else { strongest([Lead { schedule, reach }], stream.among(nearby)) }
}

fn near_the_beats(schedule: Schedule, times: [Time], reach: Int) -> List<Time> {
  require 0 <= reach <= schedule.widest_reach()
  claim if times.is_sorted() { result.is_sorted() }

  schedule.hits(times, reach).map(hit => hit.time)
}

// Whether a blend is just a fraction of a job that's too young, with a few strays on its beats.
fn is_one_young_job(parts: [Job], blend: Job, stream: Stream) -> Bool {
  [part] = parts else return false
  part.fit.age() < stream.search.min_cycles and 2 * part.fit.filled.size > blend.fit.filled.size
}

// Adds a fit to the list and returns true, unless that would break a rule. The events that it
// shares can make it a fraction, or leave a stronger rhythm too few of its own.
fn admit(edit listed: List<Fit>, fit: Fit, stream: Stream) -> Bool {
  proved require can_be_listed(listed, stream) and is_measured(fit, stream)
  claim can_be_listed(listed, stream)

  if not can_join(fit, listed, stream) { return false }

  both = listed + [fit]
  older = listed.filter(stronger => not only_looked_old(stronger, both, stream))
  prove every each in older { is_old_and_whole(each, stream) }
  all = ranked(older + [fit])
  if not all_have_own_cycles(all, stream) { return false }
  listed = all
  true
}

// Whether a fit is no fraction, and is old enough both with and without the stronger ones' events.
fn can_join(fit: Fit, listed: [Fit], stream: Stream) -> Bool {
  proved require are_in_range(listed, stream) and is_measured(fit, stream)
  claim if result { is_old_and_whole(fit, stream) }

  var own = copy fit.filled
  for stronger in listed { own = unexplained(own, stronger, stream) }
  min(fit.age(), steady_cycles(own)) >= stream.search.min_cycles
    and usual_factor(fit, stream.search) is none
}

// Returns the hits that are neither on a fit's beats nor its late runs.
fn unexplained(hits: [Hit], fit: Fit, stream: Stream) -> List<Hit> {
  proved require is_in_range(fit.schedule, stream.search)

  late = late_runs(fit, hits.map(hit => hit.time), stream.search.tolerance)
  hits.filter(
    hit => fit.schedule.hit(hit.time, stream.search.tolerance) is none and not late.has(hit.time)
  )
}

// Whether a fit is a young rhythm that a few of the others' events made old enough. It then gives
// way to them. One that shares most of its events is a part of the weaker schedule, and stays.
fn only_looked_old(fit: Fit, all: [Fit], stream: Stream) -> Bool {
  proved require is_in_range(fit.schedule, stream.search) and are_in_range(all, stream)

  not has_own_cycles(fit, all, stream)
    and 2 * fit.filled.count(hit => is_unshared(hit.time, all, stream)) > fit.filled.size
}

// Gives each listed fit the nearest usual period that leaves them all enough cycles of their own.
pub fn with_usual_periods(estimates: [Fit], periods: [Int], stream: Stream) -> List<Fit> {
  proved require can_be_listed(estimates, stream)
  claim can_be_listed(result, stream)

  // No rhythm comes or goes.
  claim result.size == estimates.size
  claim every fit in result {
    any estimate in estimates { stands_for(fit, estimate, periods, stream) }
  }

  claim every estimate in estimates {
    any fit in result { stands_for(fit, estimate, periods, stream) }
  }

  choices = estimates.map(estimate => timetable(periods, stream).choices(estimate))
  fits = choose(estimates, choices, stream)
  prove every at in 0..fits.size { stands_for(fits[at], estimates[at], periods, stream) }

  all = ranked(fits)
  prove every fit in fits {
    spans_cycles_alone(fit, all, stream.search.min_cycles, stream.search.tolerance)
  } by {
    order_leaves_cycles_alone(fit, fits, all, stream.search.min_cycles, stream.search.tolerance)
  }

  all
}

fn timetable(periods: [Int], stream: Stream) -> Timetable { Timetable { periods, stream } }

// Puts one of each estimate's choices in its place if it can, and prefers the earlier ones.
fn choose(estimates: [Fit], choices: [List<Fit>], stream: Stream) -> List<Fit> {
  proved require choices.size == estimates.size and all_span_cycles_alone(estimates, stream)
  proved require are_in_range(estimates, stream)
    and every each in choices { are_in_range(each, stream) }
  claim all_span_cycles_alone(result, stream) and are_chosen(result, estimates, choices)

  nearest = List.filled_by(estimates.size, at => choices[at].first() else estimates[at])
  if all_have_own_cycles(nearest, stream) { return nearest }

  // One fit's change can make room for another's, so they're all tried again after each.
  var fits = copy estimates, nearer = copy choices
  while first_allowed(fits, nearer, stream) is some((at, choice)) {
    invariant nearer.size == choices.size and every each in 0..nearer.size {
      every fit in nearer[each] { is_among(fit, choices[each]) }
    }

    decreases nearer.sum(each => each.size)

    fits = replaced(fits, at, nearer[at][choice])
    nearer[at].truncate(choice)
  }

  fits
}

// Returns the first fit that can give way to one of its choices, and the first such choice.
fn first_allowed(fits: [Fit], choices: [List<Fit>], stream: Stream) -> (Int, Int)? {
  proved require choices.size == fits.size
  proved require are_in_range(fits, stream) and every each in choices { are_in_range(each, stream) }
  claim if result is some((at, choice)) {
    0 <= at < fits.size
      and 0 <= choice < choices[at].size
      and all_span_cycles_alone(replaced(fits, at, choices[at][choice]), stream)
  }

  for at in 0..fits.size {
    for choice, fit in choices[at] {
      if all_have_own_cycles(replaced(fits, at, fit), stream) { return (at, choice) }
    }
  }

  none
}

fn replaced(fits: [Fit], at: Int, fit: Fit) -> List<Fit> {
  require 0 <= at < fits.size

  var all = copy fits
  all[at] = fit
  all
}

fn ranked(fits: [Fit]) -> List<Fit> {
  claim are_ranked(result) and every fit in result {
    any other in fits { identical(fit, other) }
  }

  claim is_permutation(result, fits)

  fits.sorted_by(fit => rank(fit))
}

pub fn rank(fit: Fit) -> (Int, i128) {
  first = fit.filled[0]
  (first.time - first.offset, fit.schedule.period)
}

fn all_have_own_cycles(all: [Fit], stream: Stream) -> Bool {
  proved require are_in_range(all, stream)
  claim if result {
    every fit in all {
      spans_cycles_alone(fit, all, stream.search.min_cycles, stream.search.tolerance)
    }
  }

  all.all(fit => has_own_cycles(fit, all, stream))
}

// Whether the events that a fit shares with no other span `min_cycles`.
fn has_own_cycles(fit: Fit, all: [Fit], stream: Stream) -> Bool {
  proved require is_in_range(fit.schedule, stream.search) and are_in_range(all, stream)
  claim if result {
    spans_cycles_alone(fit, all, stream.search.min_cycles, stream.search.tolerance)
  }

  first = fit.on_beat.first_where(time => is_unshared(time, all, stream)) else return false
  last = fit.on_beat.last_where(time => is_unshared(time, all, stream)) else return false
  from = fit.schedule.hit(first, stream.search.tolerance) else return false
  to = fit.schedule.hit(last, stream.search.tolerance) else return false
  to.beat - from.beat >= stream.search.min_cycles
}

fn is_unshared(time: Time, all: [Fit], stream: Stream) -> Bool {
  proved require are_in_range(all, stream)
  claim result == (holders(time, all, stream.search.tolerance) == 1)

  all.count(fit => fit.schedule.hit(time, stream.search.tolerance) is not none) == 1
}

// Returns the events that are on none of these fits' beats.
pub fn unrelated(fits: [Fit], times: [Time]) -> List<Time> {
  claim result == times.filter(time => not fits.any(fit => fit.on_beat.has(time)))

  related = Set.of(fits.flat_map(fit => fit.on_beat))
  times.filter(time => not related.has(time))
}

proof fn order_leaves_cycles_alone(
  fit: Fit,
  before: [Fit],
  after: [Fit],
  cycles: Int,
  tolerance: Int,
) {
  require is_permutation(after, before), spans_cycles_alone(fit, before, cycles, tolerance)
  claim spans_cycles_alone(fit, after, cycles, tolerance)
}

// The claims above are written in terms of these definitions, which are never compiled.

spec fn is_found(job: Job, search: Search) -> Bool {
  opaque

  job.among.search == search and is_measured(job.fit, job.among)
}

spec fn are_in_range(fits: [Fit], stream: Stream) -> Bool {
  every fit in fits { is_in_range(fit.schedule, stream.search) }
}

pub spec fn can_be_listed(fits: [Fit], stream: Stream) -> Bool {
  opaque

  are_ranked(fits) and every fit in fits {
    is_old_and_whole(fit, stream)
      and spans_cycles_alone(fit, fits, stream.search.min_cycles, stream.search.tolerance)
  }
}

spec fn all_span_cycles_alone(fits: [Fit], stream: Stream) -> Bool {
  every fit in fits {
    spans_cycles_alone(fit, fits, stream.search.min_cycles, stream.search.tolerance)
  }
}

pub spec fn stands_for(fit: Fit, estimate: Fit, periods: [Int], stream: Stream) -> Bool {
  identical(fit, estimate) or timetable(periods, stream).may_replace(fit, estimate)
}

spec fn are_chosen(fits: [Fit], estimates: [Fit], choices: [List<Fit>]) -> Bool {
  fits.size == estimates.size == choices.size and every at in 0..fits.size {
    identical(fits[at], estimates[at]) or is_among(fits[at], choices[at])
  }
}

spec fn is_among(fit: Fit, fits: [Fit]) -> Bool {
  any other in fits { identical(fit, other) }
}

pub spec fn is_old_and_whole(fit: Fit, stream: Stream) -> Bool {
  opaque

  is_measured(fit, stream)
    and fit.full_cycles() >= stream.search.min_cycles
    and not is_mostly_fraction(fit, stream.search)
}

pub spec fn are_ranked(fits: [Fit]) -> Bool {
  every at in 1..fits.size { rank(fits[at - 1]) <= rank(fits[at]) }
}

// Two of a fit's events are `cycles` apart, and neither is on another's beats.
pub spec fn spans_cycles_alone(fit: Fit, all: [Fit], cycles: Int, tolerance: Int) -> Bool {
  opaque

  any first in fit.on_beat {
    any last in fit.on_beat {
      holders(first, all, tolerance) == 1
        and holders(last, all, tolerance) == 1
        and fit.schedule.are_cycles_apart(first, last, cycles, tolerance)
    }
  }
}

pub spec fn holders(time: Time, all: [Fit], tolerance: Int) -> Int {
  opaque

  all.count(fit => fit.schedule.is_on_a_beat(time, tolerance))
}
