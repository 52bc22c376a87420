// Finds all of a stream's rhythms, strongest first. Each one's events are then set aside, and the
// rest are searched as if they were the whole stream.

import ./band { Band, fold, leads_in }
import ./chance { Chance }
import ./clusters { gathered }
import ./fit { Fit, is_measured, measure }
import ./leads { champion, follow }
import ./missed { late_runs, late_tolerances }
import ./multiples { is_mostly_fraction, usual_factor }
import ./phases { blended_jobs }
import ./retries { are_retries, first_tries }
import ./runs { steady_cycles }
import ./schedule { Hit, Schedule }
import ./search { Search, is_in_range }
import ./ticks { Time }
import ./tuning { Lead, tuning_reach }
import ./usual { Timetable }
import ./verdict { is_convincing, is_rhythm, meets_odds }

// All of the events, how they look to chance, and what a rhythm among them has to meet.
pub data Stream { times: [Time], chance: Chance, search: Search }

// A fit that may be listed, the events that it was found among, and how those look to chance.
type Job { fit: Fit, among: List<Time>, chance: Chance }

// The events that can still be evidence, and the share of the time that the others were taken from.
type Rest { times: List<Time>, taken: F64 = 0.0 }
  claim @times.is_sorted()

// Returns the fits to list, in order of first beat and then of period. Each is measured against
// the whole stream. `bands` are the stream's own, which saves folding it again.
pub fn Stream.list(self, bands: [Band]) -> List<Fit> {
  proved require @times.is_sorted()
  claim @can_be_listed(result)

  var listed = List<Fit>(), rest = Rest { times: copy @times }

  // Each round sets at least one event aside.
  for round in 0..@times.size {
    if rest.times.is_empty() { break }

    leads = if round == 0 {
      leads_in(bands, rest.times)
    } else {
      leads_in(fold(@search, rest.times), rest.times)
    }

    strongest = @strongest(leads, rest.times, rest.taken) else break
    if are_retries(strongest.fit, strongest.among, @search, strongest.chance) {
      rest.times = first_tries(strongest.fit, rest.times, strongest.chance)
      continue
    }

    for job in @jobs_in(strongest) { @consider(job, edit listed, edit rest) }
  }

  listed
}

// A job that isn't listed is set aside too, so that no fraction of it is found later.
fn Stream.consider(self, job: Job, edit listed: List<Fit>, edit rest: Rest) {
  require @times.size > 0
  proved require @times.is_sorted() and @is_found(job) and @can_be_listed(listed)
  claim @can_be_listed(listed)

  if rest.times.is_empty() { return }

  own = gathered(job.fit, rest.times, @search, @chance.among(rest.times, rest.taken)) else job.fit
  if @holds_up(job, rest.times)
      and @in_full(own.schedule) is some(fit)
      and @admit(edit listed, fit) {
    @set_aside_late_runs(fit, edit rest)
  }

  @set_aside(own, edit rest)
}

fn Stream.set_aside(self, fit: Fit, edit rest: Rest) {
  rest.times = fit.off_the_beats(rest.times)
  rest.taken += F64(2 * @search.tolerance + 1) / fit.schedule.period_in_ticks()
}

fn Stream.set_aside_late_runs(self, fit: Fit, edit rest: Rest) {
  require @times.size > 0

  late = late_runs(fit, @times, @search.tolerance)
  rest.times.retain(time => not late.has(time))

  period = fit.schedule.period_in_ticks()
  beats = F64(@times[@times.size - 1] - @times[0]) / period + 1.0
  empty_share = max(1.0 - F64(fit.filled.size) / beats, 0.0)
  rest.taken += empty_share * F64(2 * (late_tolerances - 1) * @search.tolerance) / period
}

// As for the single answer, the winner is chosen before its cycles are counted. Returns none if
// nothing here meets the odds.
fn Stream.strongest(self, leads: [Lead], times: [Time], taken: F64) -> Job? {
  require times.size > 0
  proved require times.is_sorted()
  claim if result is some(job) { @is_found(job) }

  chance = @chance.among(times, taken)
  fits = follow(leads, times, @search, chance)
  if not fits.any(fit => meets_odds(fit, @search)) { return none }

  fit = try champion(fits, times, @search, chance)
  Job { fit, among: copy times, chance }
}

// Whether a job would be reported, if the events that it's among were the whole stream.
fn Stream.is_rhythm(self, job: Job) -> Bool { is_rhythm(job.fit, job.among, @search, job.chance) }

// Whether a job still meets the odds by the events in `rest`, now that stronger ones are set aside.
fn Stream.holds_up(self, job: Job, rest: [Time]) -> Bool {
  proved require @is_found(job)

  left = Set.of(rest)
  among = job.among.filter(time => left.has(time))
  fit = measure(job.fit.schedule, among, @search.tolerance, job.chance) else return false
  is_convincing(fit, among, @search, job.chance)
}

// Each split at least doubles the period, and none is over 2^60.
const most_splits = 60

// Returns the jobs that are blended in this one, strongest first, or else just itself. They may be
// blends in turn, as an hourly job's days are if it rests at weekends.
fn Stream.jobs_in(self, top: Job) -> List<Job> {
  proved require @times.is_sorted() and @is_found(top)
  claim every job in result { @is_found(job) }

  var jobs = List<Job>(), pending: List<Job> = [top]
  for _ in 0..most_splits {
    invariant (every job in jobs { @is_found(job) }) and every job in pending { @is_found(job) }

    var next = List<Job>()
    for job in pending {
      invariant (every each in jobs { @is_found(each) }) and every each in next { @is_found(each) }

      if @split(job) is some(parts) { next.append(parts) } else { jobs.push(job) }
    }

    pending = next
  }

  (jobs + pending).sorted_by(job => -job.fit.score)
}

// Returns the jobs that take a blend's place, or none if it stays.
fn Stream.split(self, blend: Job) -> List<Job>? {
  proved require @times.is_sorted() and @is_found(blend)
  claim if result is some(parts) {
    every part in parts { @is_found(part) }
  }

  if not @is_rhythm(blend) { return none }

  var parts = List<Job>()
  for schedule in blended_jobs(blend.fit, try @in_full(blend.fit.schedule), @search) {
    parts.push(try @by_itself(schedule, blend))
  }

  if parts.is_empty() { return none }
  if parts.all(part => @is_rhythm(part)) or @is_one_young_job(parts, blend) { parts } else { none }
}

// A blend bends to suit all of its jobs, so each is tuned again to the events around its own beats.
fn Stream.by_itself(self, schedule: Schedule, blend: Job) -> Job? {
  proved require @is_found(blend) and schedule.period >= blend.fit.schedule.period
  claim if result is some(job) { @is_found(job) }

  reach = min(tuning_reach(@search), blend.fit.schedule.widest_reach())
  nearby = near_the_beats(schedule, blend.among, reach)
  if nearby.is_empty() { none } else { @strongest([Lead { schedule, reach }], nearby, 0.0) }
}

fn near_the_beats(schedule: Schedule, times: [Time], reach: Int) -> List<Time> {
  require 0 <= reach <= schedule.widest_reach()
  claim if times.is_sorted() { result.is_sorted() }

  schedule.hits(times, reach).map(hit => hit.time)
}

// Whether a blend is just a fraction of a job that's too young, with a few strays on its beats.
fn Stream.is_one_young_job(self, parts: [Job], blend: Job) -> Bool {
  [part] = parts else return false
  part.fit.age() < @search.min_cycles and 2 * part.fit.filled.size > blend.fit.filled.size
}

// Measures a schedule against every event, since one that was set aside still fills its beats.
fn Stream.in_full(self, schedule: Schedule) -> Fit? {
  proved require @times.is_sorted() and is_in_range(schedule, @search)
  claim if result is some(fit) { is_measured(fit, @times, @search) }

  measure(schedule, @times, @search.tolerance, @chance)
}

// Adds a fit to the list and returns true, unless that would break a rule. The events that it
// shares can make it a fraction, or leave a stronger rhythm too few of its own.
fn Stream.admit(self, edit listed: List<Fit>, fit: Fit) -> Bool {
  proved require @can_be_listed(listed) and is_measured(fit, @times, @search)
  claim @can_be_listed(listed)

  if not @can_join(fit, listed) { return false }

  both = listed + [fit]
  older = listed.filter(stronger => not @only_looked_old(stronger, both))
  prove every each in older { @is_old_and_whole(each) }
  all = ranked(older + [fit])
  if not @all_have_own_cycles(all) { return false }
  listed = all
  true
}

// Whether a fit is no fraction, and is old enough both with and without the stronger ones' events.
fn Stream.can_join(self, fit: Fit, listed: [Fit]) -> Bool {
  proved require @are_in_range(listed) and is_measured(fit, @times, @search)
  claim if result { @is_old_and_whole(fit) }

  var own = copy fit.filled
  for stronger in listed { own = @unexplained(own, stronger) }
  min(fit.age(), steady_cycles(own)) >= @search.min_cycles and usual_factor(fit, @search) is none
}

// Returns the hits that are neither on a fit's beats nor its late runs.
fn Stream.unexplained(self, hits: [Hit], fit: Fit) -> List<Hit> {
  proved require is_in_range(fit.schedule, @search)

  late = late_runs(fit, hits.map(hit => hit.time), @search.tolerance)
  hits.filter(
    hit => fit.schedule.hit(hit.time, @search.tolerance) is none and not late.has(hit.time)
  )
}

// Whether a fit is a young rhythm that a few of the others' events made old enough. It then gives
// way to them. One that shares most of its events is a part of the weaker schedule, and stays.
fn Stream.only_looked_old(self, fit: Fit, all: [Fit]) -> Bool {
  proved require is_in_range(fit.schedule, @search) and @are_in_range(all)

  not @has_own_cycles(fit, all)
    and 2 * fit.filled.count(hit => @is_unshared(hit.time, all)) > fit.filled.size
}

// Gives each listed fit the nearest usual period that leaves them all enough cycles of their own.
pub fn Stream.with_usual_periods(self, estimates: [Fit], periods: [Int]) -> List<Fit> {
  proved require @times.is_sorted() and @can_be_listed(estimates)
  claim @can_be_listed(result)

  // No rhythm comes or goes.
  claim result.size == estimates.size
  claim every fit in result {
    any estimate in estimates { @stands_for(fit, estimate, periods) }
  }

  claim every estimate in estimates {
    any fit in result { @stands_for(fit, estimate, periods) }
  }

  choices = estimates.map(estimate => @timetable(periods).choices(estimate))
  fits = @choose(estimates, choices)
  prove every at in 0..fits.size { @stands_for(fits[at], estimates[at], periods) }

  all = ranked(fits)
  prove every fit in fits {
    spans_cycles_alone(fit, all, @search.min_cycles, @search.tolerance)
  } by {
    order_leaves_cycles_alone(fit, fits, all, @search.min_cycles, @search.tolerance)
  }

  all
}

fn Stream.timetable(self, periods: [Int]) -> Timetable {
  Timetable { periods, times: @times, search: @search }
}

// Puts one of each estimate's choices in its place if it can, and prefers the earlier ones.
fn Stream.choose(self, estimates: [Fit], choices: [List<Fit>]) -> List<Fit> {
  proved require choices.size == estimates.size and @all_span_cycles_alone(estimates)
  proved require @are_in_range(estimates) and every each in choices { @are_in_range(each) }
  claim @all_span_cycles_alone(result) and are_chosen(result, estimates, choices)

  nearest = List.filled_by(estimates.size, at => choices[at].first() else estimates[at])
  if @all_have_own_cycles(nearest) { return nearest }

  // One fit's change can make room for another's, so they're all tried again after each.
  var fits = copy estimates, nearer = copy choices
  while @first_allowed(fits, nearer) is some((at, choice)) {
    invariant nearer.size == choices.size and every each in 0..nearer.size {
      every fit in nearer[each] { is_among(fit, choices[each]) }
    }

    decreases nearer.sum(each => each.size)

    fits = replaced(fits, at, nearer[at][choice])
    nearer[at].truncate(choice)
  }

  fits
}

// Returns the first fit that can give way to one of its choices, and the first such choice.
fn Stream.first_allowed(self, fits: [Fit], choices: [List<Fit>]) -> (Int, Int)? {
  proved require choices.size == fits.size
  proved require @are_in_range(fits) and every each in choices { @are_in_range(each) }
  claim if result is some((at, choice)) {
    0 <= at < fits.size
      and 0 <= choice < choices[at].size
      and @all_span_cycles_alone(replaced(fits, at, choices[at][choice]))
  }

  for at in 0..fits.size {
    for choice, fit in choices[at] {
      if @all_have_own_cycles(replaced(fits, at, fit)) { return (at, choice) }
    }
  }

  none
}

fn replaced(fits: [Fit], at: Int, fit: Fit) -> List<Fit> {
  require 0 <= at < fits.size

  var all = copy fits
  all[at] = fit
  all
}

fn ranked(fits: [Fit]) -> List<Fit> {
  claim are_ranked(result) and every fit in result {
    any other in fits { identical(fit, other) }
  }

  claim is_permutation(result, fits)

  fits.sorted_by(fit => rank(fit))
}

pub fn rank(fit: Fit) -> (Int, i128) {
  first = fit.filled[0]
  (first.time - first.offset, fit.schedule.period)
}

fn Stream.all_have_own_cycles(self, all: [Fit]) -> Bool {
  proved require @are_in_range(all)
  claim if result {
    every fit in all {
      spans_cycles_alone(fit, all, @search.min_cycles, @search.tolerance)
    }
  }

  all.all(fit => @has_own_cycles(fit, all))
}

// Whether the events that a fit shares with no other span `min_cycles`.
fn Stream.has_own_cycles(self, fit: Fit, all: [Fit]) -> Bool {
  proved require is_in_range(fit.schedule, @search) and @are_in_range(all)
  claim if result {
    spans_cycles_alone(fit, all, @search.min_cycles, @search.tolerance)
  }

  first = fit.on_beat.first_where(time => @is_unshared(time, all)) else return false
  last = fit.on_beat.last_where(time => @is_unshared(time, all)) else return false
  from = fit.schedule.hit(first, @search.tolerance) else return false
  to = fit.schedule.hit(last, @search.tolerance) else return false
  to.beat - from.beat >= @search.min_cycles
}

fn Stream.is_unshared(self, time: Time, all: [Fit]) -> Bool {
  proved require @are_in_range(all)
  claim result == (holders(time, all, @search.tolerance) == 1)

  all.count(fit => fit.schedule.hit(time, @search.tolerance) is not none) == 1
}

// Returns the events that are on none of these fits' beats.
pub fn unrelated(fits: [Fit], times: [Time]) -> List<Time> {
  claim result == times.filter(time => not fits.any(fit => fit.on_beat.has(time)))

  related = Set.of(fits.flat_map(fit => fit.on_beat))
  times.filter(time => not related.has(time))
}

proof fn order_leaves_cycles_alone(
  fit: Fit,
  before: [Fit],
  after: [Fit],
  cycles: Int,
  tolerance: Int,
) {
  require is_permutation(after, before), spans_cycles_alone(fit, before, cycles, tolerance)
  claim spans_cycles_alone(fit, after, cycles, tolerance)
}

// The claims above are written in terms of these definitions, which are never compiled.

spec fn Stream.is_found(self, job: Job) -> Bool {
  opaque

  job.among.is_sorted() and is_measured(job.fit, job.among, @search)
}

spec fn Stream.are_in_range(self, fits: [Fit]) -> Bool {
  every fit in fits { is_in_range(fit.schedule, @search) }
}

pub spec fn Stream.can_be_listed(self, fits: [Fit]) -> Bool {
  opaque

  are_ranked(fits) and every fit in fits {
    @is_old_and_whole(fit) and spans_cycles_alone(fit, fits, @search.min_cycles, @search.tolerance)
  }
}

spec fn Stream.all_span_cycles_alone(self, fits: [Fit]) -> Bool {
  every fit in fits {
    spans_cycles_alone(fit, fits, @search.min_cycles, @search.tolerance)
  }
}

pub spec fn Stream.stands_for(self, fit: Fit, estimate: Fit, periods: [Int]) -> Bool {
  identical(fit, estimate) or @timetable(periods).may_replace(fit, estimate)
}

spec fn are_chosen(fits: [Fit], estimates: [Fit], choices: [List<Fit>]) -> Bool {
  fits.size == estimates.size == choices.size and every at in 0..fits.size {
    identical(fits[at], estimates[at]) or is_among(fits[at], choices[at])
  }
}

spec fn is_among(fit: Fit, fits: [Fit]) -> Bool {
  any other in fits { identical(fit, other) }
}

pub spec fn Stream.is_old_and_whole(self, fit: Fit) -> Bool {
  opaque

  is_measured(fit, @times, @search)
    and fit.full_cycles() >= @search.min_cycles
    and not is_mostly_fraction(fit, @search)
}

pub spec fn are_ranked(fits: [Fit]) -> Bool {
  every at in 1..fits.size { rank(fits[at - 1]) <= rank(fits[at]) }
}

// Two of a fit's events are `cycles` apart, and neither is on another's beats.
pub spec fn spans_cycles_alone(fit: Fit, all: [Fit], cycles: Int, tolerance: Int) -> Bool {
  opaque

  any first in fit.on_beat {
    any last in fit.on_beat {
      holders(first, all, tolerance) == 1
        and holders(last, all, tolerance) == 1
        and fit.schedule.are_cycles_apart(first, last, cycles, tolerance)
    }
  }
}

pub spec fn holders(time: Time, all: [Fit], tolerance: Int) -> Int {
  opaque

  all.count(fit => fit.schedule.is_on_a_beat(time, tolerance))
}
