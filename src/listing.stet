// Finds all of a stream's rhythms, strongest first. Each one's events are then set aside, and the
// rest are searched as if they were the whole stream.

import ./band { Band }
import ./chance { Chance }
import ./fit { Fit, measure, winner }
import ./leads { follow }
import ./missed { is_late_run, late_tolerances }
import ./multiples { usual_factor, whole }
import ./phases { blended_jobs }
import ./retries { are_retries, first_tries }
import ./runs { steady_cycles }
import ./schedule { Schedule }
import ./search { Search }
import ./ticks { Time }
import ./tuning { Lead, tuning_reach }

// All of the events, how they look to chance, and what a rhythm among them has to meet.
pub data Stream { times: [Time], chance: Chance, search: Search, min_cycles: Int, min_odds: Int }

// A fit that may be listed, the events that it was found among, and how those look to chance.
type Job { fit: Fit, among: List<Time>, chance: Chance }

// The events that can still be evidence, and the share of the time that the others were taken from.
type Rest { times: List<Time>, taken: F64 = 0.0 }

// Returns the fits to list, in order of first beat and then of period. Each is measured against
// the whole stream. `bands` are the stream's own, which saves folding it again.
pub fn Stream.list(self, bands: [Band]) -> List<Fit> {
  var listed = List<Fit>(), rest = Rest { times: copy @times }

  // Each round sets at least one event aside.
  for round in 0..@times.size {
    if rest.times.is_empty() { break }

    leads = if round == 0 {
      bands.flat_map(band => band.leads(rest.times))
    } else {
      @leads_among(rest.times)
    }

    strongest = @strongest(leads, rest.times, rest.taken) else break
    if @is_only_retries(strongest) {
      rest.times = first_tries(strongest.fit, rest.times, strongest.chance)
      continue
    }

    // A job that isn't listed is set aside too, so that no fraction of it is found later.
    for job in @jobs_in(strongest) {
      if @holds_up(job, rest.times)
          and @in_full(job.fit.schedule) is some(fit)
          and @admit(edit listed, fit) {
        @set_aside_late_runs(fit, edit rest)
      }

      @set_aside(job.fit, edit rest)
    }
  }

  listed
}

fn Stream.set_aside(self, fit: Fit, edit rest: Rest) {
  rest.times = fit.off_the_beats(rest.times)
  rest.taken += F64(2 * @search.tolerance + 1) / fit.schedule.period_in_ticks()
}

fn Stream.set_aside_late_runs(self, fit: Fit, edit rest: Rest) {
  require @times.size > 0

  rest.times.retain(time => not is_late_run(fit, time, @search.tolerance))

  period = fit.schedule.period_in_ticks()
  beats = F64(@times[@times.size - 1] - @times[0]) / period + 1.0
  empty_share = max(1.0 - F64(fit.filled.size) / beats, 0.0)
  rest.taken += empty_share * F64(2 * (late_tolerances - 1) * @search.tolerance) / period
}

fn Stream.leads_among(self, times: [Time]) -> List<Lead> {
  require times.size > 0

  @search.octaves().flat_map(octave => {
    var band = Band(octave)
    band.add(times, 0)
    band.leads(times)
  })
}

// As for the single answer, the winner is chosen before its cycles are counted. Returns none if
// nothing here meets the odds.
fn Stream.strongest(self, leads: [Lead], times: [Time], taken: F64) -> Job? {
  require times.size > 0

  chance = @chance.among(times, taken)
  fits = follow(leads, times, @search, chance)
  if not fits.any(fit => @meets_odds(fit)) { return none }

  fit = whole(try winner(fits, chance), fits, times, @search, chance)
  Job { fit, among: copy times, chance }
}

fn Stream.meets_odds(self, fit: Fit) -> Bool { fit.score >= F64(@min_odds).ln() }

// Whether a job would be reported, if the events that it's among were the whole stream.
fn Stream.is_rhythm(self, job: Job) -> Bool {
  job.fit.age() >= @min_cycles and @meets_odds(job.fit) and not @is_only_retries(job)
}

fn Stream.is_only_retries(self, job: Job) -> Bool {
  are_retries(job.fit, job.among, job.chance, @min_cycles, @min_odds)
}

// Whether a job still meets the odds by the events in `rest`, now that stronger ones are set aside.
fn Stream.holds_up(self, job: Job, rest: [Time]) -> Bool {
  left = Set.of(rest)
  among = job.among.filter(time => left.has(time))
  fit = measure(job.fit.schedule, among, @search.tolerance, job.chance) else return false
  @meets_odds(fit) and not @is_only_retries(Job { fit, among, chance: job.chance })
}

// Each split at least doubles the period, and none is over 2^60.
const most_splits = 60

// Returns the jobs that are blended in this one, strongest first, or else just itself. They may be
// blends in turn, as an hourly job's days are if it rests at weekends.
fn Stream.jobs_in(self, top: Job) -> List<Job> {
  var jobs = List<Job>(), pending: List<Job> = [top]
  for _ in 0..most_splits {
    for job in replace(edit pending, []) {
      if @split(job) is some(parts) { pending.append(parts) } else { jobs.push(job) }
    }
  }

  (jobs + pending).sorted_by(job => -job.fit.score)
}

// Returns the jobs that take a blend's place, or none if it stays.
fn Stream.split(self, blend: Job) -> List<Job>? {
  if not @is_rhythm(blend) { return none }

  var parts = List<Job>()
  for schedule in blended_jobs(blend.fit, try @in_full(blend.fit.schedule), @search) {
    parts.push(try @by_itself(schedule, blend))
  }

  if parts.is_empty() { return none }
  if parts.all(part => @is_rhythm(part)) or @is_one_young_job(parts, blend) { parts } else { none }
}

// A blend bends to suit all of its jobs, so each is tuned again to the events around its own beats.
fn Stream.by_itself(self, schedule: Schedule, blend: Job) -> Job? {
  reach = min(tuning_reach(@search), blend.fit.schedule.widest_reach())
  nearby = blend.among.filter(time => schedule.hit(time, reach) is not none)
  if nearby.is_empty() { none } else { @strongest([Lead { schedule, reach }], nearby, 0.0) }
}

// Whether a blend is just a fraction of a job that's too young, with a few strays on its beats.
fn Stream.is_one_young_job(self, parts: [Job], blend: Job) -> Bool {
  [part] = parts else return false
  part.fit.age() < @min_cycles and 2 * part.fit.filled.size > blend.fit.filled.size
}

// Measures a schedule against every event, since one that was set aside still fills its beats.
fn Stream.in_full(self, schedule: Schedule) -> Fit? {
  measure(schedule, @times, @search.tolerance, @chance)
}

// Adds a fit to the list and returns true, unless that would break a rule. The events that it
// shares can make it a fraction, or leave a stronger rhythm too few of its own.
fn Stream.admit(self, edit listed: List<Fit>, fit: Fit) -> Bool {
  own = fit.filled.filter(hit => not listed.any(stronger => @explains(stronger, hit.time)))
  if min(fit.age(), steady_cycles(own)) < @min_cycles { return false }
  if usual_factor(fit, @search) is not none { return false }

  both = listed + [fit]
  older = listed.filter(stronger => not @only_looked_old(stronger, both))
  all = (older + [fit]).sorted_by(each => rank(each))
  if not all.all(each => @has_own_cycles(each, all)) { return false }
  listed = all
  true
}

fn Stream.explains(self, fit: Fit, time: Time) -> Bool {
  fit.schedule.hit(time, @search.tolerance) is not none or is_late_run(fit, time, @search.tolerance)
}

// Whether a fit is a young rhythm that a few of the others' events made old enough. It then gives
// way to them. One that shares most of its events is a part of the weaker schedule, and stays.
fn Stream.only_looked_old(self, fit: Fit, all: [Fit]) -> Bool {
  not @has_own_cycles(fit, all)
    and 2 * fit.filled.count(hit => @is_unshared(hit.time, all)) > fit.filled.size
}

fn rank(fit: Fit) -> (Int, i128) {
  (fit.schedule.time_of(fit.first_beat()), fit.schedule.period)
}

// Whether the events that a fit shares with no other span `min_cycles`.
fn Stream.has_own_cycles(self, fit: Fit, all: [Fit]) -> Bool {
  hits = fit.schedule.hits(fit.on_beat, @search.tolerance)
  first = hits.first_where(hit => @is_unshared(hit.time, all)) else return false
  last = hits.last_where(hit => @is_unshared(hit.time, all)) else return false
  last.beat - first.beat >= @min_cycles
}

fn Stream.is_unshared(self, time: Time, all: [Fit]) -> Bool {
  all.count(fit => fit.schedule.hit(time, @search.tolerance) is not none) == 1
}

// Returns the events that are on none of these fits' beats.
pub fn unrelated(fits: [Fit], times: [Time]) -> List<Time> {
  related = Set.of(fits.flat_map(fit => fit.on_beat))
  times.filter(time => not related.has(time))
}
