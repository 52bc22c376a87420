// Finds all of a stream's rhythms, strongest first. Each one's events are then set aside, and the
// rest are searched as if they were the whole stream.

import ./admission { admit }
import ./band { Band, fold, leads_in }
import ./clusters { gathered }
import ./fit { Fit, is_measured, measure }
import ./leads { champion, follow }
import ./missed { late_runs, late_tolerances }
import ./phases { blended_jobs }
import ./retries { are_retries, first_tries }
import ./roster { can_be_listed }
import ./schedule { Schedule }
import ./search { Search }
import ./stream { Stream }
import ./ticks { Time }
import ./tuning { Lead, tuning_reach }
import ./verdict { is_convincing, is_rhythm, meets_odds }

// A fit that may be listed, and the events that it was found among.
type Job { fit: Fit, among: Stream }

// The events that can still be evidence, and the share of the time that the others were taken from.
type Rest { times: List<Time>, taken: F64 = 0.0 }
  claim @times.is_sorted()

// Returns the fits to list, in order of first beat and then of period. Each is measured against
// the whole stream. `bands` are the stream's own, which saves folding it again.
pub fn list(bands: [Band], stream: Stream) -> List<Fit> {
  claim can_be_listed(result, stream)

  var listed = List<Fit>(), rest = Rest { times: copy stream.times }

  // Each round sets at least one event aside.
  for round in 0..stream.times.size {
    if rest.times.is_empty() { break }

    leads = if round == 0 {
      leads_in(bands, rest.times)
    } else {
      leads_in(fold(stream.search, rest.times), rest.times)
    }

    top = strongest(leads, stream.among(rest.times, rest.taken)) else break
    if are_retries(top.fit, top.among) {
      rest.times = first_tries(top.fit, top.among)
      continue
    }

    for job in jobs_in(top, stream) { consider(job, edit listed, edit rest, stream) }
  }

  listed
}

// A job that isn't listed is set aside too, so that no fraction of it is found later.
fn consider(job: Job, edit listed: List<Fit>, edit rest: Rest, stream: Stream) {
  proved require is_found(job, stream.search) and can_be_listed(listed, stream)
  claim can_be_listed(listed, stream)

  if rest.times.is_empty() { return }

  own = gathered(job.fit, stream.among(rest.times, rest.taken)) else job.fit

  // It's measured against every event, since one that was set aside still fills its beats.
  if holds_up(job, rest.times)
      and measure(own.schedule, stream) is some(fit)
      and admit(edit listed, fit, stream) {
    set_aside_late_runs(fit, edit rest, stream)
  }

  set_aside(own, edit rest, stream)
}

fn set_aside(fit: Fit, edit rest: Rest, stream: Stream) {
  rest.times = fit.off_the_beats(rest.times)
  rest.taken += F64(2 * stream.search.tolerance + 1) / fit.schedule.period_in_ticks()
}

fn set_aside_late_runs(fit: Fit, edit rest: Rest, stream: Stream) {
  late = late_runs(fit, stream.times, stream.search.tolerance)
  rest.times.retain(time => not late.has(time))

  period = fit.schedule.period_in_ticks()
  beats = F64(stream.span()) / period + 1.0
  empty_share = max(1.0 - F64(fit.filled.size) / beats, 0.0)
  rest.taken += empty_share * F64(2 * (late_tolerances - 1) * stream.search.tolerance) / period
}

// As for the single answer, the winner is chosen before its cycles are counted. Returns none if
// nothing here meets the odds.
fn strongest(leads: [Lead], take among: Stream) -> Job? {
  claim if result is some(job) { is_found(job, among.search) }

  fits = follow(leads, among)
  if not fits.any(fit => meets_odds(fit, among.search)) { return none }

  fit = try champion(fits, among)
  Job { fit, among }
}

// Whether a job still meets the odds by the events in `rest`, now that stronger ones are set aside.
fn holds_up(job: Job, rest: [Time]) -> Bool {
  proved require is_measured(job.fit, job.among)

  left = job.among.keeping(Set.of(rest)) else return false
  fit = measure(job.fit.schedule, left) else return false
  is_convincing(fit, left)
}

// Each split at least doubles the period, and none is over 2^60.
const most_splits = 60

// Returns the jobs that are blended in this one, strongest first, or else just itself. They may be
// blends in turn, as an hourly job's days are if it rests at weekends.
fn jobs_in(top: Job, stream: Stream) -> List<Job> {
  proved require is_found(top, stream.search)
  claim every job in result { is_found(job, stream.search) }

  var jobs = List<Job>(), pending: List<Job> = [top]
  for _ in 0..most_splits {
    invariant (every job in jobs { is_found(job, stream.search) })
      and every job in pending { is_found(job, stream.search) }

    var next = List<Job>()
    for job in pending {
      invariant (every each in jobs { is_found(each, stream.search) })
        and every each in next { is_found(each, stream.search) }

      if split(job, stream) is some(parts) { next.append(parts) } else { jobs.push(job) }
    }

    pending = next
  }

  (jobs + pending).sorted_by(job => -job.fit.score)
}

// Returns the jobs that take a blend's place, or none if it stays.
fn split(blend: Job, stream: Stream) -> List<Job>? {
  proved require is_found(blend, stream.search)
  claim if result is some(parts) {
    every part in parts { is_found(part, stream.search) }
  }

  if not is_rhythm(blend.fit, blend.among) { return none }

  var parts = List<Job>()
  for schedule in blended_jobs(blend.fit, try measure(blend.fit.schedule, stream), stream.search) {
    parts.push(try by_itself(schedule, blend, stream))
  }

  if parts.is_empty() { return none }
  if parts.all(part => is_rhythm(part.fit, part.among)) or is_one_young_job(parts, blend, stream) {
    parts
  } else {
    none
  }
}

// A blend bends to suit all of its jobs, so each is tuned again to the events around its own beats.
fn by_itself(schedule: Schedule, blend: Job, stream: Stream) -> Job? {
  proved require is_found(blend, stream.search) and schedule.period >= blend.fit.schedule.period
  claim if result is some(job) { is_found(job, stream.search) }

  reach = min(tuning_reach(stream.search), blend.fit.schedule.widest_reach())
  nearby = near_the_beats(schedule, blend.among.times, reach)
  if nearby.is_empty() { none } else { strongest([Lead { schedule, reach }], stream.among(nearby)) }
}

fn near_the_beats(schedule: Schedule, times: [Time], reach: Int) -> List<Time> {
  require 0 <= reach <= schedule.widest_reach()
  claim if times.is_sorted() { result.is_sorted() }

  schedule.hits(times, reach).map(hit => hit.time)
}

// Whether a blend is just a fraction of a job that's too young, with a few strays on its beats.
fn is_one_young_job(parts: [Job], blend: Job, stream: Stream) -> Bool {
  [part] = parts else return false
  part.fit.age() < stream.search.min_cycles and 2 * part.fit.filled.size > blend.fit.filled.size
}

// Returns the events that are on none of these fits' beats.
pub fn unrelated(fits: [Fit], times: [Time]) -> List<Time> {
  claim result == times.filter(time => not fits.any(fit => fit.on_beat.has(time)))

  related = Set.of(fits.flat_map(fit => fit.on_beat))
  times.filter(time => not related.has(time))
}

spec fn is_found(job: Job, search: Search) -> Bool {
  opaque

  job.among.search == search and is_measured(job.fit, job.among)
}
