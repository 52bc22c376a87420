// Splits a blend into the jobs that it's made of. src/phases.stet proposes their schedules, and
// here each is tuned and judged by itself.

import ./fit { measure }
import ./jobs { Job, is_found, strongest }
import ./nearby { reach_around }
import ./phases { blended_jobs }
import ./schedule { Schedule }
import ./stream { Stream }
import ./tuning { Lead }
import ./verdict { is_rhythm }

// Each split at least doubles the period, and none is over 2^60.
const most_splits = 60

// Returns the jobs that are blended in this one, strongest first, or else just itself. They may be
// blends in turn, as an hourly job's days are if it rests at weekends.
pub fn jobs_in(top: Job, stream: Stream) -> List<Job> {
  proved require is_found(top, stream.search)
  claim every job in result { is_found(job, stream.search) }

  var jobs = List<Job>(), pending: List<Job> = [top]
  for _ in 0..most_splits {
    invariant (every job in jobs { is_found(job, stream.search) })
      and every job in pending { is_found(job, stream.search) }

    var next = List<Job>()
    for job in pending {
      invariant (every each in jobs { is_found(each, stream.search) })
        and every each in next { is_found(each, stream.search) }

      if split(job, stream) is some(parts) { next.append(parts) } else { jobs.push(job) }
    }

    pending = next
  }

  (jobs + pending).sorted_by(job => -job.fit.score)
}

// Returns the jobs that take a blend's place, or none if it stays.
fn split(blend: Job, stream: Stream) -> List<Job>? {
  proved require is_found(blend, stream.search)
  claim if result is some(parts) {
    every part in parts { is_found(part, stream.search) }
  }

  if not is_rhythm(blend.fit, blend.among) { return none }

  var parts = List<Job>()
  for schedule in blended_jobs(blend.fit, try measure(blend.fit.schedule, stream), stream.search) {
    parts.push(try by_itself(schedule, blend, stream))
  }

  if parts.is_empty() { return none }
  if parts.all(part => is_rhythm(part.fit, part.among)) or is_one_young_job(parts, blend, stream) {
    parts
  } else {
    none
  }
}

// A blend bends to suit all of its jobs, so each is tuned again to the events around its own beats.
fn by_itself(schedule: Schedule, blend: Job, stream: Stream) -> Job? {
  proved require is_found(blend, stream.search) and schedule.period >= blend.fit.schedule.period
  claim if result is some(job) { is_found(job, stream.search) }

  reach = reach_around(blend.fit.schedule, stream.search)
  nearby = schedule.hits(blend.among.times, reach).map(hit => hit.time)
  if nearby.is_empty() { none } else { strongest([Lead { schedule, reach }], stream.among(nearby)) }
}

// Whether a blend is just a fraction of a job that's too young, with a few strays on its beats.
fn is_one_young_job(parts: [Job], blend: Job, stream: Stream) -> Bool {
  [part] = parts else return false
  part.fit.age() < stream.search.min_cycles and 2 * part.fit.filled.size > blend.fit.filled.size
}
