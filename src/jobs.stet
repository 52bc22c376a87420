// A job is a fit that the list has found, and has yet to split, list or set aside.

import ./fit { Fit, is_measured, measure }
import ./leads { champion, follow }
import ./search { Search }
import ./stream { Stream }
import ./ticks { Time }
import ./tuning { Lead }
import ./verdict { is_convincing, meets_odds }

// `among` has the events that it was found among, which it's judged by.
pub data Job { fit: Fit, among: Stream }

// As for the single answer, the winner is chosen before its cycles are counted. Returns none if
// nothing here meets the odds.
pub fn strongest(leads: [Lead], take among: Stream) -> Job? {
  claim if result is some(job) { is_found(job, among.search) }

  fits = follow(leads, among)
  if not fits.any(fit => meets_odds(fit, among.search)) { return none }

  fit = try champion(fits, among)
  Job { fit, among }
}

// Whether a job still meets the odds by the events in `rest`, now that stronger ones are set aside.
pub fn holds_up(job: Job, rest: [Time]) -> Bool {
  proved require is_measured(job.fit, job.among)

  left = job.among.keeping(Set.of(rest)) else return false
  fit = measure(job.fit.schedule, left) else return false
  is_convincing(fit, left)
}

pub spec fn is_found(job: Job, search: Search) -> Bool {
  opaque

  job.among.search == search and is_measured(job.fit, job.among)
}
