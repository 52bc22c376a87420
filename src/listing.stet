// Finds all of a stream's rhythms, strongest first. Each one's events are then set aside, and the
// rest are searched as if they were the whole stream.

import ./admission { admit }
import ./band { Band, fold, leads_in }
import ./blends { jobs_in }
import ./clusters { gathered }
import ./fit { Fit, measure }
import ./jobs { Job, holds_up, is_found, strongest }
import ./missed { late_runs, late_tolerances }
import ./retries { are_retries, first_tries }
import ./roster { can_be_listed }
import ./stream { Stream }
import ./ticks { Time }

// The events that can still be evidence, and the share of the time that the others were taken from.
type Rest { times: List<Time>, taken: F64 = 0.0 }
  claim @times.is_sorted()

// Returns the fits to list, in order of first beat and then of period. Each is measured against
// the whole stream. `bands` are the stream's own, which saves folding it again.
pub fn list(bands: [Band], stream: Stream) -> List<Fit> {
  claim can_be_listed(result, stream)

  var listed = List<Fit>(), rest = Rest { times: copy stream.times }

  // Each round sets at least one event aside.
  for round in 0..stream.times.size {
    if rest.times.is_empty() { break }

    leads = if round == 0 {
      leads_in(bands, rest.times)
    } else {
      leads_in(fold(stream.search, rest.times), rest.times)
    }

    top = strongest(leads, stream.among(rest.times, rest.taken)) else break
    if are_retries(top.fit, top.among) {
      rest.times = first_tries(top.fit, top.among)
      continue
    }

    for job in jobs_in(top, stream) { consider(job, edit listed, edit rest, stream) }
  }

  listed
}

// A job that isn't listed is set aside too, so that no fraction of it is found later.
fn consider(job: Job, edit listed: List<Fit>, edit rest: Rest, stream: Stream) {
  proved require is_found(job, stream.search) and can_be_listed(listed, stream)
  claim can_be_listed(listed, stream)

  if rest.times.is_empty() { return }

  own = gathered(job.fit, stream.among(rest.times, rest.taken)) else job.fit

  // It's measured against every event, since one that was set aside still fills its beats.
  if holds_up(job, rest.times)
      and measure(own.schedule, stream) is some(fit)
      and admit(edit listed, fit, stream) {
    rest.set_aside_late_runs(fit, stream)
  }

  rest.set_aside(own, stream)
}

fn Rest.set_aside(edit self, fit: Fit, stream: Stream) {
  @times = fit.off_the_beats(@times)
  @taken += F64(2 * stream.search.tolerance + 1) / fit.schedule.period_in_ticks()
}

fn Rest.set_aside_late_runs(edit self, fit: Fit, stream: Stream) {
  late = late_runs(fit, stream.times, stream.search.tolerance)
  @times.retain(time => not late.has(time))

  period = fit.schedule.period_in_ticks()
  beats = F64(stream.span()) / period + 1.0
  empty_share = max(1.0 - F64(fit.filled.size) / beats, 0.0)
  @taken += empty_share * F64(2 * (late_tolerances - 1) * stream.search.tolerance) / period
}

// Returns the events that are on none of these fits' beats.
pub fn unrelated(fits: [Fit], times: [Time]) -> List<Time> {
  claim result == times.filter(time => not fits.any(fit => fit.on_beat.has(time)))

  related = Set.of(fits.flat_map(fit => fit.on_beat))
  times.filter(time => not related.has(time))
}
