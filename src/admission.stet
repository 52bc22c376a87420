// Decides whether a fit may join the stronger ones that are listed already.

import ./fit { Fit, is_measured }
import ./fractions { dominant_factor }
import ./missed { late_runs }
import ./roster {
  all_have_own_cycles, are_in_range, can_be_listed, has_own_cycles, is_old_and_whole, is_unshared,
  ranked,
}
import ./runs { steady_cycles }
import ./schedule { Hit }
import ./search { Search, is_in_range }
import ./stream { Stream }

// Adds a fit to the list and returns true, unless that would break a rule. The events that it
// shares can make it a fraction, or leave a stronger rhythm too few of its own.
pub fn admit(edit listed: List<Fit>, fit: Fit, stream: Stream) -> Bool {
  proved require can_be_listed(listed, stream) and is_measured(fit, stream)
  claim can_be_listed(listed, stream)

  if not can_join(fit, listed, stream) { return false }

  both = listed + [fit]
  older = listed.filter(stronger => not only_looked_old(stronger, both, stream.search))
  prove every each in older { is_old_and_whole(each, stream) }
  all = ranked(older + [fit])
  if not all_have_own_cycles(all, stream.search) { return false }
  listed = all
  true
}

// Whether a fit is no fraction, and is old enough both with and without the stronger ones' events.
fn can_join(fit: Fit, listed: [Fit], stream: Stream) -> Bool {
  proved require are_in_range(listed, stream.search) and is_measured(fit, stream)
  claim if result { is_old_and_whole(fit, stream) }

  var own = copy fit.filled
  for stronger in listed { own = unexplained(own, stronger, stream.search) }
  min(fit.age(), steady_cycles(own)) >= stream.search.min_cycles
    and dominant_factor(fit, stream.search) is none
}

// Returns the hits that are neither on a fit's beats nor its late runs.
fn unexplained(hits: [Hit], fit: Fit, search: Search) -> List<Hit> {
  proved require is_in_range(fit.schedule, search)

  late = late_runs(fit, hits.map(hit => hit.time), search.tolerance)
  hits.filter(
    hit => fit.schedule.hit(hit.time, search.tolerance) is none and not late.has(hit.time)
  )
}

// Whether a fit is a young rhythm that a few of the others' events made old enough. It then gives
// way to them. One that shares most of its events is a part of the weaker schedule, and stays.
fn only_looked_old(fit: Fit, all: [Fit], search: Search) -> Bool {
  proved require is_in_range(fit.schedule, search) and are_in_range(all, search)

  not has_own_cycles(fit, all, search)
    and 2 * fit.filled.count(hit => is_unshared(hit.time, all, search)) > fit.filled.size
}
