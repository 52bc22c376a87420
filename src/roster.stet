// What the listed fits have to keep to together: they're in order, and each has enough cycles that
// it shares with no other.

import ./fit { Fit, is_measured }
import ./fractions { is_mostly_fraction }
import ./search { Search, is_in_range }
import ./stream { Stream }
import ./ticks { Time }

pub fn ranked(fits: [Fit]) -> List<Fit> {
  claim are_ranked(result) and every fit in result {
    any other in fits { identical(fit, other) }
  }

  claim is_permutation(result, fits)

  fits.sorted_by(fit => rank(fit))
}

pub fn rank(fit: Fit) -> (Int, i128) {
  first = fit.filled[0]
  (first.time - first.offset, fit.schedule.period)
}

pub fn all_have_own_cycles(all: [Fit], search: Search) -> Bool {
  proved require are_in_range(all, search)
  claim if result {
    every fit in all {
      spans_cycles_alone(fit, all, search.min_cycles, search.tolerance)
    }
  }

  all.all(fit => has_own_cycles(fit, all, search))
}

// Whether the events that a fit shares with no other span `min_cycles`.
pub fn has_own_cycles(fit: Fit, all: [Fit], search: Search) -> Bool {
  proved require is_in_range(fit.schedule, search) and are_in_range(all, search)
  claim if result {
    spans_cycles_alone(fit, all, search.min_cycles, search.tolerance)
  }

  first = fit.on_beat.first_where(time => is_unshared(time, all, search)) else return false
  last = fit.on_beat.last_where(time => is_unshared(time, all, search)) else return false
  from = fit.schedule.hit(first, search.tolerance) else return false
  to = fit.schedule.hit(last, search.tolerance) else return false
  to.beat - from.beat >= search.min_cycles
}

pub fn is_unshared(time: Time, all: [Fit], search: Search) -> Bool {
  proved require are_in_range(all, search)
  claim result == (holders(time, all, search.tolerance) == 1)

  all.count(fit => fit.schedule.hit(time, search.tolerance) is not none) == 1
}

pub proof fn order_leaves_cycles_alone(
  fit: Fit,
  before: [Fit],
  after: [Fit],
  cycles: Int,
  tolerance: Int,
) {
  require is_permutation(after, before), spans_cycles_alone(fit, before, cycles, tolerance)
  claim spans_cycles_alone(fit, after, cycles, tolerance)
}

// The claims above are written in terms of these definitions, which are never compiled.

pub spec fn are_in_range(fits: [Fit], search: Search) -> Bool {
  every fit in fits { is_in_range(fit.schedule, search) }
}

pub spec fn can_be_listed(fits: [Fit], stream: Stream) -> Bool {
  opaque

  are_ranked(fits) and every fit in fits {
    is_old_and_whole(fit, stream)
      and spans_cycles_alone(fit, fits, stream.search.min_cycles, stream.search.tolerance)
  }
}

pub spec fn all_span_cycles_alone(fits: [Fit], search: Search) -> Bool {
  every fit in fits {
    spans_cycles_alone(fit, fits, search.min_cycles, search.tolerance)
  }
}

pub spec fn is_old_and_whole(fit: Fit, stream: Stream) -> Bool {
  opaque

  is_measured(fit, stream)
    and fit.full_cycles() >= stream.search.min_cycles
    and not is_mostly_fraction(fit, stream.search)
}

pub spec fn are_ranked(fits: [Fit]) -> Bool {
  every at in 1..fits.size { rank(fits[at - 1]) <= rank(fits[at]) }
}

// Two of a fit's events are `cycles` apart, and neither is on another's beats.
pub spec fn spans_cycles_alone(fit: Fit, all: [Fit], cycles: Int, tolerance: Int) -> Bool {
  opaque

  any first in fit.on_beat {
    any last in fit.on_beat {
      holders(first, all, tolerance) == 1
        and holders(last, all, tolerance) == 1
        and fit.schedule.are_cycles_apart(first, last, cycles, tolerance)
    }
  }
}

pub spec fn holders(time: Time, all: [Fit], tolerance: Int) -> Int {
  opaque

  all.count(fit => fit.schedule.is_on_a_beat(time, tolerance))
}
