// The lemmas behind the claims in src/fractions.stet.

part of fractions

// All of an exact fraction's gaps are its multiple's, so it's mostly a fraction too.
pub proof fn is_no_fraction(fit: Fit, times: [Time], search: Search) {
  require fit.is_true_of(times, search.tolerance), fit.filled.size > 1
  require not is_mostly_fraction(fit, search)
  claim not is_fraction(fit.schedule, fit.first_beat(), times, search)

  prove every hit in fit.filled { fit.schedule.is_filled(hit.beat, times, search.tolerance) }
  prove every factor: Int {
    if factor >= 2 and are_spaced_by(fit.filled, factor) {
      are_mostly_multiples(gaps_of(fit.filled), factor)
    }
  } by {
    all_is_most(fit.filled, factor)
  }
}

spec fn are_spaced_by(hits: [Hit], factor: Int) -> Bool {
  every hit in hits { (hit.beat - hits[0].beat) % factor == 0 }
}

proof fn all_is_most(hits: [Hit], factor: Int) {
  require factor >= 2, hits.size > 1, are_spaced_by(hits, factor)
  claim are_mostly_multiples(gaps_of(hits), factor)
}

// A multiple that goes through one of a fit's filled beats has that beat's event.
proof fn keeps_an_event(
  fit: Fit,
  longer: Schedule,
  factor: Int,
  beat: Int,
  times: [Time],
  tolerance: Tolerance,
) {
  require fit.is_true_of(times, tolerance), has_beat(fit.filled, beat), factor >= 2
  require longer.period == fit.schedule.period * factor
  require longer.start == fit.schedule.start + beat.floor_mod(factor) * fit.schedule.period
  claim times.any(time => longer.is_on_a_beat(time, tolerance))

  prove longer.due(beat.floor_div(factor)) == fit.schedule.due(beat)
}

proof fn divides_one_of_a_fifth(factor: Int, gaps: [Int], fifth: Int) {
  require factor >= 2, fifth <= gaps.size <= 5 * fifth
  require are_mostly_multiples(gaps, factor)
  claim any gap in gaps[..fifth] { gap % factor == 0 }

  count_join(gaps[..fifth], gaps[fifth..], gap => gap % factor == 0)
}
