// The lemmas behind the claims in src/multiples.stet.

part of multiples

proof fn divisors_come_in_pairs(number: Int, divisor: Int) {
  require number > 0, divisor > 0, number % divisor == 0
  claim number / divisor > 0 and number % (number / divisor) == 0
  claim number / (number / divisor) == divisor
}

proof fn one_of_a_pair_is_small(number: Int, divisor: Int, root: Int) {
  require number > 0, divisor > 0, root >= 0, number < (root + 1) * (root + 1)
  claim divisor <= root or number / divisor <= root
}

proof fn is_no_fraction(fit: Fit, times: [Time], search: Search) {
  require fit.is_true_of(times, search.tolerance)
  require every factor in 2..=largest_factor(fit.schedule, search) {
    not are_spaced_by(fit.filled, factor)
  }

  claim not is_fraction(fit.schedule, fit.first_beat(), times, search)

  prove every hit in fit.filled { fit.schedule.is_filled(hit.beat, times, search.tolerance) }
}

// `longer` is `fit` with just one beat in every `factor`, among which are all the filled ones.
spec fn is_multiple_of(longer: Fit, fit: Fit, factor: Int) -> Bool {
  factor >= 2
    and longer.schedule.period == fit.schedule.period * factor
    and longer.schedule.start
      == fit.schedule.start + fit.filled[0].beat.floor_mod(factor) * fit.schedule.period
    and longer.on_beat == fit.on_beat
    and are_spaced_by(fit.filled, factor)
    and longer.filled.size == fit.filled.size
    and every at, hit in fit.filled {
      longer.filled[at].beat == hit.beat.floor_div(factor)
        and longer.filled[at].time == hit.time
        and longer.filled[at].offset == hit.offset
    }
}

proof fn beats_are_renumbered(fit: Fit, longer: Fit, factor: Int) {
  require is_multiple_of(longer, fit, factor)
  claim every at in 0..fit.filled.size {
    fit.filled[at].beat == longer.filled[at].beat * factor + fit.filled[0].beat.floor_mod(factor)
  }
}

proof fn is_due_together(fit: Fit, longer: Fit, factor: Int, beat: Int) {
  require is_multiple_of(longer, fit, factor)
  claim longer.schedule.due(beat)
    == fit.schedule.due(beat * factor + fit.filled[0].beat.floor_mod(factor))
}

// A beat of the longer schedule is filled only if it's one of the fit's filled beats.
proof fn fills_no_other_beat(
  fit: Fit,
  longer: Fit,
  factor: Int,
  times: [Time],
  tolerance: Tolerance,
  beat: Int,
  time: Time,
) {
  spec same = beat * factor + fit.filled[0].beat.floor_mod(factor)

  require is_multiple_of(longer, fit, factor), fit.is_true_of(times, tolerance)
  require times.has(time), longer.schedule.is_near(beat, time, tolerance)

  claim has_beat(longer.filled, beat) and fit.schedule.is_on_a_beat(time, tolerance)

  is_due_together(fit, longer, factor, beat)
  prove fit.schedule.is_filled(same, times, tolerance)
  beats_are_renumbered(fit, longer, factor)
}

proof fn hits_are_due_together(fit: Fit, longer: Fit, factor: Int) {
  require is_multiple_of(longer, fit, factor)
  claim every at in 0..fit.filled.size {
    longer.schedule.due(longer.filled[at].beat) == fit.schedule.due(fit.filled[at].beat)
  } by {
    beats_are_renumbered(fit, longer, factor)
  }
}

proof fn keeps_its_events(fit: Fit, longer: Fit, factor: Int, times: [Time], tolerance: Tolerance) {
  require is_multiple_of(longer, fit, factor), fit.is_true_of(times, tolerance)
  claim longer.is_true_of(times, tolerance)
  claim longer.empty_cycles() <= fit.empty_cycles()

  hits_are_due_together(fit, longer, factor)
  keeps_its_order(fit, longer, factor)
  prove longer.schedule.has_hits(longer.filled)
  prove every time in times {
    every beat: Int {
      if longer.schedule.is_near(beat, time, tolerance) {
        has_beat(longer.filled, beat) and fit.schedule.is_on_a_beat(time, tolerance)
      }
    }
  } by {
    fills_no_other_beat(fit, longer, factor, times, tolerance, beat, time)
  }

  prove every time in times {
    every beat: Int {
      if fit.schedule.is_near(beat, time, tolerance) {
        longer.schedule.is_on_a_beat(time, tolerance)
      }
    }
  } by {
    prove has_beat(fit.filled, beat)
  }

  filter_same(
    times,
    time => fit.schedule.is_on_a_beat(time, tolerance),
    time => longer.schedule.is_on_a_beat(time, tolerance),
  )
  prove every at in 0..fit.filled.size {
    longer.schedule.is_filled(longer.filled[at].beat, times, tolerance)
  } by {
    prove has_beat(fit.filled, fit.filled[at].beat)
  }
}

proof fn keeps_its_order(fit: Fit, longer: Fit, factor: Int) {
  require is_multiple_of(longer, fit, factor), are_rising(fit.filled)
  claim are_rising(longer.filled) and longer.full_cycles() <= fit.full_cycles()

  beats_are_renumbered(fit, longer, factor)
}

proof fn has_no_wider_spacing(fit: Fit, longer: Fit, factor: Int, search: Search) {
  require is_multiple_of(longer, fit, factor)
  require if fit.full_cycles() != 0 {
    every wider in factor + 1..=largest_factor(fit.schedule, search) {
      not are_spaced_by(fit.filled, wider)
    }
  }

  claim every more in 2..=largest_factor(longer.schedule, search) {
    if longer.full_cycles() > 0 { not are_spaced_by(longer.filled, more) }
  } by {
    prove fit.schedule.period * (factor * more) <= search.longest * fine_per_tick
    if are_spaced_by(longer.filled, more) { spacings_multiply(fit, longer, factor, more) }
  }
}

proof fn spacings_multiply(fit: Fit, longer: Fit, factor: Int, more: Int) {
  require is_multiple_of(longer, fit, factor), more > 0, are_spaced_by(longer.filled, more)
  claim are_spaced_by(fit.filled, factor * more)

  beats_are_renumbered(fit, longer, factor)
}
