// The lemmas behind the claims in rhythm.stet.

part of rhythm

// A rhythm whose numbers come from a measured fit is true of the events.
proof fn is_truthful_if_described(
  detector: Detector,
  fit: Fit,
  rhythm: Rhythm,
  next: Int,
  now: Int,
) {
  spec tolerance = detector.search.tolerance
  spec schedule = fit.schedule

  require detector.is_reportable(fit)
  require every time in detector.times { time <= now }
  require fit.last_beat() < next <= Int.max_value(), schedule.due(next) + tolerance >= now
  require every beat in fit.last_beat() + 1..next { schedule.due(beat) + tolerance < now }
  require rhythm.period == schedule.whole_period()
  require identical(rhythm.precise_period, schedule.period_in_ticks())
  require rhythm.first_beat == schedule.due(fit.first_beat())
  require rhythm.events_on_beat == fit.on_beat.size
  require rhythm.beats == next - fit.first_beat(), rhythm.missed == rhythm.beats - fit.filled.size
  require rhythm.next.expected == schedule.due(next)
  require rhythm.next.earliest <= schedule.due(next) - tolerance
  require rhythm.next.latest >= schedule.due(next) + tolerance

  claim detector.agrees_with(rhythm, schedule, fit.first_beat(), now)
  claim detector.is_truthful(rhythm, now)

  filled_beats_are_bounded(fit, detector.times, tolerance)
  filled_beats_are_counted(fit, detector.times, tolerance, fit.first_beat(), next)
  earlier_beats_have_passed(schedule, fit.last_beat(), detector.times, tolerance, now)
  stream_spans_its_cycles(detector, schedule, fit.first_beat(), fit.last_beat())
}

// A list whose rhythms describe these fits has all that's known of the fits.
proof fn is_true_if_described(detector: Detector, fits: [Fit], answer: Listing, now: Int) {
  spec rhythms = answer.rhythms
  spec settings = detector.settings

  require rhythms.size == fits.size, are_ranked(fits)
  require every at in 0..fits.size { detector.describes(rhythms[at], fits[at], now) }
  require every fit in fits { detector.is_measured(fit) }
  require every fit in fits {
    spans_cycles_alone(fit, fits, settings.min_cycles, settings.tolerance)
  }

  require answer.unrelated
    == detector.times
      .filter(time => not fits.any(fit => fit.on_beat.has(time)))
      .map(time => Int(time))

  claim detector.is_true_listing(answer, now)

  prove every at in 0..fits.size {
    detector.has_own_cycles(rhythms[at], fits[at].schedule, rhythms)
  } by {
    own_cycles_are_listed(detector, fits, rhythms, at)
  }

  prove every at in 1..fits.size { are_in_order(rhythms[at - 1].rhythm, rhythms[at].rhythm) } by {
    rank_gives_order(detector, fits[at - 1], fits[at], rhythms[at - 1], rhythms[at], now)
  }

  same_events_are_unrelated(detector.times, fits, rhythms)
}

spec fn have_same_events(rhythms: [ListedRhythm], fits: [Fit]) -> Bool {
  rhythms.size == fits.size and every at in 0..fits.size {
    rhythms[at].events == fits[at].on_beat.map(time => Int(time))
  }
}

proof fn rank_gives_order(
  detector: Detector,
  a: Fit,
  b: Fit,
  first: ListedRhythm,
  second: ListedRhythm,
  now: Int,
) {
  require detector.is_measured(a), detector.is_measured(b), rank(a) <= rank(b)
  require detector.describes(first, a, now), detector.describes(second, b, now)
  claim are_in_order(first.rhythm, second.rhythm)
}

proof fn same_events_are_unrelated(times: [Time], fits: [Fit], rhythms: [ListedRhythm]) {
  require have_same_events(rhythms, fits)
  claim times.filter(time => not fits.any(fit => fit.on_beat.has(time)))
    == times.filter(time => not rhythms.any(listed => listed.events.has(time)))
}

proof fn own_cycles_are_listed(detector: Detector, fits: [Fit], rhythms: [ListedRhythm], at: Int) {
  spec settings = detector.settings

  require have_same_events(rhythms, fits), 0 <= at < fits.size
  require every fit in fits { detector.is_measured(fit) }
  require spans_cycles_alone(fits[at], fits, settings.min_cycles, settings.tolerance)

  claim detector.has_own_cycles(rhythms[at], fits[at].schedule, rhythms)

  prove every time in fits[at].on_beat {
    rhythms[at].events.has(time)
      and rhythms.count(each => each.events.has(time)) == holders(time, fits, settings.tolerance)
  } by {
    holders_list_it(detector, fits, rhythms, time)
  }
}

proof fn holders_list_it(detector: Detector, fits: [Fit], rhythms: [ListedRhythm], time: Time) {
  spec tolerance = detector.settings.tolerance

  require have_same_events(rhythms, fits), detector.times.has(time)
  require every fit in fits { detector.is_measured(fit) }

  claim rhythms.count(each => each.events.has(time)) == holders(time, fits, tolerance)

  decreases fits.size

  if fits.size > 0 {
    last = fits.size - 1
    prove rhythms[last].events.has(time) == fits[last].schedule.is_on_a_beat(time, tolerance)
    holders_list_it(detector, fits[..last], rhythms[..last], time)
  }
}

proof fn earlier_beats_have_passed(
  schedule: Schedule,
  filled: Int,
  times: [Time],
  tolerance: Int,
  now: Int,
) {
  require schedule.is_filled(filled, times, tolerance), every time in times { time <= now }
  require 2 * tolerance < schedule.period / fine_per_tick
  claim every beat in Int.min_value()..filled { schedule.due(beat) + tolerance < now }
}

proof fn stream_spans_its_cycles(detector: Detector, schedule: Schedule, first: Int, last: Int) {
  spec times = detector.times
  spec settings = detector.settings
  spec cycle = max(settings.shortest, schedule.whole_period() - 1)

  require is_in_range(schedule, detector.search), last - first >= settings.min_cycles
  require schedule.is_filled(first, times, settings.tolerance)
  require schedule.is_filled(last, times, settings.tolerance)

  claim times.size > 0
  claim times[times.size - 1] - times[0] >= settings.min_cycles * cycle - 2 * settings.tolerance

  beats_are_spaced(schedule, first, last)
  prove cycle <= schedule.period / fine_per_tick
}

proof fn octave_has_rates_near(band: Band, period: Int) {
  spec rate = band.histograms[0].rate

  require band.octave.shortest <= period <= band.octave.longest

  claim band.histograms.size > 0 and is_within_an_octave(rate, period)
}
