// The lemmas behind the claims in rhythm.stet.

part of rhythm

// A rhythm whose numbers come from a measured fit is true of the events.
proof fn is_truthful_if_described(
  detector: Detector,
  fit: Fit,
  rhythm: Rhythm,
  next: Int,
  now: Int,
) {
  spec tolerance = detector.search.tolerance
  spec schedule = fit.schedule

  require detector.is_reportable(fit)
  require every time in detector.times { time <= now }
  require fit.last_beat() < next <= Int.max_value(), schedule.due(next) + tolerance >= now
  require every beat in fit.last_beat() + 1..next { schedule.due(beat) + tolerance < now }
  require rhythm.period == schedule.whole_period()
  require identical(rhythm.precise_period, schedule.period_in_ticks())
  require rhythm.first_beat == schedule.due(fit.first_beat())
  require rhythm.events_on_beat == fit.on_beat.size
  require rhythm.beats == next - fit.first_beat(), rhythm.missed == rhythm.beats - fit.filled.size
  require rhythm.next.expected == schedule.due(next)
  require rhythm.next.earliest <= schedule.due(next) - tolerance
  require rhythm.next.latest >= schedule.due(next) + tolerance

  claim detector.agrees_with(rhythm, schedule, fit.first_beat(), now)
  claim detector.is_truthful(rhythm, now)

  filled_beats_are_bounded(fit, detector.times, tolerance)
  filled_beats_are_counted(fit, detector.times, tolerance, fit.first_beat(), next)
  earlier_beats_have_passed(schedule, fit.last_beat(), detector.times, tolerance, now)
  stream_spans_its_cycles(detector, schedule, fit.first_beat(), fit.last_beat())
}

proof fn earlier_beats_have_passed(
  schedule: Schedule,
  filled: Int,
  times: [Time],
  tolerance: Int,
  now: Int,
) {
  require schedule.is_filled(filled, times, tolerance), every time in times { time <= now }
  require 2 * tolerance < schedule.period / fine_per_tick
  claim every beat in Int.min_value()..filled { schedule.due(beat) + tolerance < now }
}

proof fn stream_spans_its_cycles(detector: Detector, schedule: Schedule, first: Int, last: Int) {
  spec times = detector.times
  spec settings = detector.settings
  spec cycle = max(settings.shortest, schedule.whole_period() - 1)

  require is_in_range(schedule, detector.search), last - first >= settings.min_cycles
  require schedule.is_filled(first, times, settings.tolerance)
  require schedule.is_filled(last, times, settings.tolerance)

  claim times.size > 0
  claim times[times.size - 1] - times[0] >= settings.min_cycles * cycle - 2 * settings.tolerance

  beats_are_spaced(schedule, first, last)
  prove cycle <= schedule.period / fine_per_tick
}

proof fn octave_has_rates_near(band: Band, period: Int) {
  spec rate = band.histograms[0].rate

  require band.octave.shortest <= period <= band.octave.longest

  claim band.histograms.size > 0 and is_within_an_octave(rate, period)
}
