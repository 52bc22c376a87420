// Puts the caller's usual periods in place of the estimates that they fit. They're only tried once
// a rhythm has been found, so they're never evidence for one.

import ./fit { Fit, is_measured, measure }
import ./fractions { is_mostly_fraction, stand_in }
import ./numbers { densest }
import ./roster {
  all_have_own_cycles, all_span_cycles_alone, are_in_range, can_be_listed,
  order_leaves_cycles_alone, ranked, spans_cycles_alone,
}
import ./schedule { Hit, Schedule, fine_per_tick }
import ./search { Search, Tolerance }
import ./stream { Stream }
import ./ticks { Period }

// The periods that the caller named, and the stream.
pub data Timetable { periods: [Int], stream: read Stream }

// Gives a fit the nearest usual period that may take its place, if there is one.
pub fn Timetable.apply_to(self, estimate: Fit) -> Fit {
  proved require is_measured(estimate, @stream)
  claim @stands_for(result, estimate)

  @choices(estimate).first() else estimate
}

// Gives each listed fit the nearest usual period that leaves them all enough cycles of their own.
pub fn Timetable.apply_to_all(self, estimates: [Fit]) -> List<Fit> {
  proved require can_be_listed(estimates, @stream)
  claim can_be_listed(result, @stream)

  // No rhythm comes or goes.
  claim result.size == estimates.size
  claim every fit in result {
    any estimate in estimates { @stands_for(fit, estimate) }
  }

  claim every estimate in estimates {
    any fit in result { @stands_for(fit, estimate) }
  }

  choices = estimates.map(estimate => @choices(estimate))
  fits = choose(estimates, choices, @stream.search)
  prove every at in 0..fits.size { @stands_for(fits[at], estimates[at]) }

  all = ranked(fits)
  prove every fit in fits {
    spans_cycles_alone(fit, all, @stream.search.min_cycles, @stream.search.tolerance)
  } by {
    order_leaves_cycles_alone(fit, fits, all, @stream.search.min_cycles, @stream.search.tolerance)
  }

  all
}

// Puts one of each estimate's choices in its place if it can, and prefers the earlier ones.
fn choose(estimates: [Fit], choices: [List<Fit>], search: Search) -> List<Fit> {
  proved require choices.size == estimates.size and all_span_cycles_alone(estimates, search)
  proved require are_in_range(estimates, search)
    and every each in choices { are_in_range(each, search) }
  claim all_span_cycles_alone(result, search) and are_chosen(result, estimates, choices)

  nearest = List.filled_by(estimates.size, at => choices[at].first() else estimates[at])
  if all_have_own_cycles(nearest, search) { return nearest }

  // One fit's change can make room for another's, so they're all tried again after each.
  var fits = copy estimates, nearer = copy choices
  while first_allowed(fits, nearer, search) is some((at, choice)) {
    invariant nearer.size == choices.size and every each in 0..nearer.size {
      every fit in nearer[each] { is_among(fit, choices[each]) }
    }

    decreases nearer.sum(each => each.size)

    fits = replaced(fits, at, nearer[at][choice])
    nearer[at].truncate(choice)
  }

  fits
}

// Returns the first fit that can give way to one of its choices, and the first such choice.
fn first_allowed(fits: [Fit], choices: [List<Fit>], search: Search) -> (Int, Int)? {
  proved require choices.size == fits.size
  proved require are_in_range(fits, search) and every each in choices { are_in_range(each, search) }
  claim if result is some((at, choice)) {
    0 <= at < fits.size
      and 0 <= choice < choices[at].size
      and all_span_cycles_alone(replaced(fits, at, choices[at][choice]), search)
  }

  for at in 0..fits.size {
    for choice, fit in choices[at] {
      if all_have_own_cycles(replaced(fits, at, fit), search) { return (at, choice) }
    }
  }

  none
}

fn replaced(fits: [Fit], at: Int, fit: Fit) -> List<Fit> {
  require 0 <= at < fits.size

  var all = copy fits
  all[at] = fit
  all
}

// Returns the fits that may take this one's place, with the nearest period first.
fn Timetable.choices(self, estimate: Fit) -> List<Fit> {
  proved require is_measured(estimate, @stream)
  claim every fit in result { @may_replace(fit, estimate) }
  claim if @periods.is_empty() { result.is_empty() }

  Set.of(@periods)
    .keys()
    .filter_map(period => @at_period(estimate, period))
    .sorted_by(fit => remoteness(fit.schedule, estimate.schedule))
}

// A multiple of a tuned period can be a few fine units off, which mustn't decide a close call.
const precision = fine_per_tick >> 32

// How far a period is from the estimate's. Of two that are as far, the shorter comes first.
fn remoteness(usual: Schedule, estimate: Schedule) -> (i128, i128) {
  (((usual.period - estimate.period).abs() + precision / 2) / precision, usual.period)
}

fn Timetable.at_period(self, estimate: Fit, period: Int) -> Fit? {
  proved require is_measured(estimate, @stream)
  claim if result is some(fit) and @periods.has(period) { @may_replace(fit, estimate) }

  if not (@stream.search.shortest <= period <= @stream.search.longest) { return none }
  if not is_close(period, estimate.schedule) or not @might_fit(estimate, period) { return none }

  // The events that the estimate went by come first. But a beat may have others, and the estimate
  // may have miscounted the cycles in an outage.
  hits = estimate.schedule.hits(@stream.times, @stream.search.tolerance)
  fit = try (@centered_on(in_step(estimate.filled, period), period, estimate, hits)
    else @centered_on(try tightest(hits, estimate.filled.size, period), period, estimate, hits))

  // That phase only suits one event from each beat, and another may keep more of the rest.
  stretch = fullest(hits, period, @stream.search.tolerance) else return fit
  fuller = @centered_on(stretch, period, estimate, hits) else return fit
  lost = fit.off_the_beats(estimate.on_beat)
  if fuller.off_the_beats(estimate.on_beat).size < lost.size { fuller } else { fit }
}

// A period that's short enough has a beat near almost any event, so it's not enough that it fits.
fn is_close(period: Period, estimate: Schedule) -> Bool {
  20 * ((i128(period) * fine_per_tick - estimate.period).abs() - precision) <= estimate.period
}

// This rules out nearly every period, without a pass over the events. At each end of a gap, another
// event may be twice the tolerance away, and the usual beat as far again as the tolerance.
fn Timetable.might_fit(self, estimate: Fit, period: Period) -> Bool {
  estimate.filled.all(hit => {
    excess = (Int(hit.time) - estimate.filled[0].time).floor_mod(period)
    min(excess, period - excess) <= 6 * @stream.search.tolerance
  })
}

// Measures the schedule that has a beat in the middle of a stretch. Returns none unless it fits the
// estimate, whose hits are given, and keeps the rules of a rhythm.
fn Timetable.centered_on(
  self,
  stretch: Stretch,
  period: Period,
  estimate: Fit,
  hits: [Hit],
) -> Fit? {
  proved require @stream.search.shortest <= period <= @stream.search.longest
  proved require is_close(period, estimate.schedule) and @are_hits_of(estimate, hits)
  claim if result is some(fit) and @periods.has(period) { @may_replace(fit, estimate) }

  if stretch.last - stretch.first > 2 * @stream.search.tolerance { return none }

  // Tuning takes an event to be in the middle of its tick, so an exact one doesn't widen a window.
  middle = (stretch.first + (stretch.last - stretch.first) / 2).floor_mod(period)
  schedule = Schedule {
    start: middle * fine_per_tick + fine_per_tick / 2,
    period: i128(period) * fine_per_tick,
  }

  if not @holds_each_beat(schedule, estimate, hits) { return none }

  fit = try measure(schedule, @stream)
  if fit.filled.size < estimate.filled.size or fit.age() < @stream.search.min_cycles { return none }
  if stand_in(fit, @stream) is none { fit } else { none }
}

fn Timetable.holds_each_beat(self, schedule: Schedule, estimate: Fit, hits: [Hit]) -> Bool {
  proved require @stream.search.tolerance <= schedule.widest_reach()
    and @are_hits_of(estimate, hits)
  claim if result { @fits(schedule, estimate) }

  var held = Set<Int>()
  for hit in hits {
    invariant every beat in held { @holds(schedule, estimate, beat) }

    if schedule.hit(hit.time, @stream.search.tolerance) is not none { held.add(hit.beat) }
  }

  estimate.filled.all(hit => held.has(hit.beat))
}

// A part of a usual period's cycle, which has an event from each of the estimate's filled beats.
data Stretch { first: Phase, last: Phase }

// A time less some whole cycles.
type Phase = i128 where -(1 << 123) <= it <= 1 << 123

// Returns the stretch that these hits cover, if their beats are the usual period's too.
fn in_step(filled: [Hit], period: Period) -> Stretch {
  require filled.size > 0

  phases = filled.map(hit => i128(hit.time) - i128(hit.beat) * i128(period))
  Stretch { first: phases.min() else never, last: phases.max() else never }
}

// Where an event falls in a usual period's cycle, and the estimate's beat that it's on.
data Mark { phase: Int, beat: Int }

// Returns the marks of two cycles in order, since a stretch may run on into the second.
fn marks_of(hits: [Hit], period: Period) -> List<Mark> {
  once = hits
    .map(hit => Mark { phase: Int(hit.time).floor_mod(period), beat: hit.beat })
    .sorted_by(mark => mark.phase)

  once + once.map(mark => Mark { ..mark, phase: mark.phase + period })
}

// Returns the stretch that has the most hits, of those that are within the tolerance of one phase.
fn fullest(hits: [Hit], period: Period, tolerance: Tolerance) -> Stretch? {
  (first, last) = try densest(marks_of(hits, period).map(mark => mark.phase), 2 * tolerance)
  Stretch { first, last }
}

// Returns the shortest stretch to have a hit from each of `beats` beats, if they're on that many.
fn tightest(hits: [Hit], beats: Size, period: Period) -> Stretch? {
  marks = marks_of(hits, period)
  var stretches = List<Stretch>(), latest = Map<Int, Int>(), from = 0
  for to, mark in marks {
    // A stretch needn't begin with a mark whose beat comes up again.
    latest[mark.beat] = to
    while from < to and latest.get(marks[from].beat) != from { from += 1 }
    if latest.size == beats {
      stretches.push(Stretch { first: marks[from].phase, last: mark.phase })
    }
  }

  stretches.min_by(stretch => stretch.last - stretch.first)
}

// The claims above are written in terms of these definitions, which are never compiled.

pub spec fn Timetable.stands_for(self, fit: Fit, estimate: Fit) -> Bool {
  identical(fit, estimate) or @may_replace(fit, estimate)
}

// A fit has exactly a named period that fits the estimate, and is within a twentieth of it but for
// the estimate's rounding error. It has as many filled beats, is old enough, and is no fraction.
spec fn Timetable.may_replace(self, fit: Fit, estimate: Fit) -> Bool {
  opaque

  (any period in @periods { fit.schedule.period == period * fine_per_tick })
    and 19 * estimate.schedule.period <= 20 * (fit.schedule.period + precision)
    and 20 * (fit.schedule.period - precision) <= 21 * estimate.schedule.period
    and @fits(fit.schedule, estimate)
    and is_measured(fit, @stream)
    and fit.filled.size >= estimate.filled.size
    and fit.full_cycles() >= @stream.search.min_cycles
    and not is_mostly_fraction(fit, @stream.search)
}

// A schedule has a beat near an event from each of the estimate's filled beats.
spec fn Timetable.fits(self, schedule: Schedule, estimate: Fit) -> Bool {
  opaque

  every filled in estimate.filled { @holds(schedule, estimate, filled.beat) }
}

spec fn Timetable.holds(self, schedule: Schedule, estimate: Fit, beat: Int) -> Bool {
  opaque

  any time in @stream.times {
    estimate.schedule.is_near(beat, time, @stream.search.tolerance)
      and schedule.is_on_a_beat(time, @stream.search.tolerance)
  }
}

spec fn Timetable.are_hits_of(self, fit: Fit, hits: [Hit]) -> Bool {
  every hit in hits {
    @stream.times.has(hit.time)
      and fit.schedule.is_near(hit.beat, hit.time, @stream.search.tolerance)
  }
}

spec fn are_chosen(fits: [Fit], estimates: [Fit], choices: [List<Fit>]) -> Bool {
  fits.size == estimates.size == choices.size and every at in 0..fits.size {
    identical(fits[at], estimates[at]) or is_among(fits[at], choices[at])
  }
}

spec fn is_among(fit: Fit, fits: [Fit]) -> Bool {
  any other in fits { identical(fit, other) }
}
