// Finds the usual periods that may take an estimate's place. They're only tried once a rhythm has
// been found, so they're never evidence for one.

import ./fit { Fit, is_measured, measure }
import ./multiples { is_mostly_fraction, stand_in }
import ./numbers { densest }
import ./schedule { Hit, Schedule, fine_per_tick }
import ./search { Tolerance }
import ./stream { Stream }
import ./ticks { Period }

// The periods that the caller named, and the stream.
pub data Timetable { periods: [Int], stream: read Stream }

// Returns the fits that may take this one's place, with the nearest period first.
pub fn Timetable.choices(self, estimate: Fit) -> List<Fit> {
  proved require is_measured(estimate, @stream)
  claim every fit in result { @may_replace(fit, estimate) }
  claim if @periods.is_empty() { result.is_empty() }

  Set.of(@periods)
    .keys()
    .filter_map(period => @at_period(estimate, period))
    .sorted_by(fit => remoteness(fit.schedule, estimate.schedule))
}

// A multiple of a tuned period can be a few fine units off, which mustn't decide a close call.
const precision = fine_per_tick >> 32

// How far a period is from the estimate's. Of two that are as far, the shorter comes first.
fn remoteness(usual: Schedule, estimate: Schedule) -> (i128, i128) {
  (((usual.period - estimate.period).abs() + precision / 2) / precision, usual.period)
}

fn Timetable.at_period(self, estimate: Fit, period: Int) -> Fit? {
  proved require is_measured(estimate, @stream)
  claim if result is some(fit) and @periods.has(period) { @may_replace(fit, estimate) }

  if not (@stream.search.shortest <= period <= @stream.search.longest) { return none }
  if not is_close(period, estimate.schedule) or not @might_fit(estimate, period) { return none }

  // The events that the estimate went by come first. But a beat may have others, and the estimate
  // may have miscounted the cycles in an outage.
  hits = estimate.schedule.hits(@stream.times, @stream.search.tolerance)
  fit = try (@centered_on(in_step(estimate.filled, period), period, estimate, hits)
    else @centered_on(try tightest(hits, estimate.filled.size, period), period, estimate, hits))

  // That phase only suits one event from each beat, and another may keep more of the rest.
  stretch = fullest(hits, period, @stream.search.tolerance) else return fit
  fuller = @centered_on(stretch, period, estimate, hits) else return fit
  lost = fit.off_the_beats(estimate.on_beat)
  if fuller.off_the_beats(estimate.on_beat).size < lost.size { fuller } else { fit }
}

// A period that's short enough has a beat near almost any event, so it's not enough that it fits.
fn is_close(period: Period, estimate: Schedule) -> Bool {
  20 * ((i128(period) * fine_per_tick - estimate.period).abs() - precision) <= estimate.period
}

// This rules out nearly every period, without a pass over the events. At each end of a gap, another
// event may be twice the tolerance away, and the usual beat as far again as the tolerance.
fn Timetable.might_fit(self, estimate: Fit, period: Period) -> Bool {
  estimate.filled.all(hit => {
    excess = (Int(hit.time) - estimate.filled[0].time).floor_mod(period)
    min(excess, period - excess) <= 6 * @stream.search.tolerance
  })
}

// Measures the schedule that has a beat in the middle of a stretch. Returns none unless it fits the
// estimate, whose hits are given, and keeps the rules of a rhythm.
fn Timetable.centered_on(
  self,
  stretch: Stretch,
  period: Period,
  estimate: Fit,
  hits: [Hit],
) -> Fit? {
  proved require @stream.search.shortest <= period <= @stream.search.longest
  proved require is_close(period, estimate.schedule) and @are_hits_of(estimate, hits)
  claim if result is some(fit) and @periods.has(period) { @may_replace(fit, estimate) }

  if stretch.last - stretch.first > 2 * @stream.search.tolerance { return none }

  // Tuning takes an event to be in the middle of its tick, so an exact one doesn't widen a window.
  middle = (stretch.first + (stretch.last - stretch.first) / 2).floor_mod(period)
  schedule = Schedule {
    start: middle * fine_per_tick + fine_per_tick / 2,
    period: i128(period) * fine_per_tick,
  }

  if not @holds_each_beat(schedule, estimate, hits) { return none }

  fit = try measure(schedule, @stream)
  if fit.filled.size < estimate.filled.size or fit.age() < @stream.search.min_cycles { return none }
  if stand_in(fit, @stream) is none { fit } else { none }
}

fn Timetable.holds_each_beat(self, schedule: Schedule, estimate: Fit, hits: [Hit]) -> Bool {
  proved require @stream.search.tolerance <= schedule.widest_reach()
    and @are_hits_of(estimate, hits)
  claim if result { @fits(schedule, estimate) }

  var held = Set<Int>()
  for hit in hits {
    invariant every beat in held { @holds(schedule, estimate, beat) }

    if schedule.hit(hit.time, @stream.search.tolerance) is not none { held.add(hit.beat) }
  }

  estimate.filled.all(hit => held.has(hit.beat))
}

// A part of a usual period's cycle, which has an event from each of the estimate's filled beats.
data Stretch { first: Phase, last: Phase }

// A time less some whole cycles.
type Phase = i128 where -(1 << 123) <= it <= 1 << 123

// Returns the stretch that these hits cover, if their beats are the usual period's too.
fn in_step(filled: [Hit], period: Period) -> Stretch {
  require filled.size > 0

  phases = filled.map(hit => i128(hit.time) - i128(hit.beat) * i128(period))
  Stretch { first: phases.min() else never, last: phases.max() else never }
}

// Where an event falls in a usual period's cycle, and the estimate's beat that it's on.
data Mark { phase: Int, beat: Int }

// Returns the marks of two cycles in order, since a stretch may run on into the second.
fn marks_of(hits: [Hit], period: Period) -> List<Mark> {
  once = hits
    .map(hit => Mark { phase: Int(hit.time).floor_mod(period), beat: hit.beat })
    .sorted_by(mark => mark.phase)

  once + once.map(mark => Mark { ..mark, phase: mark.phase + period })
}

// Returns the stretch that has the most hits, of those that are within the tolerance of one phase.
fn fullest(hits: [Hit], period: Period, tolerance: Tolerance) -> Stretch? {
  (first, last) = try densest(marks_of(hits, period).map(mark => mark.phase), 2 * tolerance)
  Stretch { first, last }
}

// Returns the shortest stretch to have a hit from each of `beats` beats, if they're on that many.
fn tightest(hits: [Hit], beats: Size, period: Period) -> Stretch? {
  marks = marks_of(hits, period)
  var stretches = List<Stretch>(), latest = Map<Int, Int>(), from = 0
  for to, mark in marks {
    // A stretch needn't begin with a mark whose beat comes up again.
    latest[mark.beat] = to
    while from < to and latest.get(marks[from].beat) != from { from += 1 }
    if latest.size == beats {
      stretches.push(Stretch { first: marks[from].phase, last: mark.phase })
    }
  }

  stretches.min_by(stretch => stretch.last - stretch.first)
}

// The claims above are written in terms of these definitions, which are never compiled.

// A fit has exactly a named period that fits the estimate, and is within a twentieth of it but for
// the estimate's rounding error. It has as many filled beats, is old enough, and is no fraction.
pub spec fn Timetable.may_replace(self, fit: Fit, estimate: Fit) -> Bool {
  opaque

  (any period in @periods { fit.schedule.period == period * fine_per_tick })
    and 19 * estimate.schedule.period <= 20 * (fit.schedule.period + precision)
    and 20 * (fit.schedule.period - precision) <= 21 * estimate.schedule.period
    and @fits(fit.schedule, estimate)
    and is_measured(fit, @stream)
    and fit.filled.size >= estimate.filled.size
    and fit.full_cycles() >= @stream.search.min_cycles
    and not is_mostly_fraction(fit, @stream.search)
}

// A schedule has a beat near an event from each of the estimate's filled beats.
spec fn Timetable.fits(self, schedule: Schedule, estimate: Fit) -> Bool {
  opaque

  every filled in estimate.filled { @holds(schedule, estimate, filled.beat) }
}

spec fn Timetable.holds(self, schedule: Schedule, estimate: Fit, beat: Int) -> Bool {
  opaque

  any time in @stream.times {
    estimate.schedule.is_near(beat, time, @stream.search.tolerance)
      and schedule.is_on_a_beat(time, @stream.search.tolerance)
  }
}

spec fn Timetable.are_hits_of(self, fit: Fit, hits: [Hit]) -> Bool {
  every hit in hits {
    @stream.times.has(hit.time)
      and fit.schedule.is_near(hit.beat, hit.time, @stream.search.tolerance)
  }
}
