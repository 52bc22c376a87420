// Measures schedules against the events, and chooses between them.

import ./chance { Chance }
import ./odds { beyond_luck }
import ./runs { steady_cycles }
import ./schedule { Beat, Hit, Schedule, closest_to_each_beat, has_beat }
import ./search { is_in_range }
import ./stream { Stream }
import ./ticks { Time }

// A schedule, and how well the events keep it.
pub data Fit {
  schedule: Schedule,
  // The events that are within the tolerance of a beat.
  on_beat: List<Time>,
  // The closest of those to each beat that has any.
  filled: List<Hit>,
  score: F64,
} where filled.size > 0

pub spec fn Fit.is_true_of(self, times: [Time], tolerance: Int) -> Bool {
  @on_beat == times.filter(time => @schedule.is_on_a_beat(time, tolerance))
    and (every beat: Int {
      has_beat(@filled, beat) == @schedule.is_filled(beat, times, tolerance)
    })
    and are_rising(@filled)
    and @schedule.has_hits(@filled)
}

pub spec fn is_measured(fit: Fit, stream: Stream) -> Bool {
  is_in_range(fit.schedule, stream.search) and fit.is_true_of(stream.times, stream.search.tolerance)
}

pub spec fn are_rising(hits: [Hit]) -> Bool {
  every at in 1..hits.size { hits[at - 1].beat < hits[at].beat }
}

// Returns none if no event is on a beat.
pub fn measure(schedule: Schedule, stream: Stream) -> Fit? {
  spec tolerance = stream.search.tolerance

  require stream.search.tolerance <= schedule.widest_reach()
  claim (result is none) == not stream.times.any(time => schedule.is_on_a_beat(time, tolerance))
  claim if result is some(fit) {
    fit.schedule == schedule and fit.is_true_of(stream.times, tolerance)
  }

  hits = schedule.hits(stream.times, stream.search.tolerance)
  filled = closest_to_each_beat(hits)
  if filled.is_empty() { return none }
  Fit {
    schedule,
    on_beat: hits.map(hit => hit.time),
    filled,
    score: stream.chance.score(schedule, filled),
  }
}

pub fn measure_all(schedules: [Schedule], stream: Stream) -> List<Fit> {
  proved require every schedule in schedules { is_in_range(schedule, stream.search) }
  claim every fit in result { is_measured(fit, stream) }

  schedules.filter_map(schedule => measure(schedule, stream))
}

pub fn Fit.first_beat(self) -> Beat { @filled[0].beat }
pub fn Fit.last_beat(self) -> Beat { @filled[@filled.size - 1].beat }

pub fn Fit.fills(self, beat: Int) -> Bool {
  at = @filled.partition_point(hit => hit.beat < beat)
  at < @filled.size and @filled[at].beat == beat
}

pub fn Fit.off_the_beats(self, times: [Time]) -> List<Time> {
  on_beat = Set.of(@on_beat)
  times.filter(time => not on_beat.has(time))
}

// The cycles from the first filled beat to the last. Silence before or after them adds none.
pub fn Fit.full_cycles(self) -> Int { @last_beat() - @first_beat() }

// The full cycles that count toward `min_cycles`, which a straggler adds nothing to.
pub fn Fit.age(self) -> Int {
  claim if are_rising(@filled) { result <= @full_cycles() }

  steady_cycles(@filled)
}

pub fn Fit.empty_cycles(self) -> Int {
  spec beats = range_list(@filled[0].beat, @filled[@filled.size - 1].beat + 1)
  claim if are_rising(@filled) { result == beats.count(beat => not has_beat(@filled, beat)) }

  proof if are_rising(@filled) { count_gaps(@filled, @first_beat(), @last_beat() + 1) }
  @full_cycles() + 1 - @filled.size
}

pub proof fn filled_beats_are_bounded(fit: Fit, times: [Time], tolerance: Int) {
  require fit.is_true_of(times, tolerance)
  claim fit.schedule.is_filled(fit.first_beat(), times, tolerance)
  claim fit.schedule.is_filled(fit.last_beat(), times, tolerance)
  claim every beat: Int {
    if fit.schedule.is_filled(beat, times, tolerance) {
      fit.first_beat() <= beat <= fit.last_beat()
    }
  }
}

// Over any run of beats that holds all the filled ones, `filled` has one item for each of those.
pub proof fn filled_beats_are_counted(fit: Fit, times: [Time], tolerance: Int, from: Int, to: Int) {
  require fit.is_true_of(times, tolerance)
  require from <= fit.filled[0].beat, fit.filled[fit.filled.size - 1].beat < to
  claim range_list(from, to).count(beat => not fit.schedule.is_filled(beat, times, tolerance))
    == to - from - fit.filled.size

  count_gaps(fit.filled, from, to)
}

proof fn count_gaps(hits: [Hit], from: Int, to: Int) {
  require from <= to, are_rising(hits), every hit in hits { from <= hit.beat < to }
  claim range_list(from, to).count(beat => not has_beat(hits, beat)) == to - from - hits.size
  decreases to - from

  if from < to {
    rest = if has_beat(hits, to - 1) { hits[..hits.size - 1] } else { hits }
    count_gaps(rest, from, to - 1)
  }
}

// A multiple of the period can have the top score, if its share of the events happens to be the
// tightest. This says whether a fit looks like the period behind such a multiple: it has all of the
// multiple's events, and enough of its own in between.
fn Fit.is_behind(self, multiple: Fit, chance: Chance) -> Bool {
  if 3 * @schedule.period > 2 * multiple.schedule.period { return false }

  // This rules out nearly every fit, without a pass over the events.
  if not @are_enough(max(@filled.size - multiple.filled.size, 0), multiple, chance) { return false }

  // An event that the multiple only just missed isn't in between.
  times = @filled.map(hit => hit.time)
  in_common = multiple.schedule.hits(times, @schedule.widest_reach())
  @are_enough(times.size - in_common.size, multiple, chance)
    and Set.of(@on_beat).has_all(Set.of(multiple.on_beat))
}

// The beats between a multiple's have to be filled at least a quarter as often as its own, and too
// often for chance.
fn Fit.are_enough(self, filled_between: Size, multiple: Fit, chance: Chance) -> Bool {
  beats_between = F64(@full_cycles()) - F64(multiple.full_cycles())
  filled_share = F64(multiple.filled.size) / F64(multiple.full_cycles() + 1)
  F64(filled_between) >= beats_between * filled_share / 4.0
    and chance.score_of_rest(@schedule, filled_between, multiple.on_beat.size) >= beyond_luck
}

// The highest score says which events belong to the rhythm, unless a shorter period is behind it.
// Several schedules may have just those events on their beats, as a period's half and third do, and
// the one with the fewest empty cycles wins.
pub fn winner(fits: [Fit], chance: Chance) -> Fit? {
  claim (result is none) == fits.is_empty()
  claim if result is some(chosen) {
    (any fit in fits { identical(fit, chosen) }) and every fit in fits {
      if fit.on_beat == chosen.on_beat { chosen.empty_cycles() <= fit.empty_cycles() }
    }
  }

  top = try fits.max_by(fit => fit.score)
  var best = try fits.max_by(fit => (fit.is_behind(top, chance), fit.score))
  for fit in fits {
    if fit.on_beat != best.on_beat { continue }
    if (fit.empty_cycles(), -fit.score) < (best.empty_cycles(), -best.score) { best = fit }
  }

  best
}
