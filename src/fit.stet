// Measures schedules against the events, and chooses between them.

import ./chance { Chance }
import ./schedule { Hit, Schedule, closest_to_each_beat }
import ./ticks { Time }

// A schedule, and how well the events keep it.
pub data Fit {
  schedule: Schedule,
  // The events that are within the tolerance of a beat.
  on_beat: List<Time>,
  // The closest of those to each beat that has any.
  filled: List<Hit>,
  score: F64,
} where filled.size > 0

// Returns none if no event is on a beat.
pub fn measure(schedule: Schedule, times: [Time], tolerance: Int, chance: Chance) -> Fit? {
  hits = schedule.hits(times, tolerance)
  filled = closest_to_each_beat(hits)
  if filled.is_empty() { return none }
  Fit {
    schedule,
    on_beat: hits.map(hit => hit.time),
    filled,
    score: chance.score(schedule, filled),
  }
}

pub fn Fit.first_beat(self) -> Int { @filled[0].beat }
pub fn Fit.last_beat(self) -> Int { @filled[@filled.size - 1].beat }

// The cycles from the first filled beat to the last. Silence before or after them adds none.
pub fn Fit.full_cycles(self) -> Int { @last_beat() - @first_beat() }

pub fn Fit.empty_cycles(self) -> Int { @full_cycles() + 1 - @filled.size }

// The highest score says which events belong to the rhythm. Several schedules may have just those
// events on their beats, as a period's half and third do, and the one with the fewest empty cycles
// wins.
pub fn winner(fits: [Fit]) -> Fit? {
  claim (result is none) == fits.is_empty()
  claim if result is some(chosen) {
    (any fit in fits { identical(fit, chosen) }) and every fit in fits {
      if fit.on_beat == chosen.on_beat { chosen.empty_cycles() <= fit.empty_cycles() }
    }
  }

  var best = try fits.max_by(fit => fit.score)
  for fit in fits {
    if fit.on_beat != best.on_beat { continue }
    if (fit.empty_cycles(), -fit.score) < (best.empty_cycles(), -best.score) { best = fit }
  }

  best
}
