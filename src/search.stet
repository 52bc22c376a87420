// What a detector looks for.

import ./schedule { Schedule, fine_per_tick }
import ./ticks { Period, max_period }

pub type Tolerance = Int where 0 <= it < max_period / 2

pub data Search {
  shortest: Period,
  longest: Period,
  // This is under half of any period, so no event can belong to two beats.
  tolerance: Tolerance,
  clock_step: Int = 1,
  // What a rhythm has to meet.
  min_cycles: Int = 1,
  min_odds: Int = 1,
}
  where shortest <= longest
    and 2 * tolerance < shortest
    and 1 <= clock_step < shortest
    and min_cycles >= 1

// A score is the logarithm of some odds, and this is the lowest that meets `min_odds`.
pub fn Search.min_score(self) -> F64 { F64(@min_odds).ln() }

pub type Octave = Search where it.longest <= 2 * it.shortest

// Splits the range of periods at each power of two.
pub fn Search.octaves(self) -> List<Octave> {
  claim every period in @shortest..=@longest {
    any octave in result { octave.shortest <= period <= octave.longest }
  }

  claim every octave in result { @shortest <= octave.shortest and octave.longest <= @longest }

  var octaves = List<Octave>(), shortest = @shortest
  loop {
    invariant every period in @shortest..shortest {
      any octave in octaves { octave.shortest <= period <= octave.longest }
    }

    decreases @longest - shortest

    longest = min(1 << shortest.bit_width(), @longest)
    octaves.push(Search { ..self, shortest, longest })
    if longest == @longest { return octaves }
    shortest = longest
  }
}

pub spec fn is_in_range(schedule: Schedule, search: Search) -> Bool {
  search.shortest * fine_per_tick <= schedule.period <= search.longest * fine_per_tick
}
