// The clock that the events' times came from, whose step may be given or guessed.

import ./search { Search }
import ./ticks { max_period }

// The step that the events' clock seems to have.
pub type Grain = Int where 1 <= it < max_period

// The ticks by which a coarse clock's readings may be to either side of its steps.
const clock_wobble = 2

// The stretch of time whose events could all be given the same tick, by the caller's clock.
pub fn clock_blur(search: Search) -> Int {
  if search.clock_step == 1 { 1 } else { search.clock_step + 2 * clock_wobble }
}

// Times from a coarse clock, such as dates given in seconds, line up exactly far more often than
// chance would suggest. Guesses that clock's step, in case the caller didn't give it. One that's
// long enough to be a period isn't blamed on the clock.
pub fn clock_grain(gaps: [Int], search: Search) -> Int {
  proved require every gap in gaps { gap > Int.min_value() }
  claim 1 <= result < search.shortest

  var grain = 0
  for gap in gaps { grain = grain.gcd(gap) }
  if 0 < grain < search.shortest { grain } else { 1 }
}
