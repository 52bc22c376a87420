// Decides whether a fit is a rhythm, for the single answer and for the list alike.

import ./chance { Chance }
import ./fit { Fit }
import ./retries { are_retries }
import ./search { Search }
import ./ticks { Time }

pub fn is_rhythm(fit: Fit, times: [Time], search: Search, chance: Chance) -> Bool {
  fit.age() >= search.min_cycles and is_convincing(fit, times, search, chance)
}

// Whether a fit is more than chance, however young it is.
pub fn is_convincing(fit: Fit, times: [Time], search: Search, chance: Chance) -> Bool {
  meets_odds(fit, search) and not are_retries(fit, times, search, chance)
}

pub fn meets_odds(fit: Fit, search: Search) -> Bool { fit.score >= search.min_score() }
