// Decides whether a fit is a rhythm, for the single answer and for the list alike.

import ./fit { Fit }
import ./retries { are_retries }
import ./search { Search }
import ./stream { Stream }

pub fn is_rhythm(fit: Fit, stream: Stream) -> Bool {
  fit.age() >= stream.search.min_cycles and is_convincing(fit, stream)
}

// Whether a fit is more than chance, however young it is.
pub fn is_convincing(fit: Fit, stream: Stream) -> Bool {
  meets_odds(fit, stream.search) and not are_retries(fit, stream)
}

pub fn meets_odds(fit: Fit, search: Search) -> Bool { fit.score >= search.min_score() }
