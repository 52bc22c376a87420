// How unlikely a count is. Odds are kept as logarithms, so those of independent things add up.

import ./schedule { max_beat }

// Odds of 1000 to one, at which a pattern such as a crowd, a cluster or a repeated gap is taken to
// be real. This is fixed, and only happens to equal the default of `min_odds`. A caller who asks
// for more evidence of a rhythm mustn't make crowds and retries harder to notice.
pub const beyond_luck = 1000.0.ln()

// Chernoff's bound: so many successes have a probability of at most e to the minus this.
pub fn surprise(successes: Size, trials: Int, probability: F64) -> F64 {
  require trials >= -2 * max_beat

  expected = F64(trials) * probability
  if F64(successes) <= expected { return 0.0 }

  from_successes = F64(successes) * (F64(successes) / expected).ln()
  if successes == trials { return from_successes }

  // This form stays accurate when nearly all of a vast number of trials are failures.
  share = F64(successes) / F64(trials)
  from_successes + F64(trials - successes) * ((-share).log1p() - (-probability).log1p())
}
