// Summaries of a list of numbers.
//
// An even count has two middles. A median is one of them, and never their mean, so that it's a
// value that really occurs. Which one is taken can change an answer.

// Takes the lower middle. It's for gaps and counts, where an outage or a burst makes one too large.
// Of two gaps, the longer may be the outage, and it mustn't set the standard that it's judged by.
pub fn low_median(numbers: [Int]) -> Int? {
  sorted = numbers.sorted()
  if sorted.is_empty() { none } else { sorted[(sorted.size - 1) / 2] }
}

// Takes the upper middle. It's for measuring jitter and crowds, where the larger figure is the
// cautious one, since it finds fewer moves and fewer rhythms. For a drift, either would do.
pub fn high_median(numbers: [F64]) -> F64? {
  numbers.sorted_by(number => number).get(numbers.size / 2)
}

// Returns the lowest and the highest of the most numbers that are within `width` of each other.
pub fn densest(numbers: [Int], width: Int) -> (Int, Int)? {
  sorted = numbers.sorted()
  var best: (Int, Int)? = none, most = 0, from = 0
  for to, high in sorted {
    while from < to and i128(high) - sorted[from] > width { from += 1 }
    if to - from >= most { (best, most) = ((sorted[from], high), to - from + 1) }
  }

  best
}

pub fn commonest(numbers: [Int]) -> Int? {
  claim (result is none) == numbers.is_empty()
  claim if result is some(number) { numbers.has(number) }

  var counts = Map<Int, Int>()
  for at, number in numbers {
    invariant at == 0 or counts.has(numbers[at - 1])
    invariant every key, _ in counts { numbers.has(key) }

    counts.increment(number)
  }

  counts.entry_list().max_by(entry => entry.value)?.key
}
