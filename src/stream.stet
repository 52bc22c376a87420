// The events that are being searched. That's all of a detector's, or some that were picked from
// them, such as those that no rhythm has explained yet.

import ./chance { Chance }
import ./search { Search }
import ./ticks { Time }

// The events, what's looked for among them, and how they look to chance.
pub type Stream {
  pub readonly times: List<Time>,
  pub readonly search: Search,
  pub readonly chance: Chance,
} where times.size > 0
  claim @times.is_sorted()

pub fn Stream.new(search: Search, times: [Time]) -> Stream {
  require times.size > 0
  proved require times.is_sorted()
  claim result.times == times and result.search == search

  Stream { times: copy times, search, chance: Chance(search, times) }
}

// Some of these events, to be judged as if they were the whole stream. `taken` is the share of the
// time that the others were taken from.
pub fn Stream.among(self, times: [Time], taken: F64 = 0.0) -> Stream {
  require times.size > 0
  proved require times.is_sorted()
  claim result.times == times and result.search == @search

  Stream { times: copy times, search: @search, chance: @chance.among(times, taken) }
}

// Drops the events that aren't in `kept`, and returns none if that's all of them. Chance still has
// the dropped ones to fill beats with.
pub fn Stream.keeping(self, kept: Set<Time>) -> Stream? {
  claim if result is some(fewer) { fewer.search == @search }

  times = @times.filter(time => kept.has(time))
  if times.is_empty() { none } else { Stream { times, search: @search, chance: @chance } }
}

pub fn Stream.last(self) -> Time { @times[@times.size - 1] }
pub fn Stream.span(self) -> Int { @last() - @times[0] }
