// The events on a schedule's beats come in runs, with outages between them. Across a long outage,
// a change of period that's too small for a run to notice can put a beat on any event at all. So a
// lone event there says nothing about the rhythm.
//
// The hits that these functions take are in order.

import ./numbers { low_median }
import ./schedule { Beat, Hit }

// An outage is more than this many times the median gap between filled beats. If beats are missed
// at random, about one gap in 2^16 is that long.
pub const outage_factor = 16

// A lone event is let off for this many beats, since a rhythm that resumes begins with one.
const beats_of_grace = 16

// The beats from `first` to `last`, and the number of hits on them.
data Run { first: Beat, last: Beat, size: Int }

pub fn gaps_between(hits: [Hit]) -> List<Int> {
  List.filled_by(max(hits.size - 1, 0), at => hits[at + 1].beat - hits[at].beat)
}

// Splits hits at each gap that's over `factor` times the median one. With no gap, there are none.
pub fn groups(hits: [Hit], factor: Int) -> List<[Hit]> {
  claim every group in result {
    group.size > 0 and every hit in group { hits.has(hit) }
  }

  gaps = gaps_between(hits)
  longest_gap = i128(factor) * (low_median(gaps.filter(gap => gap > 0)) else return [])

  var found = List<[Hit]>(), start = 0
  for at in 0..hits.size {
    if at < gaps.size and gaps[at] <= longest_gap { continue }
    found.push(hits[start..at + 1])
    start = at + 1
  }

  found
}

// It takes two beats to make a run.
fn runs(hits: [Hit]) -> List<Run> {
  groups(hits, outage_factor)
    .map(group => Run { first: group[0].beat, last: group[group.size - 1].beat, size: group.size })
    .filter(run => run.first < run.last)
}

// A straggler is before or after all of the runs, by more than twice what they span together.
fn is_straggler(hit: Hit, all: [Run]) -> Bool {
  if all.is_empty() { return false }

  (first, last) = (i128(all[0].first), i128(all[all.size - 1].last))
  margin = 2 * (last - first)
  not (first - margin <= hit.beat <= last + margin)
}

// Drops the stragglers, but for one that's so near `latest` that a run may yet follow it.
pub fn without_stragglers(hits: [Hit], latest: Beat) -> List<Hit> {
  claim every hit in result { hits.has(hit) }

  all = runs(hits)
  hits.filter(hit => not is_straggler(hit, all) or latest - hit.beat <= beats_of_grace)
}

// The cycles from the first hit to the last, leaving out every straggler.
pub fn steady_cycles(hits: [Hit]) -> Int {
  claim result == 0 or any first in hits {
    any last in hits { result == last.beat - first.beat }
  }

  all = runs(hits)
  steady = hits.filter(hit => not is_straggler(hit, all))
  if steady.is_empty() { 0 } else { steady[steady.size - 1].beat - steady[0].beat }
}

// Returns the hits of the run that has the most.
pub fn longest_run(hits: [Hit]) -> List<Hit> {
  claim every hit in result { hits.has(hit) }

  all = runs(hits)
  longest = all.max_by(run => run.size) else return []
  hits.filter(hit => longest.first <= hit.beat <= longest.last)
}

pub fn has_adjacent_beats(hits: [Hit]) -> Bool {
  claim if result { hits.size >= 2 }

  gaps_between(hits).has(1)
}
