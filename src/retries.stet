// A score takes unrelated events to be independent, and retries aren't. If a group's first try is
// on a beat then so are its others, and across a long outage some period will join any two groups.
// So short groups have to beat chance as groups.

import math
import ./chance { Chance }
import ./fit { Fit }
import ./numbers { low_median }
import ./odds { beyond_luck, surprise }
import ./runs { gaps_between, groups, outage_factor }
import ./schedule { Hit, Schedule }
import ./stream { Stream }
import ./ticks { Time, has_near }

// Whether a fit is made of short groups, and the odds against their lining up so well by chance are
// under `min_odds`.
pub fn are_retries(fit: Fit, stream: Stream) -> Bool {
  min_cycles = stream.search.min_cycles
  gap = median_gap(fit.filled) else return false
  (elsewhere, are_everywhere) = groups_among(fit.off_the_beats(stream.times), gap, stream.chance)

  // Where there are groups off the beats too, a longer run may be two that happened to fall close
  // together, or one that backs off. Otherwise it's a rhythm that missed some beats.
  pause = if are_everywhere { min(min_cycles, outage_factor) } else { outage_factor }
  all = groups(fit.filled, pause)
  if all.size < 2 or not (are_everywhere or are_short(all, min_cycles)) { return false }

  // Either the evidence is enough with each short group counted once, or the groups line up better
  // than so many of them would.
  once = all.flat_map(group => if group.size <= min_cycles { group.first_items(1) } else { group })
  runs = all.filter(group => group.size > 1)
  needed = stream.search.min_score()
  stream.chance.score(fit.schedule, once) < needed
    and score_of_lineup(fit.schedule, runs, elsewhere, stream.chance) < needed
}

// The logarithm of the odds against these runs lining up so well, if they began at random, as did
// `elsewhere` more that are off the beats.
fn score_of_lineup(schedule: Schedule, runs: [[Hit]], elsewhere: Size, chance: Chance) -> F64 {
  proved require every run in runs { run.size > 0 }

  length = runs.map(run => Int(run[run.size - 1].time) - run[0].time).max() else return 0.0
  tightest = chance.zones.last_where(
    zone => runs.all(run => run.all(hit => hit.offset.abs() <= zone.reach))
  ) else chance.zones[0]
  offsets = runs.map(run => math.sum_of(run, hit => F64(hit.offset)) / F64(run.size))
  count = runs.size + elsewhere

  // Chance only gets to try the periods that suit the runs' own gaps. Over the whole stream, those
  // drift apart by this many ticks.
  drift = 2.0 * tightest.width / F64(length) * F64(chance.last - chance.first)

  var best = -F64.infinity()
  for zone in chance.zones {
    lined_up = offsets.count(offset => offset.abs() <= F64(zone.reach) + 0.5)
    if lined_up == 0 { break }

    // Any one of the runs sets the phase, so only the others are evidence.
    evidence = surprise(lined_up - 1, count - 1, zone.width / schedule.period_in_ticks())
    best = max(best, evidence - (F64(count) * (1.0 + drift / zone.width)).ln())
  }

  best
}

// Keeps only the first try of each group, wherever it is, going by the gaps in this fit's groups.
// Setting aside just the fit's own would leave fewer groups, which line up by chance more easily.
pub fn first_tries(fit: Fit, stream: Stream) -> List<Time> {
  claim result.is_sorted()

  // Each gap in ticks, by its number of cycles.
  var gaps = Map<Int, Int>()
  for group in groups(fit.filled, outage_factor) {
    for at in 1..group.size {
      gaps[group[at].beat - group[at - 1].beat] = Int(group[at].time) - group[at - 1].time
    }
  }

  (times, reach) = (stream.times[..], stream.chance.gap_reach())
  times.filter(time => {
    earlier = times[..times.partition_point(other => other < time)]
    not gaps.any((_, gap) => has_near(earlier, i128(time) - gap, reach))
  })
}

// Cycles are measured by the shortest gap, so that a fraction of it doesn't make a group longer.
fn are_short(all: [[Hit]], min_cycles: Int) -> Bool {
  gaps = all.map(group => gaps_between(group))
  cycle = gaps.filter_map(inside => inside.min()).min() else return true
  gaps.all(inside => inside.sum(gap => i128(gap)) < i128(min_cycles) * cycle)
}

fn median_gap(hits: [Hit]) -> Int? {
  low_median(List.filled_by(max(hits.size - 1, 0), at => Int(hits[at + 1].time) - hits[at].time))
}

// Returns the number of groups with this gap, and whether it's too common for chance.
fn groups_among(times: [Time], gap: Int, chance: Chance) -> (Size, Bool) {
  reach = chance.gap_reach()
  followed = times.filter(time => has_near(times, i128(time) + gap, reach))
  count = followed.count(time => not has_near(times, i128(time) - gap, reach))
  (count, chance.score_of_gap(followed.size, times.size) >= beyond_luck)
}
