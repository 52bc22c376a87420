// A restart or a stray lies on the beats of some fraction of the period, which then holds more
// events than the period does.

import random
import rhythm { Rhythm, Settings }
import ./helpers/answers { Summary, ask_both_ways, detector_of, summary }
import ./helpers/settings { day, pulses }
import ./helpers/streams { Stream, beats }

const frequent_jobs = Settings { shortest: 300, longest: 86_400, tolerance: 10 }

test "an hourly job that restarts at another phase is still hourly" {
  times = beats(0, 3600, 24) + beats(24 * 3600 + each(1200, 1800), 3600, 16)
  rhythm = ask_both_ways(frequent_jobs, times).single else panic("there's a rhythm")
  expect summary(rhythm)
    == Summary { period: 3600, first_beat: 0, events: 24, missed: 16, beats: 40 }
  expect rhythm.next.expected == 144_000
}

test "one stray doesn't halve a period, or make it old enough" {
  times = [0] + beats(10_500, 1000, 8)
  rhythm = ask_both_ways(pulses, times).single else panic("there's a rhythm")
  expect summary(rhythm)
    == Summary { period: 1000, first_beat: 10_500, events: 8, missed: 0, beats: 8 }
  expect rhythm.next.expected == 18_500
  expect ask_both_ways(Settings { ..pulses, min_cycles: 9 }, times).single is none
}

test "a job on Monday, Wednesday and Friday is daily, since too few of its gaps are even" {
  times = [0, 2, 4].flat_map(date => beats(day * date, 7 * day, 8))
  rhythm = ask_both_ways(Settings { shortest: 3600, longest: 864_000, tolerance: 60 }, times).single
    else panic("there's a rhythm")
  expect summary(rhythm)
    == Summary { period: 86_400, first_beat: 0, events: 24, missed: 30, beats: 54 }
}

test "after restarts at any phases, the period is kept, at the phase of its longest run" (
  seed: u8,
) {
  set_time_limit(120s)

  var rng = random.new(seed), times = List<Int>()
  (period, jitter) = (rng.between(2000, 5000), rng.below(4))
  var sizes: List<Int> = [24] + List.filled_by(rng.between(1, 2), _ => rng.between(1, 14))
  rng.shuffle(edit sizes)

  var start = 0, first_beat = 0
  for size in sizes {
    if size == 24 { first_beat = start }
    times.append(Stream { period: F64(period), beats: size, start, jitter }.times(start))

    // No two runs are within the tolerance of one phase.
    start += size * period + rng.between(period / 8, period * 7 / 16)
  }

  longest = if rng.chance(0.5) { period } else { 20_000 }
  rhythm =
    detector_of(Settings { ..frequent_jobs, longest }, times).rhythm() else panic("it's steady")
  expect rhythm.period == period and rhythm.events_on_beat == 24
  expect (rhythm.first_beat - first_beat).abs() <= 2 * jitter
}

test "a fraction is given up just when more than four in five of its gaps are a multiple's" {
  (factor, restarts, extra) = (each(2, 3, 7, 11), each(3, 5), each(0, 1))
  gaps = List.filled(extra, factor) + [factor, factor, factor, factor, factor + 1].repeat(restarts)
  times = List.filled_by(gaps.size + 1, at => 400 * gaps[..at].sum())
  expect ask_both_ways(pulses, times).single?.period == if extra == 0 { 400 } else { 400 * factor }
}

test "the longest multiple that's in the range stands in, and with none the fraction stays" {
  times = beats(0, 3600, 24) + beats(24 * 3600 + 600, 3600, 16)
  (longest, period) = each((3600, 3600), (3500, 1800), (1700, 1200), (1100, 600))
  expect ask_both_ways(Settings { ..frequent_jobs, longest }, times).single?.period == period
}

test "the multiple that stands in has to meet the odds itself" {
  times = beats(0, 1000, 5) + beats(5500, 1000, 4)
  expect ask_both_ways(pulses, times).single?.period == 1000
  expect ask_both_ways(Settings { ..pulses, min_odds: 1_000_000_000 }, times).single is none
}
