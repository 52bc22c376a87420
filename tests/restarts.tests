// A restart or a stray lies on the beats of some fraction of the period, which then holds more
// events than the period does.

import rhythm { Rhythm, Settings }
import ./streams { rhythm_of }

fn beats(first: Int, period: Int, count: Int) -> List<Int> {
  List.filled_by(count, beat => first + period * beat)
}

// The period, the first beat, the events on a beat, the missed beats and all of the beats.
fn summary(rhythm: Rhythm?) -> (Int, Int, Int, Int, Int)? {
  rhythm.map(r => (r.period, r.first_beat, r.events_on_beat, r.missed, r.beats))
}

const jobs = Settings { shortest: 300, longest: 86_400, tolerance: 10 }
const usual = Settings { shortest: 100, longest: 5000, tolerance: 5 }

test "an hourly job that restarts at another phase is still hourly" {
  rhythm = rhythm_of(jobs, beats(0, 3600, 24) + beats(24 * 3600 + each(1200, 1800), 3600, 16))
  expect summary(rhythm) == (3600, 0, 24, 16, 40) and rhythm?.next.expected == 144_000
}

test "one stray doesn't halve a period, or make it old enough" {
  times = [0] + beats(10_500, 1000, 8)
  rhythm = rhythm_of(usual, times)
  expect summary(rhythm) == (1000, 10_500, 8, 0, 8) and rhythm?.next.expected == 18_500
  expect rhythm_of(Settings { ..usual, min_cycles: 9 }, times) is none
}

test "a job on Monday, Wednesday and Friday is daily, since too few of its gaps are even" {
  times = [0, 2, 4].flat_map(day => beats(86_400 * day, 7 * 86_400, 8))
  rhythm = rhythm_of(Settings { shortest: 3600, longest: 864_000, tolerance: 60 }, times)
  expect summary(rhythm) == (86_400, 0, 24, 30, 54)
}
