// How much evidence a rhythm needs, and how often chance supplies it.

import rhythm { Settings }
import ./helpers/answers { Adding, Answers, ask, detector_of }
import ./helpers/settings { pulses }
import ./helpers/streams { Stream }

fn is_reported(times: [Int], settings: Settings) -> Bool {
  detector_of(settings, times).rhythm() is not none
}

// The odds here were worked out by hand, so a slip in the score or in its threshold shows.
test "a rhythm is reported at just the odds that its events have earned" {
  one_period = Settings { shortest: 1000, longest: 1000, tolerance: 0 }
  a_range = Settings { shortest: 500, longest: 2000, tolerance: 10 }
  steady: List<Int> = [0, 1000, 2000, 3000, 4000]
  one_missed: List<Int> = [0, 1000, 2000, 4000, 5000]
  (times, settings, odds) = each(
    // Events take up 5 of 4001 ticks, all 5 beats hit one, and there are 1000 phases to try:
    // (4001 / 5)^5 / 1000.
    (steady, one_period, 328_089_804_800),
    // The same, but with 1 + 4000 ln 4 periods to try as well.
    (steady, a_range, 59_156_000),
    // Chernoff's bound on 5 of 6 beats, where p = 5 / 5001: (5/6 / p)^5 (1/6 / (1 - p)) / 1000.
    (one_missed, one_period, 67_113_000_000),
  )

  expect is_reported(times, Settings { ..settings, min_odds: odds - odds / 1000 })
  expect not is_reported(times, Settings { ..settings, min_odds: odds + odds / 1000 })
}

test "short groups are reported at just the odds against their lining up" {
  settings = Settings { shortest: 500, longest: 2000, tolerance: 10 }
  (starts, odds) = each(
    // Two groups hit the 1 tick in 1000 that any of the 3 sets. Their 2000 ticks leave 1 + 2 *
    // 99,000 / 2000 periods to try: 1000^2 / 300.
    (copy [0, 40_000, 97_000][..], 3333),
    // Chernoff's bound on 3 of 4 groups: (3/4 / 0.001)^3 (1/4 / 0.999) / 500.
    (copy [0, 20_437, 40_000, 71_000, 97_000][..], 211_149),
  )

  times = starts.flat_map(start => [start, start + 1000, start + 2000])
  expect is_reported(times, Settings { ..settings, min_odds: odds - odds / 1000 })
  expect not is_reported(times, Settings { ..settings, min_odds: odds + odds / 1000 })
}

test "nine events are too little evidence, if the tolerance is wide" {
  times = [100, 500, 1100, 1500, 2100, 3100, 3500, 4100, 4500]
  Answers { single, listing } = ask(Settings { ..pulses, tolerance: 45 }, times, each(Adding.all))
  expect single is none and listing.rhythms == []
}

test "by default, at most one stream of unrelated events in a thousand is called a rhythm" {
  set_time_limit(120s)

  (strays, tolerance) = each((15, 5), (15, 30), (40, 100))
  noise = Stream { period: 1000.0, beats: 20, miss_rate: 1.0, strays }
  settings = Settings { shortest: 500, longest: 2000, tolerance }
  alarms = List.filled_by(1000, seed => is_reported(noise.times(seed), settings))
  expect alarms.count(is_alarm => is_alarm) <= 1
}

test "unrelated events that thin out, pause or go on for long are no rhythm" {
  noise = Stream { period: 1000.0, beats: 20, miss_rate: 1.0, strays: 40 }.times(each(0..20))
  times = each(
    noise.map(time => time * time / 5000),
    noise.map(time => if time < 10_000 { time } else { time + 1_000_000 }),
    noise.map(time => time * time / 191),
  )

  expect not is_reported(times, Settings { shortest: 500, longest: 2000, tolerance: 10 })
}

expect Settings { shortest: 2, longest: 2, tolerance: 0 }.min_odds == 1000
expect Settings { shortest: 2, longest: 2, tolerance: 0 }.min_cycles == 4
