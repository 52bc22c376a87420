// Jobs that share a period, or a fraction of their periods, and so blend in the single answer.

import rhythm { Listing, Settings }
import ./helpers/answers { Adding, Answers, Summary, ask, ask_both_ways, runs_of, summaries }
import ./helpers/settings { day, hour, jobs, pulses, week }
import ./helpers/streams { Stream, beats }

test "two nightly jobs are two rhythms, though the single answer is still their blend" {
  earlier = beats(7200, day, 10) + beats(7200 + 12 * day, day, 18)
  times = earlier + beats(18_000, day, 30) + [40_000, 40_000, 1_000_000]
  Answers { single, listing } = ask_both_ways(jobs, times)
  expect summaries(listing) == [
    Summary { period: day, first_beat: 7200, events: 28, missed: 2, beats: 30 },
    Summary { period: day, first_beat: 18_000, events: 30, missed: 0, beats: 30 },
  ]
  expect listing.rhythms.map(listed => runs_of(listed)) == [[(871_200, 2)], []]
  expect listing.rhythms.map(listed => listed.rhythm.next.expected) == [2_599_200, 2_610_000]
  expect listing.unrelated == [40_000, 40_000, 1_000_000]
  expect single is some(r) and (r.period, r.missed, r.beats) == (10_800, 176, 234)
}

test "an event on the beats of two rhythms fills both" {
  (faster, daily) = (beats(0, 25_200, 100), beats(7200, day, 29))
  expect daily.filter(time => faster.has(time)) == [352_800, 957_600, 1_562_400, 2_167_200]

  listing = ask_both_ways(jobs, Set.of(faster + daily).keys()).listing
  expect summaries(listing) == [
    Summary { period: 25_200, first_beat: 0, events: 100, missed: 0, beats: 100 },
    Summary { period: day, first_beat: 7200, events: 29, missed: 0, beats: 29 },
  ]
  expect listing.rhythms.map(listed => listed.events) == [faster, daily]
  expect listing.rhythms.map(listed => listed.rhythm.next.expected) == [2_520_000, 2_512_800]
}

fn weekdays(weeks: Int) -> List<Int> {
  beats(0, week, weeks).flat_map(start => beats(start, day, 5))
}

test "a weekday job is five weekly rhythms" {
  expect summaries(ask_both_ways(jobs, weekdays(12)).listing)
    == beats(0, day, 5)
      .map(first_beat => Summary { period: week, first_beat, events: 12, missed: 0, beats: 12 })
}

test "even with jitter, when a week is the longest period" {
  noise = Stream { period: F64(day), beats: 84, jitter: 30 }.times(each(0..10))
  listing =
    ask(Settings { ..jobs, longest: week }, weekdays(12).map(due => noise[due / day])).listing
  expect listing.rhythms.map(listed => listed.events.size) == [12, 12, 12, 12, 12]
}

test "but it's daily until each weekday is old enough, or if a week is out of the range" {
  expect summaries(ask_both_ways(jobs, weekdays(4) + [4 * week]).listing)
    == [Summary { period: day, first_beat: 0, events: 21, missed: 8, beats: 29 }]
  expect summaries(ask_both_ways(Settings { ..jobs, longest: week - 60 }, weekdays(12)).listing)
    == [Summary { period: day, first_beat: 0, events: 60, missed: 22, beats: 82 }]
}

fn office_hours(days: [Int], hours: Int) -> List<Int> {
  days.flat_map(start => beats(start + 9 * hour, hour, hours))
}

test "seven office hours are seven daily rhythms" {
  listing = ask_both_ways(jobs, office_hours(beats(0, day, 30), 7)).listing
  expect summaries(listing) == beats(9 * hour, hour, 7)
    .map(first_beat => Summary { period: day, first_beat, events: 30, missed: 0, beats: 30 })
}

test "eight are too many, so they're one hourly rhythm" {
  listing = ask_both_ways(jobs, office_hours(beats(0, day, 30), 8)).listing
  expect summaries(listing)
    == [Summary { period: hour, first_beat: 32_400, events: 240, missed: 464, beats: 704 }]
  expect runs_of(listing.rhythms[0]) == beats(61_200, day, 29).map(first => (first, 16))
}

test "the jobs in a blend may be blends in turn" {
  times = office_hours(weekdays(8), 2)
  expect summaries(ask_both_ways(jobs, times).listing) == times[..10].map(first_beat => Summary {
    period: week,
    first_beat,
    events: 8,
    missed: 0,
    beats: 8,
  })
}

test "three subscriptions are three monthly rhythms" {
  lengths = [
    31, 29, 31, 30, 31, 30, 31, 31, 30, 31, 30, 31, 31, 28, 31, 30, 31, 30, 31, 31, 30, 31, 30,
  ]
  payments = [3, 11, 25].map(date => List.filled_by(24, month => lengths[..month].sum() + date - 1))
  in_days = Settings { shortest: 7, longest: 92, tolerance: 2 }
  listing = ask_both_ways(in_days, payments.flat_map(all => all)).listing
  expect listing.rhythms.map(listed => listed.events) == payments and listing.unrelated == []
  for listed in listing.rhythms {
    expect 30.3 < listed.rhythm.precise_period < 30.5
    expect (listed.rhythm.missed, listed.rhythm.beats) == (0, 24)
  }
}

test "a stronger rhythm's events don't keep a blend from being split" {
  times = beats(0, 3 * hour, 240) + beats(hour, day, 30) + beats(2 * hour, day, 30)
  expect summaries(ask_both_ways(jobs, times).listing) == [
    Summary { period: 3 * hour, first_beat: 0, events: 240, missed: 0, beats: 240 },
    Summary { period: day, first_beat: hour, events: 30, missed: 0, beats: 30 },
    Summary { period: day, first_beat: 2 * hour, events: 30, missed: 0, beats: 30 },
  ]
}

test "a blend is split however many of its beats make a cycle" {
  times = [0, 660, 1500].flat_map(first => beats(first, day, 20))
  settings = Settings { shortest: 60, longest: 2 * day, tolerance: 2 }
  expect summaries(ask_both_ways(settings, times).listing)
    == [0, 660, 1500].map(first_beat => Summary {
      period: day,
      first_beat,
      events: 20,
      missed: 0,
      beats: 20,
    })
}

test "a few strays don't get a fraction of a young rhythm listed" {
  (min_cycles, periods) = each((20, List<Int>()), (19, [1000]))
  settings = Settings { ..pulses, min_cycles }
  listing = ask_both_ways(settings, beats(0, 1000, 20) + [2500, 7500, 15_500]).listing
  expect listing.rhythms.map(listed => listed.rhythm.period) == periods
}

test "nor do two strays on a fifth of a job that has had just three cycles" {
  times: List<Int> = [0, 200, 600, 1000, 2000, 3000]
  expect ask(pulses, times, each(Adding.all)).listing == Listing { rhythms: [], unrelated: times }
}

test "a rhythm isn't listed if it would leave a stronger one no events of its own" {
  burst = beats(10 * day + hour, hour, 20)
  listing = ask_both_ways(jobs, beats(0, day, 60) + burst).listing
  expect summaries(listing)
    == [Summary { period: day, first_beat: 0, events: 60, missed: 0, beats: 60 }]
  expect listing.unrelated == burst
}

test "a job that misses most of its beats isn't split at the phases that luck has filled" {
  stream = Stream { period: F64(hour), beats: 720, jitter: 30, miss_rate: 0.85 }
  listing = ask(jobs, stream.times(each(0..10))).listing
  expect listing.rhythms.map(listed => listed.rhythm.period) == [hour] and listing.unrelated == []
}

test "but a steady job is split from it, even with fewer events" {
  sparse = Stream { period: F64(hour), beats: 720, miss_rate: 0.85 }.times(0)
  listing = ask(jobs, sparse.filter(time => time % day != 0) + beats(0, day, 30)).listing
  expect summaries(listing)
    == [Summary { period: day, first_beat: 0, events: 30, missed: 0, beats: 30 }]
}
