// A job with several events on each beat, as when it runs on several hosts.

import random
import rhythm { Settings }
import ./helpers/answers { Adding, Answers, Summary, ask, summaries }
import ./helpers/settings { day, jobs }
import ./helpers/streams { Stream, beats }

const two_hosts = [
  (40, 0),
  (40, -40),
  (-20, 20),
  (30, -40),
  (20, 50),
  (-10, -50),
  (40, 40),
  (-40, -40),
  (20, 20),
  (40, -50),
  (30, -30),
  (40, 20),
]

test "a nightly job on two hosts is one rhythm with all of their events" {
  var times = List<Int>()
  for night, (first, second) in two_hosts {
    times.extend([7200 + day * night + first, 7200 + day * night + second])
  }

  is_named = each(false, true)
  settings = Settings { ..jobs, usual_periods: if is_named { [day] } else { [] } }
  found = ask(settings, times, each(Adding.all)).only_rhythm()
  expect (found.events_on_beat, found.missed, found.beats) == (24, 0, 12)
  expect found.precise_period.is_near(F64(day), if is_named { 0.0 } else { 5.0 })
}

test "so are two that are always 70 apart" {
  settings = Settings { ..jobs, usual_periods: if each(false, true) { [day] } else { [] } }
  found = ask(settings, beats(7165, day, 30) + beats(7235, day, 30), each(Adding.all)).only_rhythm()
  expect (found.period, found.events_on_beat, found.missed, found.beats) == (day, 60, 0, 30)
}

test "but jobs that are 150 apart stay separate" {
  listing = ask(jobs, beats(7125, day, 30) + beats(7275, day, 30), each(Adding.all)).listing
  expect summaries(listing) == [
    Summary { period: day, first_beat: 7125, events: 30, missed: 0, beats: 30 },
    Summary { period: day, first_beat: 7275, events: 30, missed: 0, beats: 30 },
  ]
}

test "of three jobs that one schedule can't hold, two are one rhythm" {
  times = [7200, 7270, 7340].flat_map(first => beats(first, day, 30))
  Answers { single, listing } = ask(jobs, times, each(Adding.all))
  expect summaries(listing) == [
    Summary { period: day, first_beat: 7235, events: 60, missed: 0, beats: 30 },
    Summary { period: day, first_beat: 7340, events: 30, missed: 0, beats: 30 },
  ]

  expect single is some(r) and r.period == day and r.events_on_beat == 30
}

// Each host keeps a time of its own, and has whatever is left of `reach` as its jitter.
fn on_hosts(job: Stream, hosts: Int, reach: Int, edit rng: random.Rng) -> List<Int> {
  bias = if rng.chance(0.5) { 0 } else { rng.below(reach + 1) }
  var times = List<Int>()
  for _ in 0..hosts {
    start = job.start + rng.between(-bias, bias)
    times.append(Stream { ..job, start, jitter: reach - bias }.times(rng.below(1 << 30)))
  }

  times
}

test "events that are all within the tolerance of one schedule are one rhythm, named or not" {
  set_time_limit(120s)

  var rng = random.new(each(0..40))
  period = [3600, day, rng.between(3600, 8 * day)][rng.below(3)]
  job = Stream { period: F64(period), beats: rng.between(10, 60), start: rng.below(period) }
  times = on_hosts(job, rng.between(2, 10), rng.between(30, 60), edit rng)

  estimate = ask(jobs, times).only_rhythm()
  expect (estimate.events_on_beat, estimate.missed, estimate.beats) == (times.size, 0, job.beats)

  named = ask(Settings { ..jobs, usual_periods: [period] }, times).only_rhythm()
  expect (named.precise_period, named.events_on_beat, named.missed) == (job.period, times.size, 0)
}

test "also among strays, and beside another such job" {
  set_time_limit(120s)

  var rng = random.new(each(0..10))
  nightly = [7200, 18_000].map(start => {
    on_hosts(Stream { period: F64(day), beats: 60, start, miss_rate: 0.1 }, 3, 50, edit rng)
  })

  strays = List.filled_by(300, _ => rng.below(60 * day))
  listing = ask(jobs, nightly.flat_map(times => times) + strays).listing
  expect listing.rhythms.size == 2
  for times in nightly {
    expect listing.rhythms.any(listed => times.all(time => listed.events.has(time)))
  }
}

test "two exact jobs are one rhythm up to just twice the tolerance apart" {
  (apart, count) = each((61, 1), (120, 1), (121, 2))
  listing = ask(jobs, beats(0, day, 30) + beats(apart, day, 30)).listing
  expect listing.rhythms.map(listed => listed.events.size) == List.filled(count, 60 / count)
}

test "a stray beside a beat doesn't move the schedule" {
  found = ask(jobs, beats(0, day, 30) + [9 * day + 100]).only_rhythm()
  expect (found.first_beat, found.events_on_beat) == (0, 30)
}
