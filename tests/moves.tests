// A job that's moved to another time, and so has several steady spells.

import random
import rhythm { Listing, Settings }
import ./helpers/answers { Adding, Answers, Summary, ask, runs_of, summaries }
import ./helpers/settings { day, hour, jobs }
import ./helpers/streams { Stream, beats, draws }

// Hourly runs that are each of `delays` late in turn, for `length` runs at a time.
fn spells(delays: [Int], length: Int) -> List<Int> {
  List.filled_by(delays.size * length, run => hour * run + delays[run / length])
}

// Returns the list of a stream whose single answer is hourly, and which has no unrelated event.
fn listing_of_hourly(times: [Int], adding: Adding) -> Listing {
  Answers { single, listing } = ask(jobs, times, adding)
  expect single?.period == hour and listing.unrelated == []
  listing
}

test "a job that's moved by half an hour isn't taken for a clock's steps" {
  set_time_limit(120s)

  listing = listing_of_hourly(spells([0, 1800], 720), each(Adding.all))
  expect summaries(listing) == [
    Summary { period: hour, first_beat: 0, events: 720, missed: 720, beats: 1440 },
    Summary { period: hour, first_beat: 2_593_800, events: 720, missed: 0, beats: 720 },
  ]
}

test "nor once another job is set aside" {
  set_time_limit(120s)

  listing = ask(jobs, spells([0, 1800], 720) + beats(7, 4111, 1260), each(Adding.all)).listing
  expect listing.rhythms.map(listed => listed.rhythm.period) == [hour, 4111, hour]
  expect listing.unrelated == []
}

test "a job that's moved twice doesn't get a period that cuts across its spells" {
  listing = listing_of_hourly(spells([0, 2520, 300], 100), each(Adding.all))
  expect summaries(listing) == [
    Summary { period: hour, first_beat: 0, events: 100, missed: 200, beats: 300 },
    Summary { period: hour, first_beat: 362_520, events: 100, missed: 99, beats: 199 },
    Summary { period: hour, first_beat: 720_300, events: 100, missed: 0, beats: 100 },
  ]
}

test "nor a multiple of one, when it has jitter" {
  (due, drawn) = (spells([0, 600, 900, 3300], 100), draws(1, 400))
  times = List.filled_by(400, run => due[run] + drawn[run] % 41 - 20)
  expect times[..3] == [-6, 3615, 7190]

  listing = listing_of_hourly(times, each(Adding.all))
  expect listing.rhythms.map(each => (each.rhythm.period, each.events.size))
    == List.filled(4, (hour, 100))
}

test "a nightly job that keeps summer time is listed once for each of its two times" {
  times = List.filled_by(365, night => day * night + if 86 <= night <= 299 { 3600 } else { 7200 })
  Answers { single, listing } = ask(jobs, times, each(Adding.all))
  expect summaries(listing) == [
    Summary { period: day, first_beat: 7200, events: 151, missed: 214, beats: 365 },
    Summary { period: day, first_beat: 7_434_000, events: 214, missed: 65, beats: 279 },
  ]

  expect listing.rhythms.map(listed => runs_of(listed)) == [[(7_437_600, 214)], [(25_923_600, 65)]]
  expect listing.rhythms.map(listed => listed.rhythm.next.expected) == [31_543_200, 31_539_600]
  expect single == listing.rhythms[1].rhythm and listing.unrelated == []
}

// Each is on a multiple of `step`, and at least four minutes from the others.
fn draw_delays(count: Int, step: Int, edit rng: random.Rng) -> List<Int> {
  var delays = List<Int>()
  while delays.size < count {
    delay = rng.below(hour).round_down(step)
    if delays.all(other => 240 <= (delay - other).abs() <= hour - 240) { delays.push(delay) }
  }

  delays
}

test "however a job is moved, each spell is listed once, at its period and with all its runs" {
  set_time_limit(120s)

  var rng = random.new(each(0..60))
  period = [hour, hour, day][rng.below(3)]
  (count, step) = [(2, 1800), (3, 900), (5, 300), (5, 60), (4, 1)][rng.below(5)]
  (jitter, miss_rate) = (20 * rng.below(2), 0.1 * F64(rng.below(2)))

  var runs = List<List<Int>>(), start = 0
  for delay in draw_delays(count, step, edit rng) {
    length = rng.between(60, 150)
    spell = Stream { period: F64(period), beats: length, start: start + delay, jitter, miss_rate }
    runs.push(spell.times(start))
    start += length * period
  }

  Answers { single, listing } = ask(jobs, runs.flat_map(times => times))
  expect single?.period == period
  expect listing.rhythms.map(listed => listed.rhythm.period) == List.filled(count, period)
  expect listing.rhythms.map(listed => listed.events) == runs
}

test "an exact job keeps its period and all its runs, however little it's moved" {
  set_time_limit(120s)

  (delay, count) = each((7, 1), (50, 1), (120, 1), (121, 2), (180, 2), (-180, 2), (240, 2))
  listing = listing_of_hourly(spells([0, delay], each(30, 100)), :as_a_batch)
  expect listing.rhythms.map(listed => listed.rhythm.precise_period) == List.filled(count, 3600.0)
}

test "or if it's moved on by the same amount again and again" {
  listing = listing_of_hourly(spells(beats(0, each(150, 300), 5), 100), :as_a_batch)
  expect listing.rhythms.map(each => (each.rhythm.period, each.events.size))
    == List.filled(5, (hour, 100))
}

test "the other spells of a job aren't a crowd around this one" {
  listing = listing_of_hourly(spells([2700, 1800, 0, 900], 100), :as_a_batch)
  expect listing.rhythms.map(listed => listed.events.size) == [100, 100, 100, 100]
}

test "a job on two hosts is listed once for each spell" {
  delays = each([900, 1200, 300], [600, 2700, 300])
  times = spells(delays, 60).flat_map(due => [due - 35, due + 35])
  found = summaries(listing_of_hourly(times, :as_a_batch))
  expect found.map(spell => spell.first_beat)
    == List.filled_by(3, at => 60 * hour * at + delays[at])
  expect found.all(spell => spell.period == hour and spell.events == 120)
}

test "a job that only wanders within its tolerance hasn't been moved" {
  // One falls behind each day and catches up overnight, and the other follows the seasons.
  by_day = beats(0, day, 20).flat_map(start => beats(start, 601, 48))
  by_season = List
    .filled_by(
      300,
      night => day * night + ((F64(night) / 50.0).sin() * 50.0).to_int_clamped(-50, 50),
    )
    .filter(time => not (100 * day < time < 130 * day))

  (times, period) = each((by_day, 600), (by_season, day))
  found = ask(Settings { ..jobs, shortest: 500 }, times).only_rhythm()
  expect (found.period, found.events_on_beat) == (period, times.size)
}

test "nor has one that a coarse clock rounds up now and then, even if it misses many runs" {
  job = Stream { period: 45_778.0, beats: 300, miss_rate: 0.4 }
  times = job.times(each(0..20)).map(time => time.round_down(60))
  found = ask(jobs, times).only_rhythm()
  expect (found.period, found.events_on_beat) == (45_778, times.size)
}
