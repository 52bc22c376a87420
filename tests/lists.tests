// The list of every rhythm in a stream.

import random
import rhythm { Detector, Listing, Settings }
import ./helpers/answers {
  Adding, Answers, Summary, ask_both_ways, detector_of, runs_of, summaries,
}
import ./helpers/settings { day, jobs, pulses }
import ./helpers/streams { Stream, beats }

test "with no rhythm, every event is unrelated" {
  expect ask_both_ways(pulses, []).listing == Listing { rhythms: [], unrelated: [] }
  expect Detector(pulses).rhythms_at(0) == Listing { rhythms: [], unrelated: [] }
  expect ask_both_ways(pulses, [5, 1700, 1700]).listing
    == Listing { rhythms: [], unrelated: [5, 1700, 1700] }
}

test "one rhythm is listed just as the single answer gives it" {
  stream = Stream { period: 1234.5, beats: 30, jitter: 3, miss_rate: 0.2, strays: 10 }
  times = stream.times(each(0..10))
  Answers { single, listing } = ask_both_ways(pulses, times)
  [listed] = listing.rhythms else panic("there's one rhythm")
  expect listed.rhythm == single
}

test "rhythms come in order of first beat and then of period, whichever is stronger" {
  times = beats(0, 1700, 10) + beats(0, 733, 30)[1..] + beats(-130, 1009, 20)
  expect summaries(ask_both_ways(pulses, times).listing) == [
    Summary { period: 1009, first_beat: -130, events: 20, missed: 2, beats: 22 },
    Summary { period: 733, first_beat: 0, events: 30, missed: 0, beats: 30 },
    Summary { period: 1700, first_beat: 0, events: 10, missed: 3, beats: 13 },
  ]
}

fn moved() -> List<Int> { beats(7200, day, 20) + beats(14_817 + 20 * day, day, 30) }

test "a job that was moved is listed twice" {
  detector = detector_of(jobs, moved(), each(Adding.all))

  listing = detector.rhythms_at(4_421_277)
  expect summaries(listing) == [
    Summary { period: day, first_beat: 7200, events: 20, missed: 32, beats: 52 },
    Summary { period: day, first_beat: 1_742_817, events: 30, missed: 1, beats: 31 },
  ]
  expect listing.rhythms.map(listed => listed.rhythm.next.expected) == [4_500_000, 4_421_217]
  expect listing.rhythms.map(listed => runs_of(listed)) == [[(1_735_200, 32)], [(4_334_817, 1)]]
  expect listing.unrelated == []

  later = detector.rhythms_at(4_421_278).rhythms[1]
  expect (later.rhythm.missed, later.rhythm.beats, later.rhythm.next.expected) == (2, 32, 4_507_617)
  expect runs_of(later) == [(4_334_817, 2)]
}

test "a time is refused just as it is for the single answer" {
  detector = detector_of(jobs, moved())
  expect detector.rhythms_at(4_248_416) fails :out_of_order(4_248_416)
  expect detector.rhythms_at(4_248_417) == detector.rhythms()
  expect detector.rhythms_at(1 << 62) fails :out_of_range(_)
}

test "a young rhythm isn't listed, nor is a fraction of it, and it doesn't hide another" {
  settings = Settings { ..pulses, min_cycles: 20 }
  older = [0, 1, 3, 6, 8, 11, 15, 16, 19, 22, 24, 25].map(beat => 300 + 733 * beat)
  times = beats(0, 1000, 20) + older
  Answers { single, listing } = ask_both_ways(settings, times)
  expect single is none
  expect summaries(listing)
    == [Summary { period: 733, first_beat: 300, events: 12, missed: 14, beats: 26 }]
  expect listing.unrelated == beats(0, 1000, 20)
  expect listing.rhythms[0].rhythm.next.expected == 19_358

  grown = ask_both_ways(settings, times + [20_000]).listing
  expect summaries(grown) == [
    Summary { period: 1000, first_beat: 0, events: 21, missed: 0, beats: 21 },
    Summary { period: 733, first_beat: 300, events: 12, missed: 15, beats: 27 },
  ]
  expect grown.unrelated == []
}

test "a second event on some of a rhythm's beats is no second rhythm" {
  listing = ask_both_ways(jobs, beats(0, 3600, 240) + beats(7200, day, 10)).listing
  expect summaries(listing)
    == [Summary { period: 3600, first_beat: 0, events: 250, missed: 0, beats: 240 }]
  expect listing.unrelated == []
}

test "a shared event doesn't make a weaker rhythm old enough" {
  (count, rhythms) = each((5, 1), (6, 2))
  times = beats(0, 733, 30) + beats(733, 1700, count)[1..]
  expect ask_both_ways(pulses, times).listing.rhythms.size == rhythms
}

test "nor a stronger one, which then gives way" {
  settings = Settings { ..pulses, min_cycles: 20 }
  older = [0, 1, 3, 6, 8, 11, 15, 16, 19, 22, 24, 25].map(beat => 2675 + 733 * beat)
  expect older.has(21_000)

  listing = ask_both_ways(settings, beats(0, 1000, 20) + older).listing
  expect summaries(listing)
    == [Summary { period: 733, first_beat: 2675, events: 13, missed: 13, beats: 26 }]

  // This one fills the beat at 10,005.
  expect listing.unrelated == beats(0, 1000, 20).filter(time => time != 10_000)
}

test "an event that's shared with a young rhythm still counts toward another's age" {
  older = [0, 1, 3, 6, 8, 11, 14, 16, 19, 20].map(beat => 733 * beat)
  listing =
    ask_both_ways(Settings { ..pulses, min_cycles: 20 }, beats(1000, 1000, 19) + older).listing
  expect summaries(listing)
    == [Summary { period: 733, first_beat: 0, events: 11, missed: 15, beats: 26 }]

  // This one fills the beat at 10,995.
  expect listing.unrelated == beats(1000, 1000, 19).filter(time => time != 11_000)
}

test "a long silence is one run, however many beats it holds" {
  listing = detector_of(pulses, beats(0, 1000, 10)).rhythms_at(1_000_000_000_000_000_000)
  expect summaries(listing) == [
    Summary {
      period: 1000,
      first_beat: 0,
      events: 10,
      missed: 999_999_999_999_990,
      beats: 1_000_000_000_000_000,
    },
  ]
  expect runs_of(listing.rhythms[0]) == [(10_000, 999_999_999_999_990)]
}

test "the runs are those that visiting every beat finds" (seed: u8, silence: u16) {
  var rng = random.new(seed)
  (start, period) = (rng.between(-50_000, 0), rng.between(2600, 5000))
  times = beats(start, period, 40).filter(time => time < start + 6 * period or rng.chance(0.7))
  now = times[times.size - 1] + Int(silence)

  var runs = List<(Int, Int)>()
  for due in start..now - pulses.tolerance by period {
    if times.has(due) { continue }
    if times.has(due - period) { runs.push((due, 1)) } else { runs[runs.size - 1].1 += 1 }
  }

  [listed] = detector_of(pulses, times).rhythms_at(now).rhythms else panic("there's one rhythm")
  expect listed.events == times and runs_of(listed) == runs
}
