// What's left when a real rhythm is set aside mustn't pass for another.

import random
import rhythm { Settings }
import ./helpers/answers { ask }
import ./helpers/settings { day }
import ./helpers/streams { Stream, beats }

fn periods(settings: Settings, times: [Int]) -> List<Int> {
  ask(settings, times).listing.rhythms.map(listed => listed.rhythm.period)
}

test "unrelated events are no rhythm, alone or beside a real one" {
  set_time_limit(120s)

  settings = Settings { shortest: 500, longest: 2000, tolerance: 10 }
  (miss_rate, real) = each((1.0, List<Int>()), (0.1, [1000]))
  stream = Stream { period: 1000.0, beats: 40, jitter: 5, miss_rate, strays: 40 }
  for seed in 0..200 { expect periods(settings, stream.times(seed)) == real }
}

test "nor are those that a wide tolerance leaves between a rhythm's beats" {
  settings = Settings { shortest: 500, longest: 2000, tolerance: each(60, 200) }
  stream = Stream {
    period: 1000.0,
    beats: 1000,
    jitter: 20,
    miss_rate: each(0.0, 0.4),
    strays: 1000,
  }

  expect periods(settings, stream.times(each(0..2))) == [1000]
}

test "nor are a few from a coarse clock, whose step only the whole stream shows" {
  set_time_limit(120s)

  settings = Settings { shortest: 2 * day, longest: 15 * day, tolerance: 5 }
  var rng = random.new(1)
  for _ in 0..60 {
    dates = beats(0, 7, 52) + List.filled_by(4, _ => rng.below(365))
    expect periods(settings, dates.map(date => date * day)) == [7 * day]
  }
}

test "nor are many from a clock whose step is given" {
  settings = Settings { shortest: 300, longest: 2 * day, tolerance: 35, clock_step: 60 }
  times = Stream { period: F64(day), beats: 30, start: 7200, strays: 300 }.times(each(0..6))
  expect periods(settings, times.map(time => time / 60 * 60 + time % 2)) == [day]
}

test "a faint rhythm is found beside one whose events would drown it" {
  settings = Settings { shortest: 300, longest: 8 * day, tolerance: 60 }
  weekly = Stream { period: 7.0 * F64(day), beats: 6, start: 4500, jitter: 30 }.times(1)
  expect periods(settings, beats(0, 1000, 3100) + weekly).size == 2
}

test "retries are seldom listed, and don't hide a fainter rhythm" {
  set_time_limit(120s)

  (groups, delays) =
    each((3, beats(0, 1000, 3)), (15, beats(0, 1000, 3)), (8, [0, 1000, 3000, 7000]))
  settings = Settings { shortest: 500, longest: 1_000_000, tolerance: 10 }
  var rng = random.new(groups), wrong = 0
  for _ in 0..20 {
    starts = List.filled_by(groups, _ => rng.below(10_000_000))
    retries = starts.flat_map(start => delays.map(delay => start + delay))
    if periods(settings, retries + beats(77, 900_000, 8)) != [900_000] { wrong += 1 }
  }

  expect wrong <= 20 / 20
}
