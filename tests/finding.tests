// Which rhythm is found, and when none is.

import random
import rhythm { Detector, Rhythm, Settings }
import ./helpers/answers { detector_of }
import ./helpers/settings { beacons }
import ./helpers/streams { Stream }

fn found(times: [Int], settings: Settings = beacons) -> Rhythm? {
  detector_of(settings, times).rhythm()
}

test "a steady beat is found exactly, anywhere in the range" {
  period = each(200, 256, 777, 1024, 3000)
  start = each(-5000, 1_700_000_000_000)
  rhythm = found(Stream { period: F64(period), beats: 8, start }.times(0))
  expect rhythm is some(r)
    and r.period == period
    and r.first_beat == start
    and r.events_on_beat == 8
}

test "jitter, missed beats and unrelated events don't hide a rhythm" {
  stream = Stream { period: 1234.56, beats: 30, jitter: 10, miss_rate: 0.2, strays: 60 }
  expect found(stream.times(each(0..10))) is some(r) and r.precise_period.is_near(1234.56, 1.0)
}

test "a period beats its fractions, which hold the same events" {
  stream = Stream { period: 2400.0, beats: 20, jitter: each(0, 10), miss_rate: each(0.0, 0.4) }
  expect found(stream.times(1)) is some(r) and r.precise_period.is_near(2400.0, 1.0)
}

test "a faint rhythm isn't reported at a fraction of its period" {
  stream = Stream { period: 2876.5, beats: 60, jitter: 1, miss_rate: 0.2, strays: 1500 }
  rhythm = found(stream.times(each(0..6)), Settings { ..beacons, tolerance: 1 })
  expect rhythm is some(r) and r.precise_period.is_near(2876.5, 0.1)
}

test "a fraction wins when it holds more events" {
  times = [0, 1000, 1500, 2000, 3000, 3500, 4000, 4500, 5000, 6000]
  expect found(times)?.period == 500
}

test "nothing is claimed until enough full cycles have passed, not even a fraction" {
  min_cycles = each(4, 9)
  var detector = Detector(Settings { ..beacons, min_cycles })
  for beat in 0..min_cycles {
    expect detector.rhythm() is none
    detector.add(beat * 2400)
  }

  expect detector.rhythm() is none
  detector.add(min_cycles * 2400)
  expect detector.rhythm()?.period == 2400
}

test "an early stray doesn't count toward the cycles" {
  times = [-20_017, 0, 1000, 2000, 3000, 4000, 5000, 6000]
  expect found(times, Settings { ..beacons, min_cycles: 7 }) is none
  expect found(times, Settings { ..beacons, min_cycles: 6 })?.period == 1000
}

test "events at one instant are no rhythm" { expect found(List.filled(each(1, 50), 7)) is none }

test "unrelated events are no rhythm, even from a coarse clock" {
  times =
    Stream { period: 1000.0, beats: 30, miss_rate: 1.0, strays: each(6, 40, 300) }.times(each(0..5))
  grain = each(1, 10, 100)
  expect found(times.map(time => time.round_down(grain))) is none
}

test "bursts at random times are no rhythm" {
  starts = Stream { period: 1000.0, beats: 30, miss_rate: 1.0, strays: 15 }.times(each(0..5))
  expect found(starts.flat_map(start => List.filled_by(20, at => start + at)).sorted()) is none
}

test "a large burst doesn't hide a rhythm" {
  times = Stream { period: 1000.0, beats: 12, jitter: 5 }.times(0) + List.filled(500, 4321)
  expect found(times) is some(r) and r.precise_period.is_near(1000.0, 1.0)
}

test "higher odds need more evidence" {
  times = Stream { period: 1000.0, beats: 8, jitter: 10 }.times(0)
  expect found(times) is not none
  expect found(times, Settings { ..beacons, min_odds: Int.max_value() }) is none
}

test "a range of one period finds its phase" {
  times = Stream { period: 1000.0, beats: 12, start: 345, strays: 20 }.times(0)
  rhythm = found(times, Settings { ..beacons, shortest: 1000, longest: 1000 })
  expect rhythm is some(r) and r.precise_period == 1000.0 and r.first_beat == 345
}

test "a monthly payment is found among other purchases, in days" {
  var rng = random.new(1), days = List<Int>(), first_of_month = 0
  for length in [31, 28, 31, 30, 31, 30, 31, 31, 30, 31, 30, 31].repeat(2) {
    days.push(first_of_month + 14)
    days.push(first_of_month + rng.below(length))
    first_of_month += length
  }

  rhythm = found(days, Settings { shortest: 7, longest: 92, tolerance: 2 })
  expect rhythm is some(r) and r.precise_period.is_near(30.44, 0.1)
}

test "a steady stream is never put down to a fraction of its period" (seed: u16) {
  var rng = random.new(seed)
  stream = Stream {
    period: 400.0 + 2600.0 * rng.float(),
    beats: 24,
    jitter: rng.below(11),
    miss_rate: 0.25,
  }

  times = stream.times(seed)
  rhythm = found(times) else panic("so many beats are plenty")
  expect rhythm.precise_period.is_near(stream.period, 3.0)
}

test "of two rhythms, the one with more evidence is reported" {
  times = Stream { period: 700.0, beats: 40, jitter: 5 }.times(0)
    + Stream { period: 2345.0, beats: 12, jitter: 5 }.times(0)
  expect found(times)?.period == 700
}

test "chance gets past the odds no more often than they say" {
  noise = Stream { period: 1000.0, beats: 20, miss_rate: 1.0, strays: each(8, 40) }
  settings = Settings { shortest: 500, longest: 2000, tolerance: each(5, 100), min_odds: 20 }
  alarms = List
    .filled_by(200, seed => found(noise.times(seed), settings))
    .count(rhythm => rhythm is not none)
  expect alarms <= 200 / 20
}
