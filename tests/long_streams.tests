// Streams with far more cycles than the first grid of candidates can follow.

import rhythm { Detector, Settings }
import ./helpers/answers { detector_of }
import ./helpers/streams { Stream }

const near_1234 = Settings { shortest: 600, longest: 2000, tolerance: 10 }
const long = Stream { period: 1234.567, beats: 1000, jitter: 10 }

test "a period between two candidates is followed for a thousand cycles" {
  rhythm = detector_of(near_1234, long.times(0)).rhythm() else panic("it's steady")
  expect rhythm.precise_period.is_near(long.period, 0.002)
  expect rhythm.beats == 1000 and rhythm.missed == 0
}

test "the answer holds at every length, as events come one at a time" {
  var detector = Detector(near_1234)
  for beat, time in (Stream { ..long, beats: 300 }).times(0) {
    if beat >= 10 and beat % 7 == 0 {
      expect detector.rhythm() is some(r) and r.missed == 0 and r.next.has(time)
    }

    detector.add(time)
    if beat % 20 == 0 {
      expect detector.candidates().all(candidate => candidate.counts.sum() == beat + 1)
    }
  }
}

test "the share of missed beats is right despite unrelated events" {
  rhythm = detector_of(near_1234, Stream { ..long, miss_rate: 0.3, strays: 1000 }.times(0)).rhythm()
  expect rhythm is some(r) and r.period == 1235 and r.missed_share().is_near(0.3, 0.04)
}

test "a rhythm that begins after a long run of unrelated events is found" {
  before = Stream { ..long, start: -2_000_000, miss_rate: 1.0, strays: 100 }.times(0)
  var detector = Detector(near_1234)
  for time in before + Stream { ..long, beats: 80 }.times(0) { detector.add(time) }
  expect detector.rhythm() is some(r) and r.precise_period.is_near(long.period, 0.1)
}

test "a rhythm is picked up again after an outage" {
  times = long.times(0)
  rhythm = detector_of(near_1234, times[..100] + times[900..]).rhythm()
  expect rhythm is some(r) and r.beats == 1000 and r.missed == 800
}

test "the cycles in an outage are counted correctly, though it dwarfs the events on each side" {
  stream = Stream { period: 1876.54, beats: 1040, jitter: 5 }
  times = stream.times(each(0..40))
  rhythm = detector_of(near_1234, times[..20] + times[1020..]).rhythm()
  expect rhythm is some(r) and r.beats == 1040 and r.missed == 1000
}

test "an early stray doesn't bend a rhythm that's much steadier than its tolerance" {
  stream = Stream { period: 1234.567, beats: 15, jitter: 1 }

  // It's at least a quarter of a cycle from a beat. A closer one could pass for the first of them.
  times = [stream.due(-each(100, 200)) + 320 + 30 * each(0..20)] + stream.times(0)
  rhythm = detector_of(Settings { ..near_1234, tolerance: 120 }, times).rhythm()
  expect rhythm is some(r) and r.precise_period.is_near(stream.period, 0.3)
}
