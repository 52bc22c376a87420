// A period against its fractions.
//
// In a faint stream, unrelated events often hide a period's own peak, and leave that of one of its
// fractions. The period is then only tried because that fraction was.

import rhythm { Settings }
import ./streams { Stream, detector_of }

const usual = Settings { shortest: 10_000, longest: 120_000, tolerance: 2 }

test "a faint period is found through its fractions, even at the very end of the range" {
  period = each(100_000.5, 119_999.9, 120_000.0)
  times = Stream { period, beats: 10, jitter: 2, strays: 150 }.times(each(0..40))
  expect detector_of(usual, times).rhythm() is some(r) and r.precise_period.is_near(period, 1.0)
}

test "a period that's too faint to be found isn't reported at a fraction instead" {
  period = each(100_000.5, 120_000.0)
  times = Stream { period, beats: 10, jitter: 2, strays: 300 }.times(each(0..40))
  rhythm = detector_of(usual, times).rhythm()
  expect rhythm is none or (rhythm is some(r) and r.precise_period.is_near(period, 1.0))
}

test "an event on a beat of a fraction alone doesn't keep the period from being tried" {
  stream = Stream { period: 100_000.0, beats: 12, strays: 200 }
  on_fractions = [125_000, 220_000, 350_000, 400_000 + 100_000 / 3]
  times = (stream.times(each(0..20)) + on_fractions).sorted()
  expect detector_of(usual, times).rhythm()?.period == 100_000
}
