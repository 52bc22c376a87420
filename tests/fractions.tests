// A period against its fractions.
//
// In a faint stream, unrelated events often hide a period's own peak, and leave that of one of its
// fractions. The period is then only tried because that fraction was.

import random
import rhythm { Settings }
import ./helpers/answers { detector_of }
import ./helpers/settings { beacons }
import ./helpers/streams { Stream }

const strict = Settings { shortest: 10_000, longest: 120_000, tolerance: 2 }

test "a faint period is found through its fractions, even at the very end of the range" {
  period = each(100_000.5, 119_999.9, 120_000.0)
  times = Stream { period, beats: 10, jitter: 2, strays: 150 }.times(each(0..40))
  expect detector_of(strict, times).rhythm() is some(r) and r.precise_period.is_near(period, 1.0)
}

test "a period that's too faint to be found isn't reported at a fraction instead" {
  period = each(100_000.5, 120_000.0)
  times = Stream { period, beats: 10, jitter: 2, strays: 300 }.times(each(0..40))
  rhythm = detector_of(strict, times).rhythm()
  expect rhythm is none or (rhythm is some(r) and r.precise_period.is_near(period, 1.0))
}

test "an event on a beat of a fraction alone doesn't keep the period from being tried" {
  stream = Stream { period: 100_000.0, beats: 12, strays: 200 }
  on_fractions = [125_000, 220_000, 350_000, 400_000 + 100_000 / 3]
  times = (stream.times(each(0..20)) + on_fractions).sorted()
  expect detector_of(strict, times).rhythm()?.period == 100_000
}

// The stray at 18,000 makes a tenth of the period lead, and no two gaps between beats are alike.
// So the multiple that's guessed from them is only half of the period.
const half_guessed = [
  0, 18_000, 55_527, 136_754, 143_655, 153_951, 174_684, 180_000, 222_805, 255_409, 304_415,
  540_000, 732_338, 795_713, 824_121, 846_677, 1_052_296, 1_070_742, 1_080_000, 1_147_566,
  1_209_603, 1_218_766, 1_229_029, 1_432_216, 1_694_694, 1_790_129, 1_800_000, 1_946_421, 2_037_334,
  2_080_983, 2_143_750, 2_193_014, 2_429_632, 2_537_458, 2_626_314, 2_669_401, 2_700_000,
]

test "a multiple that's still a fraction doesn't win" {
  detector =
    detector_of(Settings { shortest: 10_000, longest: 200_000, tolerance: 0 }, half_guessed)
  expect detector.rhythm() is some(r) and r.period == 180_000 and r.missed == 10
  expect detector.rhythm_at(3_000_000) is some(r) and r.period == 180_000 and r.missed == 11
}

test "nor do its cycles make the period old enough" {
  settings = Settings { shortest: 10_000, longest: 200_000, tolerance: 0, min_cycles: 16 }
  expect detector_of(settings, half_guessed).rhythm() is none
}

test "a period at the end of the range is reached through a multiple that's still a fraction" {
  times = [
    -1, 11_250, 17_797, 180_000, 242_589, 257_296, 285_473, 316_544, 503_417, 510_033, 517_093,
    539_999, 580_784, 709_417, 753_899, 823_798, 980_642, 1_028_893, 1_079_999, 1_208_669,
    1_243_507, 1_251_136, 1_254_788, 1_421_526, 1_561_510, 1_603_405, 1_642_519, 1_800_002,
    2_024_282, 2_140_144, 2_180_559, 2_328_341, 2_331_715, 2_438_926, 2_527_558, 2_571_305,
    2_626_151, 2_700_000,
  ]

  settings = Settings { shortest: 10_000, longest: 180_000, tolerance: 2 }
  expect detector_of(settings, times).rhythm()?.period == 180_000
}

test "twice the period doesn't win just because every other beat was kept more tightly" {
  times = [
    -7, 1346, 2705, 3372, 4052, 5409, 6075, 6759, 8103, 9456, 10_127, 10_818, 11_493, 12_161,
    13_514, 14_864, 15_538,
  ]

  rhythm = detector_of(beacons, times).rhythm()
  expect rhythm is some(r) and r.period == 676 and r.missed == 7
}

test "a period beats a multiple whose beats are exact, if half of its other beats are filled" (
  seed: u8,
) {
  var rng = random.new(seed)
  factor = rng.between(2, 3)
  stream = Stream {
    period: 500.0 + 500.0 * rng.float(),
    beats: factor * rng.between(12, 24),
    jitter: rng.between(2, 8),
  }

  var times = List<Int>()
  for beat, time in stream.times(seed) {
    if beat % factor == 0 {
      times.push(stream.due(beat))
    } else if beat / factor % 4 < 2 {
      times.push(time)
    }
  }

  rhythm = detector_of(beacons, times).rhythm()
  expect rhythm is some(r) and r.precise_period.is_near(stream.period, 1.0)
}

test "a fraction doesn't win by events that a tight schedule of the period only just misses" {
  stream = Stream { period: 1234.0, beats: 30, miss_rate: 0.1, strays: 30 }
  frames = stream.times(each(0..40)).map(time => time * 3 / 50 * 50 / 3)
  rhythm = detector_of(beacons, frames).rhythm()
  expect rhythm is some(r) and r.precise_period.is_near(1234.0, 1.0)
}
