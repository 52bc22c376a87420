// The window for the next event, and the share of beats that were missed.

import rhythm { Detector, Settings, Window }
import ./helpers/answers { detector_of }
import ./helpers/settings { beacons }
import ./helpers/streams { Stream }

const near_1000 = Settings { shortest: 500, longest: 2000, tolerance: 10 }
const one_missed = [0, 1000, 2000, 4000, 5000, 6000, 7000]

test "a perfect stream's window is just the tolerance" {
  rhythm = detector_of(near_1000, one_missed).rhythm() else panic("it's steady")
  expect rhythm.next == Window { earliest: 7990, expected: 8000, latest: 8010 }
  expect rhythm.beats == 8 and rhythm.missed == 1 and rhythm.missed_share() == 0.125
  expect [7989, 7990, 8010, 8011].map(time => rhythm.next.has(time)) == [false, true, true, false]
}

test "a beat is missed only once its tolerance has run out" {
  detector = detector_of(near_1000, one_missed)
  (now, missed, expected) =
    each((7000, 1, 8000), (8010, 1, 8000), (8011, 2, 9000), (99_500, 93, 100_000))
  expect detector.rhythm_at(now) is some(r) and r.missed == missed and r.next.expected == expected
}

test "an unrelated event moves time on too" {
  rhythm = detector_of(near_1000, one_missed + [9437]).rhythm()
  expect rhythm is some(r) and r.missed == 3 and r.next.expected == 10_000
}

test "a beat that came early isn't expected again" {
  rhythm = detector_of(near_1000, one_missed + [7992]).rhythm()
  expect rhythm is some(r) and r.missed == 1 and r.next.has(9000)
}

test "two events on one beat don't make up for a missed one" {
  rhythm = detector_of(near_1000, one_missed + [7000, 7001]).rhythm()
  expect rhythm is some(r) and r.missed == 1 and r.events_on_beat == 9
}

test "a tighter schedule may call a beat missed that a looser one would fill" {
  times = [10, 3001, 6005, 9006, 11_993, 14_992, 17_990, 21_009]
  rhythm = detector_of(beacons, times).rhythm()
  expect rhythm is some(r) and r.period == 2997 and r.missed == 1
}

test "beats before the rhythm began aren't missed" {
  rhythm = detector_of(near_1000, [-7654] + one_missed).rhythm()
  expect rhythm is some(r) and r.first_beat == 0 and r.missed == 1
}

test "silence doesn't make a rhythm old enough" {
  detector = detector_of(Settings { ..near_1000, min_cycles: 8 }, one_missed)
  expect detector.rhythm_at(1_000_000) is none
  expect Detector(near_1000).rhythm_at(0) is none
}

test "nor do a silence and an early stray together" {
  times = [-4417] + one_missed[..] + [12_417]
  detector = detector_of(Settings { ..near_1000, min_cycles: 8 }, times)
  expect detector.rhythm() is none and detector.rhythm_at(1_000_000) is none
  expect detector_of(Settings { ..near_1000, min_cycles: 7 }, times).rhythm() is not none
}

test "the past can't be asked about" {
  detector = detector_of(near_1000, one_missed)
  expect detector.rhythm_at(6999) fails :out_of_order(6999)
  expect detector.rhythm_at(Int.max_value()) fails :out_of_range(_)
}

test "jitter that uses all of the tolerance misses nothing, and the next event is in its window" {
  stream = Stream { period: 1234.56, beats: 21, jitter: 10 }
  times = stream.times(each(0..20))
  rhythm = detector_of(near_1000, times[..20]).rhythm() else panic("it's steady")
  expect rhythm.beats == 20 and rhythm.missed == 0
  expect rhythm.next.has(times[20]) and rhythm.next.latest - rhythm.next.earliest <= 45
}

test "the window widens over a long silence, to keep up with the period's error" {
  stream = Stream { period: 1234.56, beats: 20, jitter: 10 }
  detector = detector_of(near_1000, stream.times(each(0..5)))
  rhythm = detector.rhythm_at(stream.due(300) - 600) else panic("it's steady")
  expect rhythm.next.has(stream.due(300)) and rhythm.next.latest - rhythm.next.earliest > 100
}

test "the example in the README" {
  settings = Settings { shortest: 100, longest: 5000, tolerance: 5 }
  rhythm = detector_of(settings, [0, 1002, 1999, 2417, 3001, 4998, 5630, 6000, 7001]).rhythm()
  expect rhythm is some(r) and r.period == 1000 and r.missed_share() == 0.125
  expect rhythm is some(r) and r.next.earliest == 7990 and r.next.latest == 8008
}
