// Unrelated events that lie far from a rhythm, where a tiny change of period would put a beat on
// them.

import rhythm { Settings }
import ./streams { Stream, detector_of }

const usual = Settings { shortest: 200, longest: 3000, tolerance: 10 }

test "a time that was left at zero isn't the first beat of an hourly job" {
  stream = Stream { period: 3600.0, beats: 24, start: 1_800_001_234 }
  settings = Settings { shortest: 600, longest: 7200, tolerance: 5 }
  rhythm = detector_of(settings, [0] + stream.times(0)).rhythm() else panic("it's steady")
  expect rhythm.missed == 0 and rhythm.first_beat == stream.start
}

test "one far event doesn't make 20 beats pass for 100 cycles" {
  times = Stream { period: 1000.0, beats: 20 }.times(0) + [each(-100_000_400, 100_000_400)]
  expect detector_of(Settings { ..usual, min_cycles: 100 }, times.sorted()).rhythm() is none
}
