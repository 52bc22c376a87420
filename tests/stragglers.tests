// Unrelated events that lie far from a rhythm, where a tiny change of period would put a beat on
// them.

import random
import rhythm { Settings }
import ./helpers/answers { detector_of }
import ./helpers/settings { beacons }
import ./helpers/streams { Stream }

test "a time that was left at zero isn't the first beat of an hourly job" {
  stream = Stream { period: 3600.0, beats: 24, start: 1_800_001_234 }
  settings = Settings { shortest: 600, longest: 7200, tolerance: 5 }
  rhythm = detector_of(settings, [0] + stream.times(0)).rhythm() else panic("it's steady")
  expect rhythm.missed == 0 and rhythm.first_beat == stream.start
}

test "one far event doesn't make 20 beats pass for 100 cycles" {
  times = Stream { period: 1000.0, beats: 20 }.times(0) + [each(-100_000_400, 100_000_400)]
  expect detector_of(Settings { ..beacons, min_cycles: 100 }, times).rhythm() is none
}

fn draw_stream(edit rng: random.Rng) -> Stream {
  Stream {
    period: F64(rng.between(1000, 3000)),
    beats: rng.between(16, 100),
    jitter: rng.below(11),
  }
}

// From 4 times the stream's length to 16 million times.
fn draw_distance(edit rng: random.Rng, stream: Stream) -> Int {
  least = stream.due(stream.beats) << rng.between(2, 23)
  rng.between(least, 2 * least)
}

test "early strays that are off an exact rhythm's beats change nothing, however far" (seed: u8) {
  set_time_limit(120s)

  var rng = random.new(seed)
  stream = Stream { ..draw_stream(edit rng), jitter: 0 }
  period = stream.due(1)
  strays = List.filled_by(rng.between(1, 3), _ => {
    rng.between(period / 4, 3 * period / 4) - draw_distance(edit rng, stream).round_up(period)
  })

  alone = detector_of(beacons, stream.times(seed)).rhythm() else panic("it's steady")
  rhythm = detector_of(beacons, strays.sorted() + stream.times(seed)).rhythm()
  expect rhythm is some(r)
    and (r.period, r.first_beat, r.missed, r.next) == (period, 0, 0, alone.next)
}

// A beat's tolerance takes up about 1% of a cycle, so about 2 of these strays land on one.
test "an early stray passes for a jittered rhythm's first beat only as often as chance has it" {
  var rng = random.new(1), mistaken = 0
  for seed in 0..200 {
    stream = draw_stream(edit rng)
    times = [-draw_distance(edit rng, stream)] + stream.times(seed)
    rhythm = detector_of(beacons, times).rhythm() else panic("so many beats are plenty")
    if rhythm.beats > stream.beats { mistaken += 1 }
  }

  expect mistaken <= 6
}

test "a far event on either side, even on a beat, adds no cycles to a rhythm" (seed: u8) {
  set_time_limit(120s)

  var rng = random.new(seed)
  stream = draw_stream(edit rng)
  distance =
    draw_distance(edit rng, stream).round_up(if rng.chance(0.5) { stream.due(1) } else { 1 })
  times = (stream.times(seed) + [if rng.chance(0.5) { distance } else { -distance }]).sorted()
  expect detector_of(Settings { ..beacons, min_cycles: stream.beats }, times).rhythm() is none
  expect detector_of(Settings { ..beacons, min_cycles: stream.beats - 1 }, times).rhythm()
    is not none
}

test "the first event after a long outage still sets the next window" {
  times = Stream { period: 1876.54, beats: 102, jitter: 5 }.times(each(0..20))
  rhythm = detector_of(beacons, times[..20] + [times[100]]).rhythm() else panic("it's steady")
  expect rhythm.events_on_beat == 21 and rhythm.next.has(times[101])
}

test "a straggler that's on a beat is the first beat" {
  times = [-1_000_000] + Stream { period: 1000.0, beats: 20 }.times(0)
  expect detector_of(beacons, times).rhythm() is some(r)
    and (r.first_beat, r.missed, r.beats) == (-1_000_000, 999, 1020)
}
