// A rhythm that's only seen now and then, with long outages in between.

import random
import rhythm { Detector, Settings }
import ./helpers/answers { ask_both_ways, detector_of }
import ./helpers/settings { beacons, pulses }
import ./helpers/streams { Stream }

test "a period beats a fraction that holds the same three runs of events" {
  times = [
    -5, 2396, 4799, 7204, 9600, 2_399_996, 2_402_395, 2_404_796, 2_407_199, 2_409_604, 8_027_996,
    8_030_399, 8_032_804, 8_035_200, 8_037_598,
  ]

  expect detector_of(beacons, times).rhythm()?.period == 2400
}

test "a job that runs every five minutes for an hour at a time isn't said to run every ten" {
  starts = [0, 310, 777, 1200, 1711, 2050, 2601, 2999]
  times = starts.flat_map(start => List.filled_by(12, beat => (start + beat) * 300))
  expect detector_of(beacons, times).rhythm() is some(r)
    and r.period == 300
    and r.events_on_beat == 96
}

test "a rhythm is followed across any number of outages, and their cycles are counted" (seed: u8) {
  set_time_limit(120s)

  var rng = random.new(seed), beats = List<Int>()
  shortest_outage = 20 << rng.below(6)
  for _ in 0..rng.between(3, 10) {
    start = (beats.last() else 0) + rng.between(shortest_outage, 2 * shortest_outage)
    beats.append(List.filled_by(rng.between(10, 20), beat => start + beat))
  }

  stream = Stream {
    period: 400.0 + 2600.0 * rng.float(),
    beats: beats[beats.size - 1] + 1,
    jitter: rng.below(6),
  }

  all_times = stream.times(seed)
  times = beats.map(beat => all_times[beat])

  var detector = Detector(beacons)
  for batch in times.chunks(if rng.chance(0.25) { 1 } else { times.size }) {
    detector.add_all(batch)
  }

  rhythm = detector.rhythm() else panic("so many beats are plenty")
  expect rhythm.precise_period.is_near(stream.period, 0.1)
  expect rhythm.events_on_beat == times.size and rhythm.beats == stream.beats - beats[0]
}

fn pairs(period: Int, beats: [Int]) -> List<Int> {
  beats.flat_map(beat => [period * beat, period * (beat + 1)])
}

test "ten pairs of beats that are some 60 cycles apart give their period" {
  times = pairs(1546, [0, 62, 135, 176, 245, 300, 343, 393, 440, 503])
  expect ask_both_ways(pulses, times).single is some(r)
    and (r.period, r.first_beat, r.events_on_beat) == (1546, 0, 20)
    and (r.missed, r.beats, r.next.expected) == (485, 505, 780_730)
}

test "and so do ten that are some 500 apart" {
  times = pairs(2077, [0, 515, 835, 1267, 1828, 2376, 2883, 3338, 3882, 4365])
  expect ask_both_ways(pulses, times).single is some(r)
    and (r.period, r.first_beat, r.events_on_beat) == (2077, 0, 20)
    and (r.missed, r.beats, r.next.expected) == (4347, 4367, 9_070_259)
}

test "ten very short runs give their period 19 times in 20, however far apart they are" {
  set_time_limit(120s)

  (size, jitter) = each((2, 0), (2, 2), (3, 2))
  distance = each(40, 300)
  var rng = random.new(distance), right = 0
  for _ in 0..40 {
    period = rng.between(500, 3000)
    var times = List<Int>(), start = 0
    for _ in 0..10 {
      times.append(Stream { period: F64(period), beats: size, start, jitter }.times(start))
      start += period * rng.between(distance, 2 * distance)
    }

    rhythm = detector_of(pulses, times).rhythm() else continue
    if rhythm.period == period and rhythm.events_on_beat == times.size { right += 1 }
  }

  expect right >= 38
}

test "a job that's retried once after each run keeps its period, and isn't taken for pairs" {
  set_time_limit(120s)

  var rng = random.new(1), right = 0
  for seed in 0..40 {
    stream = Stream {
      period: 20_000.0 + 70_000.0 * rng.float(),
      beats: 30,
      jitter: 5,
      miss_rate: 0.4,
    }

    times = stream.times(seed).flat_map(time => [time, time + 1000])
    rhythm =
      detector_of(Settings { shortest: 500, longest: 100_000, tolerance: 10 }, times).rhythm()
    if rhythm is some(r) and r.precise_period.is_near(stream.period, 1.0) { right += 1 }
  }

  expect right >= 38
}
