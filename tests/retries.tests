// Events that come in short groups with a steady gap, as retries do.

import random
import rhythm { Settings }
import ./helpers/answers { ask_both_ways, detector_of }
import ./helpers/settings { pulses }
import ./helpers/streams { Stream }

const three_tries: List<Int> = [0, 1000, 2000]

fn retried(starts: [Int], delays: [Int] = three_tries) -> List<Int> {
  starts.flat_map(start => delays.map(delay => start + delay)).sorted()
}

test "a few groups of three tries are no rhythm, at their gap or a fraction of it" {
  expect ask_both_ways(pulses, retried([158_176, 339_563, 414_002, 993_908])).single is none
  expect ask_both_ways(pulses, retried([12_874, 117_858, 492_388])).single is none
}

const from_500 = Settings { shortest: 500, longest: 5000, tolerance: 10 }

// Groups that begin at random within `span`.
data Retries {
  groups: Int,
  delays: List<Int> = three_tries,
  span: Int = 10_000_000,
  jitter: Int = 0,
}

fn Retries.times(self, seed: Int) -> List<Int> {
  var rng = random.new(seed)
  starts = List.filled_by(@groups, _ => rng.below(@span))
  retried(starts, @delays).map(time => time + rng.between(-@jitter, @jitter)).sorted()
}

fn Retries.false_alarms(self, trials: Int, settings: Settings = from_500) -> Int {
  List
    .filled_by(trials, seed => detector_of(settings, @times(seed)).rhythm())
    .count(rhythm => rhythm is not none)
}

test "2 to 15 groups at random are called a rhythm at most once in 20" {
  set_time_limit(120s)

  expect Retries { groups: each(2, 3, 5, 9, 15) }.false_alarms(60) <= 60 / 20
}

test "so are groups that are closer, longer, jittered or backing off" {
  set_time_limit(120s)

  retries = each(
    Retries { groups: 15, span: 200_000 },
    Retries { groups: 8, delays: [0, 1000, 2000, 3000], jitter: 3 },
    Retries { groups: 8, delays: [0, 1000, 3000, 7000] },
    // Only fractions of this gap are in the range.
    Retries { groups: 2, delays: [0, 12_000, 24_000] },
  )

  expect retries.false_alarms(40) <= 40 / 20
}

test "and so are groups of any length that's under min_cycles" {
  set_time_limit(120s)

  retries = Retries { groups: each(2, 8), delays: List.filled_by(8, at => 1000 * at) }
  expect retries.false_alarms(40, Settings { ..from_500, min_cycles: 8 }) <= 40 / 20
}

test "short groups that do line up are a rhythm, even among strays and other groups" (seed: u8) {
  set_time_limit(120s)

  var rng = random.new(seed), starts: List<Int> = [0]
  for _ in 0..rng.between(5, 9) {
    starts.push(starts[starts.size - 1] + 1000 * rng.between(20, 80))
  }

  span = starts[starts.size - 1]
  others = Retries { groups: rng.below(3), span }.times(seed)
  strays = List.filled_by(rng.below(10), _ => rng.below(span))
  rhythm = detector_of(from_500, retried(starts) + others + strays).rhythm()
  expect rhythm is some(r) and r.period == 1000 and r.events_on_beat >= 3 * starts.size
}

test "two groups are a rhythm once one of them spans min_cycles" {
  (min_cycles, extra) = (each(4, 7), each(0, 1))
  times = Stream { period: 1000.0, beats: min_cycles + extra }.times(0) + retried([100_000])
  expect (ask_both_ways(Settings { ..from_500, min_cycles }, times).single is none) == (extra == 0)
}

test "retries don't displace a real rhythm" {
  nightly = Stream { period: 86_400.0, beats: 12, jitter: 5 }.times(0)
  times = (nightly + Retries { groups: 15, span: 1_000_000 }.times(each(0..10))).sorted()
  rhythm = detector_of(Settings { ..from_500, longest: 100_000 }, times).rhythm()
  expect rhythm is some(r) and r.precise_period.is_near(86_400.0, 1.0)
}
