// Makes streams of events whose true rhythm is known.

import random

pub data Stream {
  period: F64,
  beats: Int,
  start: Int = 0,
  jitter: Int = 0,
  // The chance that a beat has no event.
  miss_rate: F64 = 0.0,
  // The number of unrelated events.
  strays: Int = 0,
}

pub fn Stream.due(self, beat: Int) -> Int {
  @start + ((F64(beat) * @period).round().to_int() else panic("a test's times fit in an Int"))
}

pub fn Stream.times(self, seed: Int) -> List<Int> {
  var rng = random.new(seed), times = List<Int>()
  for beat in 0..@beats {
    time = @due(beat) + rng.below(2 * @jitter + 1) - @jitter
    if not rng.chance(@miss_rate) { times.push(time) }
  }

  for _ in 0..@strays { times.push(@start + rng.below(@due(@beats - 1) - @start)) }
  times.sorted()
}

pub fn beats(first: Int, period: Int, count: Int) -> List<Int> {
  List.filled_by(count, beat => first + period * beat)
}

// The numbers that the tickets' cases draw, starting from `seed`.
pub fn draws(seed: Int, count: Int) -> List<Int> {
  var drawn = seed, all = List<Int>()
  for _ in 0..count {
    drawn = 48_271 * drawn % 2_147_483_647
    all.push(drawn)
  }

  all
}
