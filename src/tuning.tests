import random

const usual = Search { shortest: 500, longest: 2000, tolerance: 4 }
const rough = Lead { schedule: Schedule { start: 0, period: 1000 * fine_per_tick }, reach: 100 }

fn jittered(seed: u8) -> List<Time> {
  var rng = random.new(seed), times = List<Time>()
  for beat in 0..200 { times.push(30 + beat * 100_025 / 100 + rng.below(9) - 4) }
  times
}

test "some proposal keeps every event on its beat, though they use all their tolerance" (seed: u8) {
  times = jittered(seed)
  expect tune(rough, usual, times).any(schedule => schedule.hits(times, 4).size == 200)
}

test "strays near the lead don't move the period" (seed: u8) {
  var rng = random.new(seed), times = jittered(seed)
  for _ in 0..1000 { times.push(rng.below(200_000)) }
  expect tune(rough, usual, times.sorted())[0].period_in_ticks().is_near(1000.25, 0.02)
}

test "a period is kept in the range" {
  proposals = tune(rough, Search { ..usual, longest: 1000 }, jittered(1))
  expect proposals.size > 0 and proposals.all(schedule => schedule.period_in_ticks() == 1000.0)
}

expect tune(rough, usual, [10, 20, 1500]).is_empty()
