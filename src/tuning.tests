import random
import ./ticks { Time }

const near_rough = Search { shortest: 500, longest: 2000, tolerance: 4 }
const rough = Lead { schedule: Schedule { start: 0, period: 1000 * fine_per_tick }, reach: 100 }

fn jittered(seed: u8) -> List<Time> {
  var rng = random.new(seed), times = List<Time>()
  for beat in 0..200 { times.push(30 + beat * 100_025 / 100 + rng.below(9) - 4) }
  times
}

test "some proposal keeps every event on its beat, though they use all their tolerance" (seed: u8) {
  times = jittered(seed)
  expect tune(rough, Stream(near_rough, times)).any(schedule => schedule.hits(times, 4).size == 200)
}

test "strays near the lead don't move the period" (seed: u8) {
  var rng = random.new(seed), times = jittered(seed)
  for _ in 0..1000 { times.push(rng.below(200_000)) }
  expect tune(rough, Stream(near_rough, times.sorted()))[0].period_in_ticks().is_near(1000.25, 0.02)
}

test "a period is kept in the range" {
  proposals = tune(rough, Stream(Search { ..near_rough, longest: 1000 }, jittered(1)))
  expect proposals.size > 0 and proposals.all(schedule => schedule.period_in_ticks() == 1000.0)
}

expect tune(rough, Stream(near_rough, [10, 20, 1500])).is_empty()

fn run_from(start: Int) -> List<Time> { List.filled_by(10, beat => Time(start + beat * 1000)) }

test "no proposal is bent to reach a straggler, whether or not it's near the lead" {
  straggler: List<Time> = [each(-100_000_050, -100_000_400)]
  proposals = tune(rough, Stream(near_rough, straggler + run_from(0)))
  expect proposals.size > 0 and proposals.all(schedule => schedule.period_in_ticks() == 1000.0)
}

fn carried(schedule: Schedule, times: [Time]) -> Schedule? {
  stream = Stream(near_rough, times)
  across_outages(schedule, guides(schedule, stream), stream)
}

test "a period is carried across an outage, and its half isn't" {
  times = run_from(0) + run_from(100_000)
  expect carried(rough.schedule, times) is not none
  expect carried(Schedule { start: 0, period: 500 * fine_per_tick }, times) is none
}

test "a straggler has no vote on how an outage is crossed" {
  straggler: List<Time> = [-100_000_400]
  bridged = carried(rough.schedule, straggler + run_from(0))
  expect bridged?.period_in_ticks() == 1000.0
}
