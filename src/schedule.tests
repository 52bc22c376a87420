// The beats are at 5, 15.25, 25.5, 35.75, 46 and so on.
const sample = Schedule { start: 5 * fine_per_tick, period: 41 * fine_per_tick / 4 }

expect [-1, 0, 1, 3, 4].map(beat => sample.time_of(beat)) == [-6, 5, 15, 35, 46]
expect [-6, -5, 5, 6, 46].map(time => sample.first_beat_from(time)) == [-1, 0, 0, 1, 4]
expect sample.widest_reach() == 4

test "an event at the edge of the reach is a hit, and one past it isn't" {
  hits = sample.hits([2, 3, 17, 18, 46], 2)
  expect hits.map(hit => (hit.beat, hit.offset)) == [(0, -2), (1, 2), (4, 0)]
}

test "a burst fills its beat once" {
  closest = closest_to_each_beat(sample.hits([3, 6, 7, 7, 24], 2))
  expect closest.map(hit => hit.time) == [6, 24]
}

test "it finds the hits that trying every beat does" (
  start: i8,
  eighths: u8,
  reach: u8,
  unsorted: List<i8>,
) {
  period = Int(eighths) + 16
  schedule = Schedule.through(i128(start) * fine_per_tick / 8, i128(period) * fine_per_tick / 8)

  limit = Int(reach) % (schedule.widest_reach() + 1)
  times: List<Time> = unsorted.sorted().map(time => Time(time))

  var expected = List<Hit>()
  for time in times {
    for beat in -100..100 {
      offset = time - (Int(start).floor_mod(period) + beat * period).floor_div(8)
      if offset.abs() <= limit { expected.push(Hit { time, beat, offset }) }
    }
  }

  expect schedule.hits(times, limit) == expected
}
