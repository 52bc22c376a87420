import ./schedule { closest_to_each_beat, fine_per_tick }

const near_100 = Search { shortest: 40, longest: 400, tolerance: 8 }

fn score_of(period: Int, times: [Time]) -> F64 {
  schedule = Schedule { start: 0, period: i128(period) * fine_per_tick }
  Chance(near_100, times)
    .score(schedule, closest_to_each_beat(schedule.hits(times, near_100.tolerance)))
}

const jittered: List<Time> = [0, 107, 194, 305, 400, 492, 606, 701]

test "a period scores higher than its half and its double" {
  expect score_of(100, jittered) > score_of(each(50, 200), jittered)
}

test "a tighter cluster scores higher" {
  expect score_of(100, [0, 101, 199, 300, 400, 499, 601, 701]) > score_of(100, jittered)
}

test "an empty cycle lowers the score" {
  expect score_of(100, jittered.filter(time => time != 400)) < score_of(100, jittered)
}

test "bursts score as single events do" {
  tripled = jittered.flat_map(time => [time, time, time])
  expect score_of(100, tripled) == score_of(100, jittered)
}

test "a straggler scores no more on a beat than off one" {
  (on_a_beat, off_the_beats) = (Time(-500_000), Time(-500_050))
  first: List<Time> = [-1_000_050]
  expect score_of(100, first + [on_a_beat] + jittered)
    == score_of(100, first + [off_the_beats] + jittered)
}

test "filling every cycle means nothing when events are everywhere" {
  expect score_of(100, List.filled_by(1000, at => Time(at))) <= 0.0
  expect score_of(100, List.filled_by(1000, at => Time(at * 20))) <= 0.0
}
