fn hits_on(beats: [Int]) -> List<Hit> {
  beats.map(beat => Hit { time: beat * 10, beat, offset: 0 })
}

fn kept(beats: [Int], latest: Beat = 1_000_000) -> List<Int> {
  without_stragglers(hits_on(beats), latest).map(hit => Int(hit.beat))
}

test "a straggler is past an outage, and over twice the runs' span from them" {
  expect kept([-16, 0, 1, 2, 3, 20]) == [-16, 0, 1, 2, 3, 20]
  expect kept([-17, 0, 1, 2, 3, 20]) == [0, 1, 2, 3]

  run = List.filled_by(11, beat => beat)
  expect kept([-20] + run + [31]) == [-20] + run
  expect kept([-21] + run + [30]) == run + [30]
}

test "two beats make a run, and a burst on one doesn't" {
  expect kept([0, 1, 2, 3, 500, 501]).size == 6
  expect kept([0, 1, 2, 3, 500, 500, 500, 500, 500, 500]) == [0, 1, 2, 3]
}

test "a rhythm that misses most of its beats has no stragglers" {
  expect kept([0, 90, 91, 120, 160, 400]).size == 6
}

test "a recent event is kept in case the rhythm has resumed, but adds no cycles yet" {
  beats = [0, 1, 2, 3, 500]
  expect kept(beats, latest: 516).size == 5 and kept(beats, latest: 517).size == 4
  expect steady_cycles(hits_on(beats)) == 3
  expect steady_cycles(hits_on([0, 1, 2, 3, 500, 501])) == 501
}

expect kept([]) == [] and kept([7]) == [7]

expect longest_run(hits_on([0, 1, 100, 101, 103, 200, 201])) == hits_on([100, 101, 103])
expect longest_run(hits_on([7])).is_empty()
