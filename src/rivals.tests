import ./ticks { Time }

const up_to_400 = Search { shortest: 10, longest: 400, tolerance: 1 }
const every_10 = Schedule { start: 0, period: 10 * fine_per_tick }

// Each is a period and the time of its beat 0.
fn proposed(beats: [Int]) -> List<(Int, Int)> {
  filled = beats.map(beat => Hit { time: beat * 10, beat, offset: 0 })
  multiples(every_10, filled, up_to_400)
    .map(multiple => (multiple.whole_period(), multiple.time_of(0)))
    .sorted()
}

expect proposed([1, 12, 23, 45]).has((110, 10))
expect proposed([-9, -2, 11, 24, 37]).has((130, 110))
expect proposed([1, 2, 5, 7, 8, 11]).has((30, 20))
expect proposed([0, 44, 88]).map(multiple => multiple.0) == [20, 30, 40, 50, 60, 70, 110, 220]
expect proposed([3]) == []

test "a multiple that's just too long is proposed at the end of the range" {
  fraction = Schedule { start: 0, period: 200 * fine_per_tick + fine_per_tick / 8 }

  // The event at 600 is on a beat of the fraction alone.
  times: List<Time> = [-1, 401, 600, 801, 1201]
  [whole] =
    multiples(fraction, fraction.hits(times, 1), up_to_400) else panic("only 2 is near enough")
  expect whole.period_in_ticks() == 400.0
  expect whole.hits(times, 1).map(hit => hit.time) == [-1, 401, 801, 1201]
}
