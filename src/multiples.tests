import ./fit { measure }

const usual = Search { shortest: 10, longest: 400, tolerance: 1 }
const every_10 = Schedule { start: 0, period: 10 * fine_per_tick }

// Each is a period and the time of its beat 0.
fn proposed(beats: [Int]) -> List<(Int, Int)> {
  filled = beats.map(beat => Hit { time: beat * 10, beat, offset: 0 })
  multiples(every_10, filled, usual)
    .map(multiple => (multiple.whole_period(), multiple.time_of(0)))
    .sorted()
}

expect proposed([1, 12, 23, 45]).has((110, 10))
expect proposed([-9, -2, 11, 24, 37]).has((130, 110))
expect proposed([1, 2, 5, 7, 8, 11]).has((30, 20))
expect proposed([0, 44, 88]).map(multiple => multiple.0) == [20, 30, 40, 50, 60, 70, 110, 220]
expect proposed([3]) == []

test "a multiple that's just too long is proposed at the end of the range" {
  fraction = Schedule { start: 0, period: 200 * fine_per_tick + fine_per_tick / 8 }

  // The event at 600 is on a beat of the fraction alone.
  times: List<Time> = [-1, 401, 600, 801, 1201]
  [whole] = multiples(fraction, fraction.hits(times, 1), usual) else panic("only 2 is near enough")
  expect whole.period_in_ticks() == 400.0
  expect whole.hits(times, 1).map(hit => hit.time) == [-1, 401, 801, 1201]
}

test "the divisors are those that trying every number finds" (number: u8, largest: u8) {
  expected = List
    .filled_by(Int(number) + 2, at => at)
    .filter(divisor => { 2 <= divisor <= largest and (Int(number) + 1) % divisor == 0 })

  expect divisors(Int(number) + 1, largest).sorted() == expected
}

test "a fit is widened to the longest period that keeps all of its events" (
  first: i8,
  spacing: u8,
  steps: List<u8>,
) {
  var times: List<Time> = [Int(first) * 10]
  for step in steps.first_items(6) {
    times.push(times[times.size - 1] + 10 * (Int(spacing) + 1) * (Int(step) + 1))
  }

  periods = List
    .filled_by(40, at => 10 * (at + 1))
    .filter(period => times.all(time => (time - times[0]) % period == 0))
  period = if times.size == 1 { 10 } else { periods[periods.size - 1] }
  expected = Schedule.through(i128(times[0]) * fine_per_tick, i128(period) * fine_per_tick)

  chance = Chance(usual, times)
  fit = measure(every_10, times, usual.tolerance, chance) else panic("each time is on a beat")
  expect whole(fit, times, usual) == measure(expected, times, usual.tolerance, chance)
}
