const up_to_400 = Search { shortest: 10, longest: 400, tolerance: 1 }
const every_10 = Schedule { start: 0, period: 10 * fine_per_tick }

// The rule as it's worded, which tries every factor and every phase.
fn slowly_whole(fit: Fit, stream: Stream) -> Fit {
  gaps = List.filled_by(fit.filled.size - 1, at => fit.filled[at + 1].beat - fit.filled[at].beat)
  for factor in reverse 2..up_to_400.longest / fit.schedule.whole_period() + 1 {
    if 5 * gaps.count(gap => gap % factor == 0) <= 4 * gaps.size { continue }
    best = List
      .filled_by(factor, first => fit.schedule.multiple(factor, first))
      .filter_map(schedule => measure(schedule, stream))
      .max_by(longer => longer.score)
    return slowly_whole(best else panic("some phase has an event"), stream)
  }

  fit
}

test "a fit is widened to the longest period that keeps over four in five of its gaps" (
  first: i8,
  spacing: u8,
  steps: List<u8>,
  strays: List<u8>,
) {
  var times: List<Time> = [Int(first) * 10]
  for step in steps {
    times.push(times[times.size - 1] + 10 * (Int(spacing) + 1) * (Int(step) + 1))
  }

  for stray in strays.first_items(each(0, 1, 3)) { times.push(10 * Int(stray)) }
  times.sort()

  stream = Stream(up_to_400, times)
  fit = measure(every_10, stream) else panic("each time is on a beat")
  expect whole(fit, [], stream) == slowly_whole(fit, stream)
}

// The period and the first event of what stands in for a schedule.
fn widened(schedule: Schedule, times: [Time], tried: [Schedule] = []) -> (F64, Int) {
  stream = Stream(up_to_400, times)
  fit = measure(schedule, stream) else panic("some time is on a beat")
  rivals = tried.filter_map(rival => measure(rival, stream))
  longer = whole(fit, rivals, stream)
  (longer.schedule.period_in_ticks(), longer.on_beat[0])
}

fn run_of(count: Int, first: Int, period: Int) -> List<Time> {
  List.filled_by(count, beat => Time(first + beat * period))
}

test "a multiple whose own gaps are mostly a multiple's gives way in turn" {
  expect widened(every_10, run_of(10, 0, 60) + run_of(5, 610, 20)) == (60.0, 0)
}

test "the phase with the most evidence may be the tighter one, and not the fuller" {
  loose = run_of(11, 0, 20).map(time => Time(time + 1))
  expect widened(every_10, loose + run_of(10, 230, 20)) == (20.0, 230)
}

test "a better phase that was tried stands in, though the fraction misses it" {
  times = run_of(6, 0, 40) + run_of(6, 250, 40) + run_of(9, 505, 40)
  tried = Schedule { start: 25 * fine_per_tick, period: 40 * fine_per_tick }
  expect widened(every_10, times, [tried]) == (40.0, 505)
}

test "the end of the range stands in for a multiple that's just past it, unless it loses beats" {
  fraction = Schedule { start: 0, period: 200 * fine_per_tick + fine_per_tick / 16 }
  expect widened(fraction, run_of(8, 0, 400) + run_of(3, 3400, 400)) == (400.0, 0)

  too_long = List.filled_by(60, beat => Time(fraction.time_of(2 * beat)))
  expect widened(fraction, too_long) == (200.0625, 0)
}
