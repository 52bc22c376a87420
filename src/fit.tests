import ./schedule { fine_per_tick }
import ./search { Search }

const near_120 = Search { shortest: 20, longest: 400, tolerance: 3 }
const times: List<Time> = [0, 121, 122, 239, 333, 480, 600]

fn fit_of(period: Int) -> Fit {
  schedule = Schedule { start: 0, period: i128(period) * fine_per_tick }
  measure(schedule, Stream(near_120, times)) else panic("time 0 is on a beat")
}

fn winning_period(fits: [Fit]) -> F64? {
  winner(fits, Chance(near_120, times)).map(fit => fit.schedule.period_in_ticks())
}

test "a fit counts its full and empty cycles" {
  fit = fit_of(120)
  expect fit.on_beat == [0, 121, 122, 239, 480, 600]
  expect fit.full_cycles() == 5 and fit.empty_cycles() == 1
}

test "a schedule that no event keeps has no fit" {
  schedule = Schedule { start: 50 * fine_per_tick, period: 120 * fine_per_tick }
  expect measure(schedule, Stream(near_120, times)) is none
}

test "a period beats a fraction that holds the same events, whatever their scores" {
  fraction = Fit { ..fit_of(each(40, 60)), score: 1000.0 }
  expect winning_period([fraction, fit_of(120)]) == 120.0
  expect winning_period([fit_of(120), fraction]) == 120.0
}

test "a multiple that drops events doesn't win by having no empty cycles" {
  expect fit_of(240).empty_cycles() == 0
  expect winning_period([fit_of(240), fit_of(120)]) == 120.0
}

expect winning_period([]) is none
