import ./schedule { fine_per_tick }

const exact = Search { shortest: 100, longest: 5000, tolerance: 0 }

// Each schedule is a first beat and a period. Returns the periods that are chosen.
fn chosen(times: [Time], estimates: [(Int, Int)], choices: [List<(Int, Int)>]) -> List<Int> {
  stream = Stream(exact, times)
  choose(fits_of(estimates, stream), choices.map(schedules => fits_of(schedules, stream)), stream)
    .map(fit => fit.schedule.whole_period())
}

fn fits_of(schedules: [(Int, Int)], stream: Stream) -> List<Fit> {
  schedules.map(((first, period)) => {
    schedule = Schedule.through(i128(first) * fine_per_tick, i128(period) * fine_per_tick)
    measure(schedule, stream) else panic("it has an event")
  })
}

// The first job has 0 and 1000, and the second 1500 and 2200. Every 500 takes 1500 from the second,
// which then needs every 350, for 2550. Every 100 takes both of the second's, and leaves it one.
const events: List<Time> = [0, 1000, 1500, 2200, 2550]
const two_jobs = [(0, 1000), (1500, 700)]

test "a choice that would take another's cycles is passed over" {
  expect chosen(events, two_jobs, [[(0, 500), (0, 200)], []]) == [1000, 700]
  expect chosen(events, two_jobs, [[(0, 100)], [(1500, 350)]]) == [1000, 350]
}

test "a choice is tried again once another has made room for it" {
  expect chosen(events, two_jobs, [[(0, 100), (0, 500)], [(1500, 350)]]) == [500, 350]
}

test "two choices that each need the other are both taken" {
  // Every 500 takes 1500 from the second job, and every 300 takes 0 from the first.
  both: List<Time> = [0, 500, 1000, 1500, 1800, 2400]
  expect chosen(both, [(0, 1000), (1500, 900)], [[(0, 500)], []]) == [1000, 900]
  expect chosen(both, [(0, 1000), (1500, 900)], [[], [(1500, 300)]]) == [1000, 900]
  expect chosen(both, [(0, 1000), (1500, 900)], [[(0, 500)], [(1500, 300)]]) == [500, 300]
}
