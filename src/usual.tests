import random
import ./ticks { Time }

const small = Search { shortest: 40, longest: 70, tolerance: 4 }

// The events on each of a fit's filled beats.
fn events_by_beat(fit: Fit, tolerance: Int) -> List<List<Int>> {
  hits = fit.schedule.hits(fit.on_beat, tolerance)
  hits.chunks_by(hit => hit.beat).map(chunk => chunk.map(hit => Int(hit.time)))
}

// How late each of a beat's events is for a period at some phase, if that's within the tolerance.
fn offsets(events: [Int], period: Int, phase: Int, tolerance: Int) -> List<Int> {
  events
    .map(time => (time - phase + tolerance).floor_mod(period) - tolerance)
    .filter(offset => offset <= tolerance)
}

// Whether some choice of an event from each beat is as late at worst as it's early, or a tick more.
fn is_centered(beats: [List<Int>]) -> Bool {
  for early in 0..=small.tolerance {
    for late in early..=early + 1 {
      if beats.all(beat => beat.any(offset => -early <= offset <= late))
          and beats.any(beat => beat.has(-early))
          and beats.any(beat => beat.has(late)) {
        return true
      }
    }
  }

  false
}

// No multiple is in the range, and two beats' events are too far apart to share a usual beat. So
// nothing else stands in a period's way.
test "the choices are the periods that trying every phase finds, each centered" (seed: u32) {
  var rng = random.new(Int(seed)), events = List<Int>(), beat = -rng.below(20)
  period = rng.between(50, 60)
  estimated = Schedule.through(i128(rng.below(1000)) << 44, i128(period) * fine_per_tick)
  for _ in 0..rng.between(2, 6) {
    for _ in 0..rng.between(1, 4) { events.push(estimated.time_of(beat) + rng.between(-4, 4)) }
    beat += if rng.chance(0.2) { rng.between(2, 60) } else { 1 }
  }

  times = events.sorted().filter_map(time => Time.of(time))
  stream = Stream(small, times)
  estimate = measure(estimated, stream) else panic("it's on")
  beats = events_by_beat(estimate, small.tolerance)

  periods = List.filled_by(100, at => 101 - at)
  fitting = periods.filter(usual => {
    small.shortest <= usual <= small.longest
      and 20 * (usual - period).abs() <= period
      and List.filled_by(usual, phase => phase).any(phase => {
        beats.all(each => not offsets(each, usual, phase, small.tolerance).is_empty())
      })
  })

  choices = Timetable { periods, stream }.choices(estimate)
  expect choices.map(fit => fit.schedule.whole_period())
    == fitting.sorted_by(usual => ((usual - period).abs(), usual))

  for fit in choices {
    (usual, phase) = (fit.schedule.whole_period(), fit.schedule.time_of(0))
    expect is_centered(beats.map(each => offsets(each, usual, phase, small.tolerance)))
  }
}

// Returns the usual periods that may replace a period whose beat 0 is at time 0.
fn chosen(times: [Time], period: Period, periods: [Int], min_cycles: Int) -> List<Int> {
  search = Search { shortest: 100, longest: 150, tolerance: 45, min_cycles }
  schedule = Schedule.through(0, i128(period) * fine_per_tick)
  stream = Stream(search, times)
  estimate = measure(schedule, stream) else panic("it's on")
  choices = Timetable { periods, stream }.choices(estimate)
  choices.map(fit => fit.schedule.whole_period())
}

test "a period that fits by putting two filled beats on one is no choice" {
  expect chosen([45, 145, 155, 255], 100, [105, 100], 1) == [100]
}

test "nor is one that leaves the rhythm too young" {
  times: List<Time> = [0, 100, 1000, 1100, 2100, 2200]
  expect chosen(times, 100, [105], 21) == [105]
  expect chosen(times, 100, [105], 22) == []
}

test "a period may differ from the estimate by just a twentieth" {
  expect chosen([0, 120, 240], 120, [113, 114, 126, 127], 1) == [114, 126]
}

test "a phase is centered on the events that fit, when the closest ones don't" {
  times: List<Time> = [-1043, -1040, -765, -765, -764, -763]
  schedule = Schedule.through(-1040 * fine_per_tick, 55 * fine_per_tick)
  stream = Stream(small, times)
  estimate = measure(schedule, stream) else panic("it's on")
  choices = Timetable { periods: [57], stream }.choices(estimate)
  expect choices.map(fit => fit.filled.map(hit => hit.offset)) == [[3, -2]]
}

test "an estimate's rounding error doesn't decide a tie" {
  times: List<Time> = [0, 55, 110]
  schedule = Schedule.through(0, 55 * fine_per_tick + each(-3, 3))
  stream = Stream(small, times)
  estimate = measure(schedule, stream) else panic("it's on")
  choices = Timetable { periods: [56, 54], stream }.choices(estimate)
  expect choices.map(fit => fit.schedule.whole_period()) == [54, 56]
}

test "a straggler doesn't make a usual period old enough" {
  times: List<Time> = [0, 100, 200, 20_000]
  expect chosen(times, 100, [100], 2) == [100]
  expect chosen(times, 100, [100], 3) == []
}

const exact = Search { shortest: 100, longest: 5000, tolerance: 0 }

// Each schedule is a first beat and a period. Returns the periods that are chosen.
fn chosen_together(
  times: [Time],
  estimates: [(Int, Int)],
  choices: [List<(Int, Int)>],
) -> List<Int> {
  stream = Stream(exact, times)
  choose(fits_of(estimates, stream), choices.map(schedules => fits_of(schedules, stream)), exact)
    .map(fit => fit.schedule.whole_period())
}

fn fits_of(schedules: [(Int, Int)], stream: Stream) -> List<Fit> {
  schedules.map(((first, period)) => {
    schedule = Schedule.through(i128(first) * fine_per_tick, i128(period) * fine_per_tick)
    measure(schedule, stream) else panic("it has an event")
  })
}

// The first job has 0 and 1000, and the second 1500 and 2200. Every 500 takes 1500 from the second,
// which then needs every 350, for 2550. Every 100 takes both of the second's, and leaves it one.
const five_events: List<Time> = [0, 1000, 1500, 2200, 2550]
const two_jobs = [(0, 1000), (1500, 700)]

test "a choice that would take another's cycles is passed over" {
  expect chosen_together(five_events, two_jobs, [[(0, 500), (0, 200)], []]) == [1000, 700]
  expect chosen_together(five_events, two_jobs, [[(0, 100)], [(1500, 350)]]) == [1000, 350]
}

test "a choice is tried again once another has made room for it" {
  expect chosen_together(five_events, two_jobs, [[(0, 100), (0, 500)], [(1500, 350)]]) == [500, 350]
}

test "two choices that each need the other are both taken" {
  // Every 500 takes 1500 from the second job, and every 300 takes 0 from the first.
  both: List<Time> = [0, 500, 1000, 1500, 1800, 2400]
  expect chosen_together(both, [(0, 1000), (1500, 900)], [[(0, 500)], []]) == [1000, 900]
  expect chosen_together(both, [(0, 1000), (1500, 900)], [[], [(1500, 300)]]) == [1000, 900]
  expect chosen_together(both, [(0, 1000), (1500, 900)], [[(0, 500)], [(1500, 300)]]) == [500, 300]
}
