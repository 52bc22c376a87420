// Times from a clock whose steps are many ticks long.

import random
import rhythm { Settings }
import ./helpers/answers { ask_both_ways, detector_of }
import ./helpers/streams { Stream, draws }

const polling = Settings { shortest: 300, longest: 172_800, tolerance: 5, clock_step: 60 }

fn polled() -> List<Int> {
  drawn = draws(2, 300)
  List.filled_by(drawn.size, at => 60 * (drawn[at] % 43_200) + at % 2)
}

test "a clock that polls once a minute is no rhythm, though it's sometimes a second late" {
  expect ask_both_ways(polling, polled()).single is none
}

test "a nightly job is found by a clock that polls once a minute" {
  expect ask_both_ways(
    polling,
    polled() + List.filled_by(30, night => 7200 + 86_400 * night),
  ).single is some(r)
    and (r.period, r.first_beat, r.missed, r.beats, r.next.expected)
      == (86_400, 7200, 0, 30, 2_599_200)
}

test "a clock of 60 frames a second is no rhythm" {
  settings = Settings { shortest: 200, longest: 5000, tolerance: 10, clock_step: 17 }
  expect ask_both_ways(settings, draws(2, 300).map(drawn => drawn % 36_000 * 50 / 3)).single is none
}

// A clock whose readings are up to `wobble` ticks to either side of its steps.
data CoarseClock { step: F64, wobble: Int }

fn draw_clock(edit rng: random.Rng) -> CoarseClock {
  CoarseClock { step: F64(rng.between(4, 100)) / F64(rng.between(1, 3)), wobble: rng.below(3) }
}

fn ticks(time: F64) -> Int { time.to_int() else panic("a test's times fit in an Int") }

fn CoarseClock.readings(self, times: [Int], edit rng: random.Rng) -> List<Int> {
  steps = times.map(time => ticks((F64(time) / @step).floor() * @step))
  steps.map(time => time + rng.between(-@wobble, @wobble)).sorted()
}

fn CoarseClock.settings(self, tolerance: Int) -> Settings {
  Settings { shortest: 300, longest: 3000, tolerance, clock_step: ticks(@step.ceil()) }
}

test "unrelated events are hardly ever a rhythm by any clock whose step is given" {
  set_time_limit(120s)

  var rng = random.new(1), alarms = 0
  for seed in 0..100 {
    clock = draw_clock(edit rng)
    noise = Stream { period: 1000.0, beats: 30 << rng.below(5), miss_rate: 1.0, strays: 200 }
    times = clock.readings(noise.times(seed), edit rng)
    if detector_of(clock.settings(rng.below(30)), times).rhythm() is not none { alarms += 1 }
  }

  expect alarms == 0
}

test "a rhythm is found by any clock, with the tolerance that LIMITS.md gives" (seed: u8) {
  set_time_limit(120s)

  var rng = random.new(seed)
  clock = draw_clock(edit rng)
  stream = Stream { period: 1000.0 + 2000.0 * rng.float(), beats: 30, strays: 30 }
  settings = clock.settings(ticks((clock.step / 2.0).ceil()) + clock.wobble + 1)
  rhythm = detector_of(settings, clock.readings(stream.times(seed), edit rng)).rhythm()
  expect rhythm is some(r) and r.precise_period.is_near(stream.period, clock.step / 10.0)
}

test "the clock's step moves no time, and doesn't widen the tolerance" {
  times = List.filled_by(20, beat => 7 + 3600 * beat + if beat == 9 { 30 } else { 0 })
  rhythm = ask_both_ways(polling, times).single
  expect rhythm is some(r) and (r.first_beat, r.missed, r.next.latest) == (7, 1, 72_012)
  expect rhythm == ask_both_ways(Settings { ..polling, clock_step: 1 }, times).single
}

test "a step that the gaps show still counts, though a finer one is given" {
  settings = Settings { ..polling, clock_step: 7 }
  expect ask_both_ways(settings, draws(2, 300).map(drawn => 60 * (drawn % 43_200))).single is none
}
