// Times from a clock whose steps are many ticks long.

import rhythm { Settings }
import ./streams { rhythm_of }

// Makes 300 times, each from its number and a pseudorandom one.
fn scattered(time_of: fn(Int, Int) -> Int) -> List<Int> {
  var drawn = 2, times = List<Int>()
  for number in 1..=300 {
    drawn = 48_271 * drawn % 2_147_483_647
    times.push(time_of(number, drawn))
  }

  times
}

const polling = Settings { shortest: 300, longest: 172_800, tolerance: 5, clock_step: 60 }

fn polled() -> List<Int> {
  scattered((number, drawn) => 60 * (drawn % 43_200) + Int(number % 2 == 0))
}

test "a clock that polls once a minute is no rhythm, though it's sometimes a second late" {
  expect rhythm_of(polling, polled()) is none
}

test "a nightly job is found by a clock that polls once a minute" {
  expect rhythm_of(polling, polled() + List.filled_by(30, night => 7200 + 86_400 * night))
      is some(r)
    and (r.period, r.first_beat, r.missed, r.beats, r.next.expected)
      == (86_400, 7200, 0, 30, 2_599_200)
}

test "a clock of 60 frames a second is no rhythm" {
  settings = Settings { shortest: 200, longest: 5000, tolerance: 10, clock_step: 17 }
  expect rhythm_of(settings, scattered((_, drawn) => drawn % 36_000 * 50 / 3)) is none
}
