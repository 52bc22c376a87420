// The periods that a caller names, and when the single answer is given one.

import rhythm { Rhythm, Settings }
import ./listings { day, jobs }
import ./streams { Stream, beats, detector_of, rhythm_of }

const week = 7 * day
const quick = Settings { shortest: 100, longest: 5000, tolerance: 10 }

fn answer(settings: Settings, usual_periods: [Int], times: [Int]) -> Rhythm {
  rhythm_of(Settings { ..settings, usual_periods }, times) else panic("there's a rhythm")
}

// The period, the first beat, the events, the missed beats, all the beats and when the next is due.
fn numbers(found: Rhythm) -> (Int, Int, Int, Int, Int, Int) {
  Rhythm { period, first_beat, events_on_beat, missed, beats: count, next, .. } = found
  (period, first_beat, events_on_beat, missed, count, next.expected)
}

test "a weekly job is given exactly a week, if that's named" {
  times = beats(32_378, 604_804, 12)
  named = answer(jobs, [week], times)
  expect numbers(named) == (week, 32_400, 12, 0, 12, 7_290_000)
    and named.precise_period == 604_800.0
  expect numbers(answer(jobs, [], times)) == (604_804, 32_378, 12, 0, 12, 7_290_026)
}

test "a clock that drifts has the usual period only while that fits" {
  expect numbers(answer(jobs, [day], beats(0, 86_412, 11))) == (day, 60, 11, 0, 11, 950_460)
  expect numbers(answer(jobs, [day], beats(0, 86_412, 12))) == (86_412, 0, 12, 0, 12, 1_036_944)
}

test "the nearest period is taken, and of two as near, the shorter" {
  times = beats(0, 1001, 7)
  expect numbers(answer(quick, [1003, 1000, 1000], times)) == (1000, 3, 7, 0, 7, 7003)
  expect numbers(answer(quick, [1002, 1000], times)) == (1000, 3, 7, 0, 7, 7003)
  expect numbers(answer(quick, [999, 1002], times)) == (1002, -3, 7, 0, 7, 7011)
}

test "a tie goes to the shorter, however the estimate was reached" (seed: u16) {
  period = 200 + Int(seed) % 4700
  times = beats(Int(seed) * 1001, period, 9).filter(time => time != Int(seed) * 1001 + 3 * period)
  settings = Settings { ..quick, usual_periods: [period + 1, period - 1] }
  expect detector_of(settings, times).rhythm()?.period == period - 1
}

test "nearness goes by the precise estimate" {
  times = Stream { period: 1001.3, beats: 7 }.times(0)
  expect answer(quick, [], times).period == 1001
  expect answer(quick, [1000, 1002], times).period == 1002
}

test "a rhythm that keeps its usual period exactly is as it was, window and all" {
  times = beats(7200, day, 10)
  expect answer(jobs, [day], times) == answer(jobs, [], times)
}

test "a period that's outside the range is never reported" {
  times = beats(0, 1001, 7)
  expect answer(Settings { ..quick, shortest: 1001 }, [1000], times).period == 1001
  expect answer(Settings { ..quick, shortest: 1001 }, [1000, 1003], times).period == 1003
  expect answer(Settings { ..quick, longest: 1001 }, [1002, Int.max_value()], times).period == 1001
}

test "a fraction fits, but doesn't take a rhythm's place" {
  times = beats(32_378, 604_804, 12)
  expect answer(jobs, [day, 3600], times) == answer(jobs, [], times)
  expect answer(jobs, [day, 3600, week], times).period == week
}

test "nor does one that a stray lies on, or whose multiple is just past the range" {
  with_stray = beats(0, week, 12) + [3 * week + day]
  expect answer(jobs, [day], with_stray) == answer(jobs, [], with_stray)
  expect answer(quick, [2501], beats(0, 4999, 7)).period == 4999
}

test "any event on a beat will do, and not just the closest" {
  // The last beat's first event is 132 late by the usual period, and its second just 112.
  times = beats(0, 86_412, 12) + [11 * day + 112]
  expect answer(jobs, [], times).period == 86_412
  expect numbers(answer(jobs, [day], times)) == (day, 60, 12, 0, 12, 12 * day + 60)
}

test "a usual period may count other cycles in an outage than the estimate did" {
  times = beats(0, 1001, 8) + beats(1_001_000, 1001, 8)
  expect numbers(answer(quick, [], times)) == (1001, 0, 16, 992, 1008, 1_009_008)
  expect numbers(answer(quick, [1000], times)) == (1000, 3, 16, 993, 1009, 1_009_003)
}

test "an event that the estimate missed can be the first beat" {
  times = beats(0, 86_412, 11) + [-day + 110]
  expect answer(jobs, [], times).first_beat == 0
  expect numbers(answer(jobs, [day], times)) == (day, 60 - day, 12, 0, 12, 950_460)
}

test "naming a period doesn't make a rhythm of too few events" {
  settings = Settings { ..jobs, usual_periods: [day] }
  expect rhythm_of(settings, [5, 1700, 1700, 900_000]) is none
  expect rhythm_of(settings, beats(0, day, 4)) is none
}
