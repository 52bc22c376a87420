// A job that starts late, when the candidates have already been chosen for the events before it.

import random
import ./helpers/answers { Adding, Answers, ask }
import ./helpers/settings { day, jobs }
import ./helpers/streams { Stream, beats, draws }

fn late_start(seed: Int) -> List<Int> {
  draws(seed, 3000).map(drawn => drawn % (365 * day)) + beats(335 * day, 14_400, 180)
}

test "four-hourly runs after a year of strays aren't every 28 hours" {
  set_time_limit(120s)

  expect ask(jobs, late_start(2), each(Adding.all)).only_rhythm().period == 14_400
}

test "whatever the strays, a batch finds that job, and adding singly finds it or nothing" {
  set_time_limit(120s)

  times = late_start(each(1..=20))
  expect ask(jobs, times).only_rhythm().period == 14_400

  Answers { single, listing } = ask(jobs, times, :singly)
  expect listing.rhythms.map(listed => listed.rhythm) == if single is some(r) { [r] } else { [] }
  expect (single?.period else 14_400) == 14_400
}

test "any job that starts late gets its own period or nothing" {
  set_time_limit(120s)

  var rng = random.new(each(0..16))
  period = [3600, 7200, rng.between(3600, 20_000)][rng.below(3)]
  (span, count) = (day * [90, 180][rng.below(2)], rng.between(60, 200))
  job = Stream {
    period: F64(period),
    beats: count,
    start: span - period * count,
    jitter: rng.below(30),
    miss_rate: 0.3 * rng.float(),
  }

  strays = List.filled_by(800, _ => rng.below(span))
  Answers { single, listing } = ask(jobs, strays + job.times(period), :singly)
  expect (single?.period else period) == period
  expect listing.rhythms.size <= 1 and listing.rhythms.all(each => each.rhythm.period == period)
}
