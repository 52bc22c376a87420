// A job that starts late, when the candidates have already been chosen for the events before it.

import ./listings { Adding, answers, day, jobs, only_rhythm }
import ./streams { beats, draws }

fn late_start(seed: Int) -> List<Int> {
  draws(seed, 3000).map(drawn => drawn % (365 * day)) + beats(335 * day, 14_400, 180)
}

test "four-hourly runs after a year of strays aren't every 28 hours" {
  set_time_limit(120s)

  expect only_rhythm(jobs, late_start(2), each(Adding.all)).period == 14_400
}

test "whatever the strays, a batch finds that job, and adding singly finds it or nothing" {
  set_time_limit(120s)

  times = late_start(each(1..=20))
  expect only_rhythm(jobs, times, :as_a_batch).period == 14_400

  (single, listing) = answers(jobs, times, :singly)
  expect listing.rhythms.map(listed => listed.rhythm) == if single is some(r) { [r] } else { [] }
  expect (single?.period else 14_400) == 14_400
}
