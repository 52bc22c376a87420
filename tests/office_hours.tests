// Unrelated events that crowd into the same hours, and the jobs among them.

import ./listings { Adding, answers, day, hour, jobs, only_rhythm }
import ./streams { beats, draws }

fn a_year_at_the_office() -> List<Int> {
  drawn = draws(1, 25 * 365)
  List.filled_by(drawn.size, at => day * (at / 25) + 9 * hour + drawn[at] % (8 * hour))
}

test "a year of random events in office hours is no rhythm" {
  set_time_limit(120s)

  expect a_year_at_the_office()[..2] == [51_871, 46_194]
  (single, listing) = answers(jobs, a_year_at_the_office(), each(Adding.all))
  expect single is none and listing.rhythms.size == 0 and listing.unrelated.size == 9125
}

test "a daily job among them is the only rhythm" {
  set_time_limit(120s)

  found = only_rhythm(jobs, a_year_at_the_office() + beats(10 * hour, day, 365), each(Adding.all))
  expect (found.period, found.missed, found.beats) == (day, 0, 365)
}
