// A job's late runs are on a schedule of their own, but they aren't a second job.

import ./helpers/answers { Summary, ask_both_ways, runs_of, summaries }
import ./helpers/settings { day, jobs }
import ./helpers/streams { beats }

const late_days = [3, 10, 14, 23, 29, 30, 41, 47, 52, 58]

fn sometimes_late(delay: Int) -> List<Int> {
  List.filled_by(60, at => day * at + if late_days.has(at) { delay } else { 0 })
}

test "runs that are late or early by three times the tolerance are unrelated, and still missed" {
  delay = each(180, -180, 130)
  listing = ask_both_ways(jobs, sometimes_late(delay)).listing
  expect summaries(listing)
    == [Summary { period: day, first_beat: 0, events: 50, missed: 10, beats: 60 }]
  expect listing.unrelated == late_days.map(at => day * at + delay)

  runs = runs_of(listing.rhythms[0])
  expect runs.size == 9 and runs.has((2_505_600, 2))
}

test "runs that are any further off are a second rhythm" {
  (delay, missed, all) = each((181, 46, 56), (-181, 47, 57))
  listing = ask_both_ways(jobs, sometimes_late(delay)).listing
  expect summaries(listing) == [
    Summary { period: day, first_beat: 0, events: 50, missed: 10, beats: 60 },
    Summary { period: day, first_beat: 3 * day + delay, events: 10, missed, beats: all },
  ]
  expect listing.unrelated == []
}

test "a job that runs just after a beat which was filled is a second job" {
  listing = ask_both_ways(jobs, beats(0, day, 60) + beats(150, day, 60)).listing
  expect summaries(listing) == [
    Summary { period: day, first_beat: 0, events: 60, missed: 0, beats: 60 },
    Summary { period: day, first_beat: 150, events: 60, missed: 0, beats: 60 },
  ]
  expect listing.unrelated == []
}

test "a job that slips a little for good is late, if it had more runs before than since" {
  slipped = ask_both_ways(jobs, beats(0, day, 40) + beats(40 * day + 170, day, 10)).listing
  expect summaries(slipped)
    == [Summary { period: day, first_beat: 0, events: 40, missed: 10, beats: 50 }]

  // No beat is missed before a rhythm's first.
  moved = ask_both_ways(jobs, beats(0, day, 10) + beats(10 * day + 170, day, 40)).listing
  expect summaries(moved) == [
    Summary { period: day, first_beat: 0, events: 10, missed: 40, beats: 50 },
    Summary { period: day, first_beat: 10 * day + 170, events: 40, missed: 0, beats: 40 },
  ]
}

test "a late run doesn't make a weaker rhythm old enough" {
  (delay, rhythms) = each((180, 1), (181, 2))
  daily = beats(0, day, 60).filter(time => time != 30 * day)
  expect ask_both_ways(jobs, daily + beats(30 * day + delay, 200_003, 5)).listing.rhythms.size
    == rhythms
}

test "a job that has slipped is listed at its new time once that has 20 runs" {
  (runs, rhythms) = each((19, 1), (20, 2))
  listing = ask_both_ways(jobs, beats(0, day, 40) + beats(40 * day + 170, day, runs)).listing
  expect listing.rhythms.size == rhythms
}
