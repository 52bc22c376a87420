// Unrelated events that crowd into the same hours, and the jobs among them.

import random
import rhythm { Settings }
import ./helpers/answers { Adding, Answers, Summary, ask, detector_of, summary }
import ./helpers/settings { day, hour, jobs, week }
import ./helpers/streams { Stream, beats, draws }

// Events at drawn times of each day, from nine o'clock on.
fn from_nine(seed: Int, days: Int, per_day: Int, open_for: Int) -> List<Int> {
  drawn = draws(seed, per_day * days)
  List.filled_by(drawn.size, at => day * (at / per_day) + 9 * hour + drawn[at] % open_for)
}

fn a_year_at_the_office() -> List<Int> {
  from_nine(seed: 1, days: 365, per_day: 25, open_for: 8 * hour)
}

test "a year of random events in office hours is no rhythm" {
  set_time_limit(120s)

  expect a_year_at_the_office()[..2] == [51_871, 46_194]
  Answers { single, listing } = ask(jobs, a_year_at_the_office(), each(Adding.all))
  expect single is none and listing.rhythms.size == 0 and listing.unrelated.size == 9125
}

test "a daily job among them is the only rhythm" {
  set_time_limit(120s)

  found =
    ask(jobs, a_year_at_the_office() + beats(10 * hour, day, 365), each(Adding.all)).only_rhythm()
  expect (found.period, found.missed, found.beats) == (day, 0, 365)
}

test "hours that are just longer than a period are no rhythm" {
  set_time_limit(120s)

  times = from_nine(seed: 1, days: 120, per_day: 25, open_for: 3900)
  expect times[..2] == [33_871, 36_294]

  Answers { single, listing } = ask(jobs, times, each(Adding.all))
  expect single is none and listing.rhythms == [] and listing.unrelated.size == 3000
}

test "a weekly job inside busy hours is the only rhythm" {
  set_time_limit(120s)

  busy = from_nine(seed: 3, days: 140, per_day: 50, open_for: 8 * hour)
  expect busy[..2] == [33_213, 44_982]

  found = ask(jobs, busy + beats(122_400, week, 20), each(Adding.all)).only_rhythm()
  expect summary(found)
    == Summary { period: week, first_beat: 122_400, events: 24, missed: 0, beats: 20 }
  expect found.next.expected == 12_218_400
}

// Events at random times between the same hours of each day.
data Office { days: Int, per_day: Int, opens: Int, open_for: Int, has_weekends: Bool }

fn draw_office(edit rng: random.Rng) -> Office {
  // Hours that just overlap a fraction of a day, such as 8 and a bit, crowd at that fraction too.
  whole_hours = hour * [1, 2, 3, 4, 6, 8, 12][rng.below(7)]
  (days, per_day) = [(365, 1), (365, 5), (120, 25), (30, 100)][rng.below(4)]
  Office {
    days,
    per_day,
    opens: rng.below(day),
    open_for: whole_hours + if rng.chance(0.5) { rng.below(900) } else { 0 },
    has_weekends: rng.chance(0.5),
  }
}

fn Office.times(self, edit rng: random.Rng) -> List<Int> {
  var times = List<Int>()
  for date in 0..@days {
    if @has_weekends and date % 7 >= 5 { continue }
    times.append(List.filled_by(@per_day, _ => day * date + @opens + rng.below(@open_for)))
  }

  times
}

test "whatever hours unrelated events keep, they're called a rhythm at most once in 20" {
  set_time_limit(120s)

  // The times are from a fine clock, or one whose step is guessed, or one whose step is given.
  (step, clock_step) = each((1, 1), (60, 1), (60, 60))
  var rng = random.new(step + clock_step), alarms = 0
  for _ in 0..20 {
    times = draw_office(edit rng).times(edit rng).map(time => time.round_down(step))
    Answers { single, listing } = ask(Settings { ..jobs, clock_step }, times)
    if single is not none or not listing.rhythms.is_empty() { alarms += 1 }
  }

  expect alarms <= 20 / 20
}

test "a job in or outside those hours is their only rhythm" {
  set_time_limit(120s)

  (period, start) = each((day, 2 * hour), (day, 9 * hour), (day, 13 * hour), (100_003, 0))
  var rng = random.new(start)
  has_weekends = each(true, false)
  office = Office { days: 120, per_day: 25, opens: 9 * hour, open_for: 8 * hour, has_weekends }
  job = Stream { period: F64(period), beats: (120 * day).ceil_div(period), start, jitter: 20 }
  found = ask(jobs, office.times(edit rng) + job.times(start)).only_rhythm()
  expect (found.period, found.missed) == (period, 0)
}

// The rest get half a week, whose other beats are in the hours and are often filled by luck.
test "ten weekly runs after hours are found 8 times in 10, however busy the hours are" {
  set_time_limit(120s)

  office = Office { days: 70, per_day: 80, opens: 9 * hour, open_for: 8 * hour, has_weekends: true }
  job = Stream { period: F64(7 * day), beats: 10, start: day + 2 * hour, jitter: 20 }
  var rng = random.new(1), right = 0
  for seed in 0..10 {
    found = detector_of(jobs, office.times(edit rng) + job.times(seed)).rhythm()
    if found is some(r) and (r.missed, r.beats) == (0, 10) { right += 1 }
  }

  expect right >= 8
}

test "a thin crowd is no rhythm either, though most windows beside a beat are empty" {
  set_time_limit(120s)

  office = Office { days: 120, per_day: 2, opens: 9 * hour, open_for: hour, has_weekends: true }
  var rng = random.new(1), alarms = 0
  for _ in 0..60 {
    if detector_of(jobs, office.times(edit rng)).rhythm() is not none { alarms += 1 }
  }

  expect alarms <= 60 / 20
}

test "jobs that follow each other closely are no crowd" {
  set_time_limit(120s)

  // Those that are just twice the tolerance apart are listed in pairs.
  (apart, jitter, nights, count) = each((120, 0, 30, 6), (900, 0, 30, 12), (300, 20, 6, 12))
  times = beats(2 * hour, apart, 12).flat_map(start => {
    Stream { period: F64(day), beats: nights, start, jitter }.times(start)
  })

  listing = ask(jobs, times).listing
  expect listing.rhythms.map(listed => listed.events.size)
    == List.filled(count, 12 * nights / count)
}
