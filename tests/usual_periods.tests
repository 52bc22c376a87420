// The periods that a caller names, and when a rhythm is given one.

import random
import rhythm { Detector, Listing, Rhythm, Settings }
import ./helpers/answers {
  Adding, Answers, Summary, ask, ask_both_ways, detector_of, runs_of, summaries, summary,
}
import ./helpers/settings { day, hour, jobs, week }
import ./helpers/streams { Stream, beats }

const quick = Settings { shortest: 100, longest: 5000, tolerance: 10 }

fn rhythm_given(settings: Settings, usual_periods: [Int], times: [Int]) -> Rhythm {
  ask_both_ways(Settings { ..settings, usual_periods }, times).only_rhythm()
}

test "a weekly job is given exactly a week, if that's named" {
  times = beats(32_378, 604_804, 12)
  named = rhythm_given(jobs, [week], times)
  expect summary(named)
    == Summary { period: week, first_beat: 32_400, events: 12, missed: 0, beats: 12 }
  expect named.next.expected == 7_290_000
  expect named.precise_period == 604_800.0
  estimate = rhythm_given(jobs, [], times)
  expect summary(estimate)
    == Summary { period: 604_804, first_beat: 32_378, events: 12, missed: 0, beats: 12 }
  expect estimate.next.expected == 7_290_026
}

test "a clock that drifts has the usual period only while that fits" {
  named = rhythm_given(jobs, [day], beats(0, 86_412, 11))
  expect summary(named) == Summary { period: day, first_beat: 60, events: 11, missed: 0, beats: 11 }
  expect named.next.expected == 950_460

  drifted = rhythm_given(jobs, [day], beats(0, 86_412, 12))
  expect summary(drifted)
    == Summary { period: 86_412, first_beat: 0, events: 12, missed: 0, beats: 12 }
  expect drifted.next.expected == 1_036_944
}

test "the nearest period is taken, and of two as near, the shorter" {
  times = beats(0, 1001, 7)
  nearest = rhythm_given(quick, [1003, 1000, 1000], times)
  expect summary(nearest) == Summary { period: 1000, first_beat: 3, events: 7, missed: 0, beats: 7 }
  expect nearest.next.expected == 7003

  shorter = rhythm_given(quick, [1002, 1000], times)
  expect summary(shorter) == Summary { period: 1000, first_beat: 3, events: 7, missed: 0, beats: 7 }
  expect shorter.next.expected == 7003

  longer = rhythm_given(quick, [999, 1002], times)
  expect summary(longer) == Summary { period: 1002, first_beat: -3, events: 7, missed: 0, beats: 7 }
  expect longer.next.expected == 7011
}

test "a tie goes to the shorter, however the estimate was reached" (seed: u16) {
  period = 200 + Int(seed) % 4700
  times = beats(Int(seed) * 1001, period, 9).filter(time => time != Int(seed) * 1001 + 3 * period)
  settings = Settings { ..quick, usual_periods: [period + 1, period - 1] }
  expect detector_of(settings, times).rhythm()?.period == period - 1
}

test "nearness goes by the precise estimate" {
  times = Stream { period: 1001.3, beats: 7 }.times(0)
  expect rhythm_given(quick, [], times).period == 1001
  expect rhythm_given(quick, [1000, 1002], times).period == 1002
}

test "a rhythm that keeps its usual period exactly is as it was, window and all" {
  times = beats(7200, day, 10)
  expect rhythm_given(jobs, [day], times) == rhythm_given(jobs, [], times)
}

test "a period that's outside the range is never reported" {
  times = beats(0, 1001, 7)
  expect rhythm_given(Settings { ..quick, shortest: 1001 }, [1000], times).period == 1001
  expect rhythm_given(Settings { ..quick, shortest: 1001 }, [1000, 1003], times).period == 1003
  expect rhythm_given(Settings { ..quick, longest: 1001 }, [1002, Int.max_value()], times).period
    == 1001
}

test "a fraction fits, but doesn't take a rhythm's place" {
  times = beats(32_378, 604_804, 12)
  expect rhythm_given(jobs, [day, 3600], times) == rhythm_given(jobs, [], times)
  expect rhythm_given(jobs, [day, 3600, week], times).period == week
}

test "nor does one that a stray lies on, or whose multiple is just past the range" {
  with_stray = beats(0, week, 12) + [3 * week + day]
  expect rhythm_given(jobs, [day], with_stray) == rhythm_given(jobs, [], with_stray)
  expect rhythm_given(quick, [2501], beats(0, 4999, 7)).period == 4999
}

test "any event on a beat will do, and not just the closest" {
  // The last beat's first event is 132 late by the usual period, and its second just 112.
  times = beats(0, 86_412, 12) + [11 * day + 112]
  expect rhythm_given(jobs, [], times).period == 86_412
  named = rhythm_given(jobs, [day], times)
  expect summary(named) == Summary { period: day, first_beat: 60, events: 12, missed: 0, beats: 12 }
  expect named.next.expected == 12 * day + 60
}

test "a usual period may count other cycles in an outage than the estimate did" {
  times = beats(0, 1001, 8) + beats(1_001_000, 1001, 8)
  estimate = rhythm_given(quick, [], times)
  expect summary(estimate)
    == Summary { period: 1001, first_beat: 0, events: 16, missed: 992, beats: 1008 }
  expect estimate.next.expected == 1_009_008

  named = rhythm_given(quick, [1000], times)
  expect summary(named)
    == Summary { period: 1000, first_beat: 3, events: 16, missed: 993, beats: 1009 }
  expect named.next.expected == 1_009_003
}

test "an event that the estimate missed can be the first beat" {
  times = beats(0, 86_412, 11) + [-day + 110]
  expect rhythm_given(jobs, [], times).first_beat == 0
  named = rhythm_given(jobs, [day], times)
  expect summary(named)
    == Summary { period: day, first_beat: 60 - day, events: 12, missed: 0, beats: 12 }
  expect named.next.expected == 950_460
}

test "naming a period doesn't make a rhythm of too few events" {
  settings = Settings { ..jobs, usual_periods: [day] }
  times: List<Int> = if each(true, false) { [5, 1700, 1700, 900_000] } else { beats(0, day, 4) }
  Answers { single, listing } = ask_both_ways(settings, times)
  expect single is none and listing == Listing { rhythms: [], unrelated: times }
}

fn weekdays() -> List<Int> {
  List.filled_by(60, at => day * (7 * (at / 5) + at % 5) + (at % 5 - 2) * (2 * (at / 5) - 11))
}

test "a weekday job is five rhythms of exactly a week, which doesn't fit the single answer" {
  answers = ask_both_ways(Settings { ..jobs, usual_periods: [week] }, weekdays())
  expect summaries(answers.listing) == beats(0, day, 5)
    .map(first_beat => Summary { period: week, first_beat, events: 12, missed: 0, beats: 12 })

  single = answers.single else panic("it's daily")
  expect (single.period, single.first_beat, single.missed, single.beats) == (day, 0, 22, 82)
}

test "a day fits each of those five, but would take the others' events" {
  expect ask_both_ways(Settings { ..jobs, usual_periods: [day] }, weekdays()).listing
    == ask_both_ways(jobs, weekdays()).listing
}

test "missed beats follow the usual period, also as of a later time" {
  times = (beats(7171, 86_402, 14) + beats(7171, 86_402, 30)[16..] + [40_000]).sorted()
  settings = Settings { ..jobs, usual_periods: [day] }
  detector = detector_of(settings, times, each(Adding.all))

  (now, missed, next) = each((2_599_260, 2, 2_599_200), (2_599_261, 3, 2_685_600))
  listing = detector.rhythms_at(now)
  [listed] = listing.rhythms else panic("there's one rhythm")
  expect summary(listed.rhythm)
    == Summary { period: day, first_beat: 7200, events: 28, missed, beats: 28 + missed }
  expect listed.rhythm.next.expected == next
  expect runs_of(listed) == [(1_216_800, 2), (2_599_200, 1)][..missed - 1]
  expect detector.rhythm_at(now) == listed.rhythm and listing.unrelated == [40_000]
}

test "one of two rhythms has a usual period, and the other keeps its estimate" {
  settings = Settings { ..jobs, usual_periods: [day, 20_000] }
  times = beats(7191, 86_402, 10) + beats(500, 20_011, 40)
  Answers { single, listing } = ask_both_ways(settings, times)
  expect summaries(listing) == [
    Summary { period: 20_011, first_beat: 500, events: 40, missed: 0, beats: 40 },
    Summary { period: day, first_beat: 7200, events: 10, missed: 0, beats: 10 },
  ]
  expect listing.rhythms.map(listed => listed.rhythm.next.expected) == [800_940, 871_200]
  expect single == listing.rhythms[0].rhythm and listing.unrelated == []
}

test "the list is in order of the first beats that it reports" {
  times = beats(0, 86_412, 11) + beats(30, 20_011, 44)[1..]
  expect summaries(ask_both_ways(Settings { ..jobs, usual_periods: [day] }, times).listing) == [
    Summary { period: 20_011, first_beat: 30, events: 44, missed: 0, beats: 44 },
    Summary { period: day, first_beat: 60, events: 11, missed: 0, beats: 11 },
  ]
}

test "a usual period isn't taken if it would leave another rhythm too few cycles of its own" {
  plain = Settings { ..jobs, min_cycles: 7 }
  named = Settings { ..plain, usual_periods: [day] }

  // The second job only just spans 7 cycles, and its first event is on a beat of the usual day.
  times = beats(0, 86_412, 11) + beats(110 - day, 50_021, 8)
  expect ask_both_ways(plain, times).listing.rhythms.map(listed => listed.rhythm.period)
    == [50_021, 86_412]
  expect ask_both_ways(named, times).listing == ask_both_ways(plain, times).listing

  older = ask_both_ways(named, times + [110 - day + 8 * 50_021]).listing
  expect older.rhythms.map(listed => listed.rhythm.period) == [day, 50_021]
}

test "jobs with jitter get their usual periods, and no rhythm comes or goes" {
  var rng = random.new(each(0..12))
  periods = [3000, 3600, 4000]
  times = periods.flat_map(period => {
    stream = Stream { period: F64(period), beats: 14, start: rng.below(3000), jitter: 5 }
    Stream { ..stream, miss_rate: 0.1 }.times(rng.below(1000))
  })

  settings = Settings { ..quick, shortest: 1000 }
  before = ask(settings, times).listing.rhythms
  after = ask(Settings { ..settings, usual_periods: periods + [1000, 2000] }, times).listing.rhythms
  expect after.size == before.size
  expect after.map(listed => listed.rhythm.precise_period).sorted_by(period => period)
    == [3000.0, 3600.0, 4000.0]
}

test "a day doesn't replace a week, even if strays make a fifth of its gaps odd" {
  times = beats(0, week, 12) + [3 * week + day, 8 * week + 3 * day]
  expect rhythm_given(jobs, [], times).period == week
  expect rhythm_given(jobs, [day], times).period == week
  expect rhythm_given(jobs, [day, week], times).period == week
}

const in_days = Settings { shortest: 7, longest: 92, tolerance: 3 }
const payments = [0, 31, 60, 91, 121, 152, 182, 213, 244, 274, 305, 335]

test "a week doesn't replace a month, though it has a beat near every day" {
  monthly = rhythm_given(in_days, [7], payments)
  expect monthly == rhythm_given(in_days, [], payments)
    and monthly.precise_period.is_near(30.44, 0.05)
  expect summary(monthly) == Summary { period: 30, first_beat: 0, events: 12, missed: 0, beats: 12 }
  expect monthly.next.expected == 365

  thirty = rhythm_given(in_days, [7, 30], payments)
  expect summary(thirty) == Summary { period: 30, first_beat: 2, events: 12, missed: 0, beats: 12 }
  expect thirty.next.expected == 362
  expect thirty.precise_period == 30.0
}

test "nor does it replace eight days" {
  named = rhythm_given(in_days, [7], beats(0, 8, 30))
  expect summary(named) == Summary { period: 8, first_beat: 0, events: 30, missed: 0, beats: 30 }
  expect named.next.expected == 240
}

test "a stray or two don't make a slow job hourly" {
  weekly = rhythm_given(jobs, [hour], beats(0, week, 10) + [1_832_400])
  expect summary(weekly)
    == Summary { period: week, first_beat: 0, events: 10, missed: 0, beats: 10 }
  expect weekly.next.expected == 6_048_000

  times = beats(0, 2 * day, 12) + [5 * hour, 7 * day + 11 * hour]
  named = rhythm_given(jobs, [hour, day, week], times)
  expect summary(named)
    == Summary { period: 2 * day, first_beat: 0, events: 12, missed: 0, beats: 12 }
  expect named.next.expected == 2_073_600
}
