// Times and settings at their limits, and streams that make no sense.

import rhythm { Detector, Rhythm, Settings }
import ./helpers/answers { Summary, detector_of, expect_rules, runs_of, summaries }
import ./helpers/streams { Stream, beats }

const max_time = (1 << 62) - 1
const max_period = 1 << 60

test "a weekly rhythm is found in Unix nanoseconds" {
  second = 1_000_000_000
  stream = Stream { period: 604_800e9, beats: 500, start: 1_800_000_000 * second, jitter: second }
  settings = Settings { shortest: 400_000 * second, longest: 900_000 * second, tolerance: second }
  rhythm = detector_of(settings, stream.times(0)).rhythm() else panic("it's steady")
  expect rhythm.missed == 0 and rhythm.next.has(stream.due(500))
}

test "the longest period is found across all of time" {
  settings = Settings { shortest: max_period / 4, longest: max_period, tolerance: each(0, 1 << 56) }
  detector = detector_of(settings, List.filled_by(8, beat => -max_time + beat * max_period))
  rhythm = detector.rhythm_at(max_time) else panic("it's steady")
  expect rhythm.period == max_period and rhythm.missed == 0 and rhythm.next.expected == max_time + 2
}

test "the shortest period is found, and can be missed for all of time" {
  settings = Settings { shortest: 2, longest: 8, tolerance: 0 }
  detector = detector_of(settings, List.filled_by(40, beat => -max_time + 2 * beat))
  rhythm = detector.rhythm_at(max_time) else panic("it's steady")
  expect rhythm.period == 2 and rhythm.beats == max_time and rhythm.missed == max_time - 40
}

test "two jobs with the longest period are listed across all of time" {
  settings = Settings { shortest: max_period / 8, longest: max_period, tolerance: each(0, 1 << 50) }
  firsts = [-max_time, -max_time + max_period / 4]
  times = firsts.flat_map(first => List.filled_by(7, beat => first + beat * max_period)).sorted()
  listing = detector_of(settings, times).rhythms_at(max_time)
  expect summaries(listing) == firsts.map(first_beat => Summary {
    period: max_period,
    first_beat,
    events: 7,
    missed: 1,
    beats: 8,
  })
}

test "the shortest period's run of missed beats can last for all of time" {
  settings = Settings { shortest: 2, longest: 8, tolerance: 0 }
  detector = detector_of(settings, List.filled_by(40, beat => -max_time + 2 * beat))
  expect detector.rhythms_at(max_time).rhythms.map(listed => runs_of(listed))
    == [[(-max_time + 80, max_time - 40)]]
}

test "events at both ends of time are each counted once" {
  times = [-max_time, -max_time + 2, 0, 3, max_time - 2, max_time]
  detector = detector_of(Settings { shortest: 2, longest: 4, tolerance: 0 }, times)
  expect detector.candidates().all(candidate => candidate.counts.sum() == 6)
  expect detector.rhythm() is none
}

type Bits = Int where 0 <= it <= 62
type Step = after(u8) | leap(Bits) | beats(Bits)

// The odds are as low as they go, so that nearly any stream has a rhythm to check.
test "whatever is reported is true of the events" (
  period_bits: Bits,
  stretch: u8,
  tolerance_bits: Bits,
  from_the_start: Bool,
  steps: List<Step>,
) {
  shortest = min(2 + (1 << period_bits) / 4 * 3, max_period)
  longest = min(shortest + shortest / 255 * Int(stretch) + Int(stretch) % 3, max_period)
  tolerance = ((shortest - 1) / 2) >> tolerance_bits
  settings = Settings { shortest, longest, tolerance, min_cycles: 2, min_odds: 1 }

  var times: List<Int> = [if from_the_start { -max_time } else { 0 }]
  for step in steps.first_items(12) {
    gaps: List<Int> = match step {
      :after(ticks) => [Int(ticks)]
      :leap(bits) => [1 << bits]
      :beats(late) => List.filled_by(4, beat => longest + beat % 2 * (tolerance >> late))
    }

    for gap in gaps {
      latest = times[times.size - 1]
      if gap <= max_time - latest { times.push(latest + gap) }
    }
  }

  detector = detector_of(settings, times)
  expect detector.candidates().all(candidate => candidate.counts.sum() == times.size)

  latest = times[times.size - 1]
  for now in [latest, max_time] {
    expect_rules(detector.rhythms_at(now), settings, times)

    rhythm = detector.rhythm_at(now) else continue
    expect shortest <= rhythm.period <= longest
    expect F64(shortest) <= rhythm.precise_period <= F64(longest)
    expect rhythm.precise_period.is_near(F64(rhythm.period), 0.5 + 1e-15 * F64(longest))
    expect latest - times[0] >= 2 * shortest - 2 * tolerance
    expect 0 <= rhythm.missed <= rhythm.beats - 2
    expect rhythm.beats - rhythm.missed <= rhythm.events_on_beat <= times.size
    expect times.any(time => rhythm.first_beat - tolerance <= time <= rhythm.first_beat + tolerance)
    expect rhythm.next.latest >= now and rhythm.next.expected <= now + longest + tolerance
  }

  expect_naming_is_no_evidence(detector, times)
}

fn filled(found: Rhythm) -> Int { found.beats - found.missed }

// Names the ends of the range, and some periods around each estimate.
fn expect_naming_is_no_evidence(detector: Detector, times: [Int]) {
  before = detector.rhythms().rhythms.map(listed => listed.rhythm)
  around = before.flat_map(found => [found.period, found.period + 1, max(found.period / 2, 2)])
  usual_periods = around + [detector.settings.shortest, detector.settings.longest, Int.max_value()]
  named = detector_of(Settings { ..detector.settings, usual_periods }, times)

  (single, estimate) = (named.rhythm_at(max_time), detector.rhythm_at(max_time))
  expect (single is none) == (estimate is none)
  if single is some(found) and estimate is some(was) and found != was {
    expect usual_periods.has(found.period) and filled(found) >= filled(was)
  }

  listing = named.rhythms()
  expect_rules(listing, named.settings, times)
  after = listing.rhythms.map(listed => listed.rhythm)
  expect after.size == before.size
  expect after.all(found => before.has(found) or usual_periods.has(found.period))
  counts = before.map(found => filled(found)).sorted()
  for at, count in after.map(found => filled(found)).sorted() { expect count >= counts[at] }
}
