// What a detector accepts, and how it counts it.

import rhythm { BadSettings, Detector, Settings }
import ./helpers/answers { Adding, detector_of }
import ./helpers/settings { jobs }

const max_time = (1 << 62) - 1
const narrow = Settings { shortest: 50, longest: 300, tolerance: 3 }

test "a range of periods that's empty or too large is refused" {
  (shortest, longest) = each((1, 9), (-5, 9), (10, 9), (10, (1 << 60) + 1))
  expect Detector(Settings { shortest, longest, tolerance: 0 }) fails :period_range
}

test "a tolerance is refused if an event could be on two beats" {
  tolerance = each(-1, 25, Int.max_value())
  expect Detector(Settings { ..narrow, tolerance }) fails :tolerance
  _ = Detector(Settings { ..narrow, tolerance: 24 })
}

expect Detector(Settings { ..narrow, min_cycles: 0 }) fails :min_cycles
expect Detector(Settings { ..narrow, min_odds: 0 }) fails :min_odds

test "a clock's step is from 1 to just under the shortest period" {
  frames = Settings { shortest: 200, longest: 5000, tolerance: 10 }
  expect frames.clock_step == 1
  _ = Detector(Settings { ..frames, clock_step: 199 })
  expect Detector(Settings { ..frames, clock_step: each(-1, 0, 200) }) fails :clock_step
}

test "a bad step is reported after any other bad setting, in its own words" {
  expect Detector(Settings { ..narrow, min_odds: 0, clock_step: 0 }) fails :min_odds
  expect "{BadSettings.clock_step}"
    == "clock_step has to be at least 1, and less than the shortest period"
}

test "a usual period under 2 is refused, even beside a good one" {
  bad = each(1, 0, -86_400, Int.min_value())
  usual_periods: List<Int> = if each(true, false) { [bad] } else { [86_400, bad] }
  expect Detector(Settings { ..narrow, usual_periods }) fails :usual_periods
  expect "{BadSettings.usual_periods}" == "each usual period has to be at least 2"
}

test "there are no usual periods by default, and they needn't be in the range" {
  expect narrow.usual_periods == []
  _ = Detector(Settings { ..narrow, usual_periods: [Int.max_value(), 2, 2] })
}

fn complaint_about(settings: Settings) -> Text? {
  _ = Detector(settings) catch problem { return "{problem}" }
  none
}

test "a caller is told what's wrong with a setting" {
  expect complaint_about(Settings { ..jobs, shortest: 1 })
    == "the periods need 2 <= shortest <= longest <= 1152921504606846976"
  expect complaint_about(Settings { ..jobs, tolerance: 1800 })
    == "the tolerance has to be at least 0, and less than half of the shortest period"
  expect complaint_about(Settings { ..jobs, min_cycles: 0 }) == "min_cycles has to be at least 1"
  expect complaint_about(Settings { ..jobs, min_odds: 0 }) == "min_odds has to be at least 1"
}

fn complaint_after_10(time: Int, adding: Adding) -> Text? {
  var detector = detector_of(jobs, [10])
  match adding {
    :singly => detector.add(time) catch refusal { return "{refusal}" }
    :as_a_batch => detector.add_all([time]) catch refusal { return "{refusal}" }
  }

  none
}

test "a caller is told why a time was refused" {
  adding = each(Adding.all)
  expect complaint_after_10(9, adding) == "the time 9 is earlier than the previous event"
  expect complaint_after_10(1 << 62, adding)
    == "the time 4611686018427387904 is more than 4611686018427387903 from zero"
}

test "the candidates cover the range closely" {
  periods = Detector(narrow).candidates().map(candidate => candidate.period)
  expect 49.9 < periods[0] <= 50.0 and 300.0 <= periods[periods.size - 1] < 300.6
  for at in 1..periods.size { expect 1.0 <= periods[at] / periods[at - 1] < 1.002 }
}

test "events land in the bin for their phase" {
  var detector = Detector(Settings { shortest: 128, longest: 128, tolerance: 3 })
  detector.add_all([10, 10, 100, 139])
  [candidate] = detector.candidates() else panic("one period has one candidate")
  expect candidate.counts[5] == 3 and candidate.counts[50] == 1
}

test "a batch with a refused event adds nothing" {
  var detector = Detector(narrow)
  detector.add(10)
  before = detector.candidates()
  expect detector.add_all([9]) fails :out_of_order(9)
  expect detector.add_all([20, 30, 29]) fails :out_of_order(29)
  expect detector.add_all([20, max_time + 1]) fails :out_of_range(max_time + 1)
  expect detector.add(Int.min_value()) fails :out_of_range(Int.min_value())
  expect detector.times == [10] and detector.candidates() == before
}

test "every histogram counts each accepted event once" (times: List<Int>) {
  var detector = Detector(Settings { shortest: 62, longest: 66, tolerance: 3 })
  var accepted = List<Int>()
  for time in times {
    if -max_time <= time <= max_time and accepted.all(earlier => earlier <= time) {
      detector.add(time)
      accepted.push(time)
    } else {
      expect detector.add(time) fails _
    }
  }

  expect detector.times == accepted
  expect detector.candidates().all(candidate => candidate.counts.sum() == accepted.size)
}

test "a long stream keeps candidates in every octave, each folded at the period that it gives" {
  times = List.filled_by(each(3, 40, 400), beat => beat * 777 / 10 + beat % 3)
  var detector = Detector(narrow)
  for time in times { detector.add(time) }

  candidates = detector.candidates()
  periods = candidates.map(candidate => candidate.period)
  expect periods.all(period => 49.9 < period < 300.6)
  for at in 1..periods.size { expect periods[at - 1] <= periods[at] }
  for (low, high) in [(50.0, 64.0), (64.0, 128.0), (128.0, 256.0), (256.0, 300.0)] {
    expect periods.any(period => low < period < high)
  }

  for candidate in candidates {
    var counts = List.filled(64, 0)
    for time in times {
      // The nudge keeps rounding from moving a time that's at the very start of a bin.
      slot = (F64(time) * 64.0 / candidate.period + 1e-9).to_int() else panic("it's small")
      counts[slot % 64] += 1
    }

    expect candidate.counts == counts
  }
}
