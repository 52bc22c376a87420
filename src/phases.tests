import random
import ./schedule { fine_per_tick }

const up_to_200 = Search { shortest: 10, longest: 200, tolerance: 0 }

fn fit_of(beats: [Int]) -> Fit {
  filled = beats.map(beat => Hit { time: 10 * beat, beat, offset: 0 })
  schedule = Schedule { start: 0, period: 10 * fine_per_tick }
  Fit { schedule, on_beat: filled.map(hit => hit.time), filled, score: 0.0 }
}

// Each is a factor and a phase.
fn jobs_of(beats: [Int], lent: [Int] = []) -> List<(Int, Int)> {
  blended_jobs(fit_of(beats), fit_of((beats + lent).sorted()), up_to_200)
    .map(job => (job.whole_period() / 10, job.time_of(0) / 10))
    .sorted()
}

// The rule as it's worded, which visits every beat of every phase.
fn slow_jobs_of(filled: [Int]) -> List<(Int, Int)> {
  beats = List.filled_by(filled[filled.size - 1] - filled[0] + 1, at => filled[0] + at)
  for factor in 2..=20 {
    phases = List.filled_by(factor, phase => beats.filter(beat => beat.floor_mod(factor) == phase))
    fuller = phases.filter(all => 2 * all.count(beat => filled.has(beat)) > all.size)
    others = beats.filter(beat => not fuller.any(all => all.has(beat)))
    stray = others.count(beat => filled.has(beat))
    if not (1 <= fuller.size <= 7) or others.is_empty() or 5 * stray > others.size { continue }

    jobs = fuller.filter(all => {
      odds = surprise(all.count(beat => filled.has(beat)), all.size, F64(stray) / F64(others.size))
      2 * stray < filled.size or odds.exp() >= F64(100 * factor * factor)
    })

    if not jobs.is_empty() { return jobs.map(all => (factor, all[0].floor_mod(factor))) }
  }

  []
}

test "the jobs are those that the rule's own words give" (seed: u16) {
  var rng = random.new(seed)
  rates = List.filled_by(rng.between(2, 12), _ => [0.0, 0.0, 0.2, 0.55, 0.9, 1.0][rng.below(6)])
  first = rng.between(-50, 50)
  between = List.filled_by(99, at => first + at + 1)
  filled =
    [first] + between.filter(beat => rng.chance(rates[beat.floor_mod(rates.size)])) + [first + 100]
  expect jobs_of(filled) == slow_jobs_of(filled)
}

test "a phase that a stronger rhythm fills is neither a job nor empty" {
  all = List.filled_by(60, beat => beat)
  own = all.filter(beat => beat % 3 != 1)
  expect jobs_of(own) == [(3, 0), (3, 2)]
  expect jobs_of(own, lent: all.filter(beat => beat % 3 == 1)) == []
}
