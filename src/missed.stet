// Finds the beats that a rhythm missed. A silence can hold any number of them, so they're kept as
// runs, and never visited one by one.

import ./fit { Fit, are_rising }
import ./schedule { Schedule, closest_to_each_beat, fine_bits, has_beat, max_beat }
import ./search { Tolerance }
import ./spells { longest_spell }
import ./ticks { Time }

// Unbroken missed beats: when the first of them was due, and how many there were.
pub data MissedRun { first_due: Int, count: Int }

// The beat isn't before the run's first, and the one that's `count` beats earlier is.
pub spec fn is_in_run(beat: Int, run: MissedRun, schedule: Schedule) -> Bool {
  schedule.due(beat - run.count) < run.first_due <= schedule.due(beat)
}

// Returns the runs from a fit's first beat up to the beat `next`, oldest first.
pub fn missed_runs(fit: Fit, next: Int) -> List<MissedRun> {
  proved require are_rising(fit.filled) and fit.schedule.has_hits(fit.filled)
  proved require fit.last_beat() < next <= max_beat + 1
    and fit.schedule.due(next) <= Int.max_value()
  claim every beat: Int {
    result.any(run => is_in_run(beat, run, fit.schedule))
      == (fit.first_beat() <= beat < next and not has_beat(fit.filled, beat))
  }

  var runs = List<MissedRun>()
  for at, hit in fit.filled {
    invariant every beat: Int {
      runs.any(run => is_in_run(beat, run, fit.schedule))
        == (fit.first_beat() <= beat < (fit.filled.get(at)?.beat else next)
          and not has_beat(fit.filled, beat))
    }

    end = fit.filled.get(at + 1)?.beat else next
    if hit.beat + 1 < end { runs.push(run_of(fit.schedule, hit.beat + 1, end)) }
  }

  runs
}

fn run_of(schedule: Schedule, first: Int, end: Int) -> MissedRun {
  proved require -max_beat <= first < end <= max_beat + 1
  proved require Int.min_value() <= schedule.due(first) <= Int.max_value()
  claim every beat: Int { is_in_run(beat, result, schedule) == (first <= beat < end) }

  MissedRun { first_due: schedule.time_of(first), count: end - first }
}

// An event this many tolerances from a missed beat may be that beat's own, late or early.
pub const late_tolerances = 3

// Returns the events that may be a fit's own, late or early. A long spell of them, with no filled
// beat in between, is the job at a new time.
pub fn late_runs(fit: Fit, times: [Time], tolerance: Tolerance) -> Set<Time> {
  near = times.filter(time => is_near_a_missed_beat(fit, time, tolerance))

  var late = Set<Time>()
  for streak in near.chunks_by(time => fit.filled.partition_point(hit => hit.time < time)) {
    hits = closest_to_each_beat(fit.schedule.hits(streak, fit.schedule.widest_reach()))
    if longest_spell(hits) is none { late.extend(streak) }
  }

  late
}

// Only the beats after the fit's first count.
fn is_near_a_missed_beat(fit: Fit, time: Time, tolerance: Tolerance) -> Bool {
  // The reach is under a cycle and a half, so it takes in at most two beats on each side.
  next = fit.schedule.first_beat_from(time)
  [next - 2, next - 1, next, next + 1].any(beat => {
    distance = ((fit.schedule.fine_time_of(beat) >> fine_bits) - time).abs()
    distance <= late_tolerances * tolerance and beat > fit.first_beat() and not fit.fills(beat)
  })
}
