// Finds the beats that a rhythm missed. A silence can hold any number of them, so they're kept as
// runs, and never visited one by one.

import ./fit { Fit }
import ./schedule { fine_bits }
import ./search { Tolerance }
import ./ticks { Time }

// Unbroken missed beats: when the first of them was due, and how many there were.
pub data MissedRun { first_due: Int, count: Int }

// Returns the runs from a fit's first beat up to the beat `next`, oldest first.
pub fn missed_runs(fit: Fit, next: Int) -> List<MissedRun> {
  var runs = List<MissedRun>()
  for at, hit in fit.filled {
    end = fit.filled.get(at + 1)?.beat else next
    first = hit.beat + 1
    if first < end {
      runs.push(MissedRun { first_due: fit.schedule.time_of(first), count: end - first })
    }
  }

  runs
}

// An event this many tolerances from a missed beat may be that beat's own, late or early.
pub const late_tolerances = 3

// Whether an event is that near a beat which has no event, and comes after the fit's first.
pub fn is_late_run(fit: Fit, time: Time, tolerance: Tolerance) -> Bool {
  // The reach is under a cycle and a half, so it takes in at most two beats on each side.
  next = fit.schedule.first_beat_from(time)
  [next - 2, next - 1, next, next + 1].any(beat => {
    distance = ((fit.schedule.fine_time_of(beat) >> fine_bits) - time).abs()
    distance <= late_tolerances * tolerance and beat > fit.first_beat() and not fit.fills(beat)
  })
}
