// Finds the beats that a rhythm missed. A silence can hold any number of them, so they're kept as
// runs, and never visited one by one.

import ./fit { Fit }

// Unbroken missed beats: when the first of them was due, and how many there were.
pub data MissedRun { first_due: Int, count: Int }

// Returns the runs from a fit's first beat up to the beat `next`, oldest first.
pub fn missed_runs(fit: Fit, next: Int) -> List<MissedRun> {
  var runs = List<MissedRun>()
  for at, hit in fit.filled {
    end = fit.filled.get(at + 1)?.beat else next
    first = hit.beat + 1
    if first < end {
      runs.push(MissedRun { first_due: fit.schedule.time_of(first), count: end - first })
    }
  }

  runs
}
