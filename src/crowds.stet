// A beat that's inside a crowd of unrelated events is easier to fill than the stream as a whole
// would suggest. Its flanks say how much easier.

import ./flanks { Flanks, slots_per_side }
import ./odds { beyond_luck }
import ./schedule { Schedule }
import ./ticks { Time }
import ./zones { Zone }

// A thin crowd leaves most slots empty, and may only show in slots that are this many
// times as wide.
const thin_crowd_scale = 4.0

// A thin crowd can't fill this share of a schedule's beats. A young timetable can, and in the wider
// slots its other jobs would look like a crowd.
const beyond_a_thin_crowd = 0.75

// Returns the zones as they are at a schedule's beats. The times span `beats` of those, of which
// `filled` have an event.
pub fn allowing_for_crowds(
  zones: [Zone],
  schedule: Schedule,
  times: [Time],
  beats: Int,
  filled: Size,
) -> List<Zone> {
  require zones.size > 0
  claim result.size == zones.size

  widest = zones[0]
  expected = F64(beats) * widest.coverage
  may_be_thin = expected < 1.0 and F64(filled) < beyond_a_thin_crowd * F64(beats)

  var crowded = copy zones
  for scale in [1.0, thin_crowd_scale].first_items(if may_be_thin { 2 } else { 1 }) {
    flanks = Flanks(schedule, times, beats, scale * widest.width)
    slots = scale * F64(slots_per_side)
    if not is_crowd(slots * flanks.filled(widest.width), slots * expected) { continue }

    for edit zone in crowded {
      zone.coverage = max(zone.coverage, flanks.filled(zone.width) / F64(beats))
    }
  }

  crowded
}

// Whether so many events are beyond luck, by Chernoff's bound.
fn is_crowd(found: F64, expected: F64) -> Bool {
  found > expected and found * (found / expected).ln() - found + expected >= beyond_luck
}
