// Unrelated events may keep hours. A beat that's inside those hours is filled more often than the
// stream as a whole would suggest, but so is the time beside it. A job has no such flanks.

import math
import ./numbers { high_median, low_median }
import ./schedule { Reach, Schedule }
import ./spells { spell_size }
import ./ticks { Time }

// A side is judged by its median slot, so a few slots of retries or late runs don't make a crowd.
pub const slots_per_side = 7

// The time beside a schedule's beats, cut into slots of one width. A beat may be at the start or
// the end of the hours, so the sides are kept apart.
pub type Flanks { sides: List<List<Slot>>, width: F64 }

// A short period can have beats at both ends of the hours. `inward` is whichever side of each beat
// faces the nearer events, going by those that are beyond the slots.
type Side = early | late | inward

// An event in a slot, and how long after the previous event it came.
data Neighbor { beat: Int, side: Side, slot: Int, gap: F64 }

type Slot { gaps: List<F64> }

// `beats` is the number of beats that the times span.
pub fn Flanks.new(schedule: Schedule, times: [Time], beats: Int, width: F64) -> Flanks {
  // A short cycle has room for fewer.
  count = ((schedule.period_in_ticks() / width - 1.0) / 2.0).to_int_clamped(0, slots_per_side)
  reach = ((F64(count) + 0.5) * width).to_int_clamped(0, schedule.widest_reach())

  by_slot = neighbors(schedule, times, reach, width).group_by(each => (each.side, each.slot))
  sides = Side.all[..].map(side => List.filled_by(count, slot => {
    events = by_slot.get((side, slot + 1)) else []
    Slot { gaps: if are_jobs(events, beats) { [] } else { events.map(each => each.gap) } }
  }))

  Flanks { sides, width }
}

// Returns the events that are at most `reach` from a beat, but not in slot 0, which is the beat's
// own.
fn neighbors(schedule: Schedule, times: [Time], reach: Reach, width: F64) -> List<Neighbor> {
  var found = List<Neighbor>(), next = 0
  while next < times.size {
    decreases times.size - next

    beat = schedule.first_beat_from(times[next] - reach)
    due = schedule.time_of(beat)
    from = next + (times[next..].find_where(time => time >= due - reach) else break)
    next = from + (times[from..].find_where(time => time > due + reach) else times.size - from)

    inward = nearer_side(due, times.get(from - 1), times.get(next))
    for at in from..next {
      slot =
        (F64(i128(times[at]) - due).abs() / width).round().to_int_clamped(0, slots_per_side + 1)
      if slot == 0 { continue }

      side: Side = if times[at] < due { :early } else { :late }
      gap = if at == 0 { width } else { F64(Int(times[at]) - times[at - 1]) }
      found.push(Neighbor { beat, side, slot, gap })
      if side == inward { found.push(Neighbor { beat, side: :inward, slot, gap }) }
    }
  }

  found
}

fn nearer_side(due: Int, before: Time?, after: Time?) -> Side {
  earlier = before else return :late
  later = after else return :early
  if i128(due) - earlier < i128(later) - due { :early } else { :late }
}

// A busy timetable is no crowd, even if it only lasts for a spell. Its slots have the same number
// of events on over two beats in three, where random events manage little over one in three.
fn are_jobs(events: [Neighbor], beats: Int) -> Bool {
  if events.is_empty() { return false }

  counts = events.chunks_by(each => each.beat).map(chunk => chunk.size)
  typical_count = low_median(counts)
  lasted =
    max(i128(events[events.size - 1].beat) - events[0].beat + 1, i128(min(beats, spell_size)))
  3 * i128(counts.count(count => count == typical_count)) > 2 * lasted
}

// How many of the beats would be filled if they were moved into a typical slot of the busiest side,
// and took in this many `ticks`.
pub fn Flanks.filled(self, ticks: F64) -> F64 {
  var most = 0.0
  for side in @sides {
    covered = side.map(slot => math.sum_of(slot.gaps, gap => min(gap, ticks)))
    if high_median(covered) is some(typical) { most = max(most, typical) }
  }

  most / @width
}
