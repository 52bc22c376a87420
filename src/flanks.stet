// Unrelated events may keep hours. A beat that's inside those hours is filled more often than the
// stream as a whole would suggest, but so is the time beside it. A job has no such flanks.

import math
import ./runs { median, spell_size }
import ./schedule { Reach, Schedule }
import ./ticks { Time }

// A side is judged by its median slot, so a few slots of retries or late runs don't make a crowd.
pub const slots_per_side = 7

// The time beside a schedule's beats, cut into slots of one width. A beat may be at the start or
// the end of the hours, so the sides are kept apart.
pub type Flanks { sides: List<List<Slot>>, width: F64 }

// A short period can have beats at both ends of the hours. `inward` is whichever side of each beat
// faces the nearer events, going by those that are beyond the slots.
type Side = early | late | inward

// An event in a slot, and how long after the previous event it came.
data Neighbor { beat: Int, side: Side, slot: Int, gap: F64 }

type Slot { gaps: List<F64> }

// `beats` is the number of beats that the times span.
pub fn Flanks.new(schedule: Schedule, times: [Time], beats: Int, width: F64) -> Flanks {
  // A short cycle has room for fewer.
  count = ((schedule.period_in_ticks() / width - 1.0) / 2.0).to_int_clamped(0, slots_per_side)
  reach = ((F64(count) + 0.5) * width).to_int_clamped(0, schedule.widest_reach())

  by_slot = neighbors(schedule, times, reach, width).group_by(each => (each.side, each.slot))
  sides = Side.all[..].map(side => List.filled_by(count, slot => {
    events = by_slot.get((side, slot + 1)) else []
    Slot { gaps: if are_jobs(events, beats) { [] } else { events.map(each => each.gap) } }
  }))

  Flanks { sides, width }
}

// Slot 0 is around the beat itself.
fn neighbors(schedule: Schedule, times: [Time], reach: Int, width: F64) -> List<Neighbor> {
  require 0 <= reach <= schedule.widest_reach()

  var found = List<Neighbor>()
  hits = schedule.hits(times, reach)
  for at, hit in hits {
    slot = (F64(hit.offset.abs()) / width).round().to_int_clamped(0, slots_per_side + 1)
    if slot == 0 { continue }

    side: Side = if hit.offset < 0 { :early } else { :late }
    gap = if at == 0 { width } else { F64(Int(hit.time) - hits[at - 1].time) }
    neighbor = Neighbor { beat: hit.beat, side, slot, gap }
    found.push(neighbor)
    if side == nearer_side(times, i128(hit.time) - hit.offset, reach) {
      found.push(Neighbor { ..neighbor, side: :inward })
    }
  }

  found
}

// The side that has the nearest event of those that are over `reach` from a beat.
fn nearer_side(times: [Time], due: i128, reach: Reach) -> Side {
  proved require due.abs() <= 1 << 64

  before = times.get(times.partition_point(time => time < due - reach) - 1) else return :late
  after = times.get(times.partition_point(time => time <= due + reach)) else return :early
  if due - before < after - due { :early } else { :late }
}

// A busy timetable is no crowd, even if it only lasts for a spell. Its slots have the same number of
// events on over two beats in three, where random events manage little over one in three.
fn are_jobs(events: [Neighbor], beats: Int) -> Bool {
  if events.is_empty() { return false }

  counts = events.chunks_by(each => each.beat).map(chunk => chunk.size)
  usual = median(counts)
  lasted = max(i128(events[events.size - 1].beat) - events[0].beat + 1, i128(min(beats, spell_size)))
  3 * i128(counts.count(count => count == usual)) > 2 * lasted
}

// How many of the beats would be filled if they were moved into a typical slot of the busiest side,
// and took in this many ticks.
pub fn Flanks.filled(self, window: F64) -> F64 {
  var most = 0.0
  for side in @sides {
    covered = side.map(slot => math.sum_of(slot.gaps, gap => min(gap, window)))
    if not side.is_empty() {
      most = max(most, covered.sorted_by(ticks => ticks)[side.size / 2])
    }
  }

  most / @width
}
