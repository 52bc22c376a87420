// A zone is the ticks around each beat in which an event counts. The widest reaches as far as the
// tolerance, and narrower ones give credit to events that cluster more tightly than they had to.

import ./clock { Grain, clock_blur }
import ./odds { surprise }
import ./schedule { Hit, max_beat }
import ./search { Search }

// The ticks within `reach` of a beat. `coverage` is the chance that an event is among them when the
// beat is placed at random.
pub data Zone { reach: Int, width: F64, coverage: F64 }

// Returns the zones for events that have these gaps and this span, widest first.
pub fn zones_of(gaps: [Int], span: Int, grain: Grain, search: Search) -> List<Zone> {
  claim result.size > 0

  var zones = List<Zone>()
  for halvings in 0..=search.tolerance.bit_width() {
    reach = search.tolerance >> halvings
    width = max((2 * reach + 1).round_up(grain), 2 * reach + clock_blur(search))
    covered = F64(gaps.sum(gap => i128(min(gap, width)))) + F64(width)
    zones.push(Zone { reach, width: F64(width), coverage: covered / (F64(span) + F64(width)) })
  }

  zones
}

// How surprising it is that so many of some beats were filled, in each zone that has any hit.
pub fn surprises(hits: [Hit], beats: Int, zones: [Zone]) -> List<F64> {
  require beats >= -2 * max_beat

  var all = List<F64>()
  for zone in zones {
    filled = hits.count(hit => hit.offset.abs() <= zone.reach)
    if filled == 0 { break }
    all.push(surprise(filled, beats, zone.coverage))
  }

  all
}
