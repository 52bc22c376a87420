// Gathers the events near a schedule's beats. While a schedule is being tuned, some that belong to
// it are further off than the tolerance.

import ./runs { without_stragglers }
import ./schedule { Hit, Reach, Schedule, closest_to_each_beat }
import ./search { Search }
import ./stream { Stream }

// An event and a line through two others can each be off by the tolerance.
pub fn tuning_reach(search: Search) -> Int { 2 * search.tolerance + 1 }

// The same, but never so far that an event would be near two of this schedule's beats.
pub fn reach_around(schedule: Schedule, search: Search) -> Reach {
  min(tuning_reach(search), schedule.widest_reach())
}

pub fn near_the_beats(schedule: Schedule, stream: Stream) -> List<Hit> {
  claim schedule.has_hits(result)

  schedule.hits(stream.times, reach_around(schedule, stream.search))
}

// The events that a schedule is tuned to, which are the closest to each beat.
pub fn guides(schedule: Schedule, stream: Stream) -> List<Hit> {
  claim schedule.has_hits(result)

  guides_among(closest_to_each_beat(near_the_beats(schedule, stream)), schedule, stream)
}

// Leaves out the stragglers, but for one at the end of the stream.
pub fn guides_among(hits: [Hit], schedule: Schedule, stream: Stream) -> List<Hit> {
  claim every hit in result { hits.has(hit) }

  without_stragglers(hits, schedule.first_beat_from(stream.last()))
}

// Every event near a beat, and not just the closest. Stragglers are left out here too, but for
// those at the end of these events, however long the stream goes on after them.
pub fn clustered_hits(schedule: Schedule, stream: Stream) -> List<Hit> {
  claim schedule.has_hits(result)

  hits = near_the_beats(schedule, stream)
  without_stragglers(hits, (hits.last() else return []).beat)
}
