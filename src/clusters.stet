// A job may have several events on each beat, as when it runs on several hosts. Scores and tuning
// only go by the closest, so the schedule that wins may hug some of them and leave the others out.

import ./chance { Chance }
import ./fit { Fit, is_measured, measure_all }
import ./nearby { clustered_hits }
import ./numbers { densest }
import ./odds { beyond_luck }
import ./schedule { Hit, Schedule }
import ./search { is_in_range }
import ./stream { Stream }
import ./tuning { averaged, enclosing }

// Returns a fit that takes in the events which this one leaves beside its beats. It's none if those
// may be strays, or if they're too far apart to be one job's.
pub fn gathered(fit: Fit, stream: Stream) -> Fit? {
  proved require is_in_range(fit.schedule, stream.search)
  claim if result is some(wider) { is_measured(wider, stream) }

  near = clustered_hits(fit.schedule, stream)
  held = near.count(hit => hit.offset.abs() <= stream.search.tolerance)
  if held == near.size or not has_clusters(fit.schedule, near, stream.times.size, stream.chance) {
    return none
  }

  fits = measure_all(proposals(fit.schedule, near, stream), stream)
  wider = try fits.max_by(each => each.on_beat.size)
  if wider.on_beat.size <= held { return none }

  // A few may be late runs. Any more that aren't strays are another job's.
  left_out = near.count(hit => wider.schedule.hit(hit.time, stream.search.tolerance) is none)
  if 20 * left_out > near.size and are_related(fit.schedule, left_out, near.size, stream.chance) {
    return none
  }

  // The tighter schedule is still the evidence that there's a rhythm.
  Fit { ..wider, score: fit.score }
}

// Whether a job has several events to a beat. Another job that crosses it now and then looks the
// same, but only on a few beats, and it has more events elsewhere.
fn has_clusters(schedule: Schedule, near: [Hit], events: Size, chance: Chance) -> Bool {
  beats = near.chunks_by(hit => hit.beat)
  clusters = beats.count(hits => hits.size > 1)
  (5 * clusters > 2 * beats.size or clusters > events - near.size)
    and are_related(schedule, clusters, near.size, chance)
}

// Whether `count` of the events near a schedule's beats are too many to be strays.
fn are_related(schedule: Schedule, count: Size, near: Size, chance: Chance) -> Bool {
  require count <= near

  count > 1 and chance.score_of_rest(schedule, count, near - count, spread: 2.0) >= beyond_luck
}

// One stray can spoil a schedule that has to hold every event, so less and less of each cluster's
// fringe is taken.
fn proposals(schedule: Schedule, near: [Hit], stream: Stream) -> List<Schedule> {
  proved require schedule.has_hits(near)
  claim every proposal in result { is_in_range(proposal, stream.search) }

  middle = averaged(schedule, near, stream.search) else return []
  hits = clustered_hits(middle, stream)
  offsets = hits.map(hit => Int(hit.offset))

  var all = List<Schedule>()
  for halvings in 0..=stream.search.tolerance.bit_width() + 1 {
    fringe = (2 * stream.search.tolerance) >> halvings
    (low, high) = densest(offsets, 2 * stream.search.tolerance + fringe) else break
    all.append(enclosing(middle, hits.filter(hit => low <= hit.offset <= high), stream.search))
  }

  all
}
