// A job that's moved keeps its period in each spell. A schedule can be tilted to cut across two of
// them, and so hold more events than the job's own. Its events give it away: they drift from its
// beats at one rate in every spell, and jump in between.

import math
import ./clock { clock_blur }
import ./fit { Fit, is_measured, measure }
import ./line { Line, Point, Slopes, least_squares }
import ./nearby { clustered_hits, guides }
import ./numbers { high_median }
import ./runs { groups }
import ./schedule { Hit, Schedule }
import ./search { Search, is_in_range }
import ./spells { spell_factor, spell_size }
import ./stream { Stream }
import ./tuning { corrected, enclosing, to_points }

// Returns the fit of a job's longest segment, if this one is tilted against the job's own period.
pub fn straightened(fit: Fit, stream: Stream) -> Fit? {
  proved require is_in_range(fit.schedule, stream.search)
  claim if result is some(own) { is_measured(own, stream) }

  // Rounding, or a coarse clock, can make jumps this large without any move.
  blur = F64(clock_blur(stream.search) + 1)
  segments = try segments_along(fit.schedule, stream, blur)
  if not segments.are_tilted(blur) { return none }

  // Moves that one schedule holds, again and again, are the job's way of keeping to it.
  if segments.moves() >= 3
      and holds(fit.schedule, segments.hits(), stream.search)
      and not leaves_many(fit, stream) {
    return none
  }

  // The tilted schedule may only have been near a part of each spell.
  whole = try segments_along(segments.level(stream.search), stream, blur)
  own = try measure(whole.best_schedule(stream.search), stream)

  // If there's no move in sight, the tilt gained nothing unfairly.
  if segments.moves() > 0 or own.score > fit.score { own } else { none }
}

// Whether over a tenth of the events near a fit's beats are off them. If each beat has several, a
// tilted schedule can pass from one to the next and never miss.
fn leaves_many(fit: Fit, stream: Stream) -> Bool {
  9 * clustered_hits(fit.schedule, stream).size > 10 * fit.on_beat.size
}

// The segments near a schedule's beats, the drift that they share, and the largest jump that's
// still only jitter. At least one of them is as long as a spell.
type Segments { schedule: Schedule, all: List<Segment>, slope: F64, limit: F64 } where all.size > 0
  claim every segment in @all { @schedule.has_hits(segment.hits) }

// What a schedule sees of one of a job's spells, which may be just a glimpse. It ends at a gap, as
// a spell does, and also where the events jump.
type Segment { hits: List<Hit>, points: List<Point> }
  where hits.size >= glimpse and points.size >= glimpse

const glimpse = 5

fn segments_along(schedule: Schedule, stream: Stream, blur: F64) -> Segments? {
  runs = groups(guides(schedule, stream), spell_factor)
  steps = runs.flat_map(run => steps_of(to_points(schedule, run)))
  drift = try high_median(steps.map(step => step.rise / step.beats))

  // Nearly every step of an ordinary job is within five times the median one.
  limit = max(5.0 * try high_median(steps.map(step => step.jump(drift).abs())), blur)

  var all = List<Segment>()
  for run in runs {
    points = to_points(schedule, run)
    var start = 0
    for end in 1..points.size + 1 {
      if end < points.size and Step(points[end - 1], points[end]).jump(drift).abs() <= limit {
        continue
      }

      if end - start >= glimpse {
        all.push(Segment { hits: copy run[start..end], points: copy points[start..end] })
      }

      start = end
    }
  }

  if not all.any(segment => segment.points.size >= spell_size) { return none }

  centered = all.flat_map(segment => segment.centered())
  slope = math.sum_of(centered, each => each.beats * each.rise) / leverage(centered)
  Segments { schedule, all, slope, limit }
}

// How far one point is from another.
data Step { beats: F64, rise: F64 }

fn Step.new(from: Point, to: Point) -> Step {
  Step { beats: F64(to.beat - from.beat), rise: to.offset - from.offset }
}

fn Step.jump(self, slope: F64) -> F64 { @rise - slope * @beats }

fn steps_of(points: [Point]) -> List<Step> {
  List.filled_by(max(points.size - 1, 0), at => Step(points[at], points[at + 1]))
}

fn mean_square(steps: [Step], slope: F64) -> F64 {
  math.sum_of(steps, step => step.jump(slope).powi(2)) / F64(steps.size)
}

fn leverage(steps: [Step]) -> F64 { math.sum_of(steps, step => step.beats.powi(2)) }

// The step to each point from the segment's center.
fn Segment.centered(self) -> List<Step> {
  steps = @points.map(point => Step(@points[0], point))
  beats = math.sum_of(steps, step => step.beats) / F64(steps.size)
  rise = math.sum_of(steps, step => step.rise) / F64(steps.size)
  steps.map(step => Step { beats: step.beats - beats, rise: step.rise - rise })
}

fn Segments.longest(self) -> Segment { @all.max_by(segment => segment.points.size) else never }
fn Segments.hits(self) -> List<Hit> { @all.flat_map(segment => segment.hits) }

// Whether the drift is too steady and too large to be put down to jitter, or to the clock.
fn Segments.are_tilted(self, blur: F64) -> Bool {
  centered = @all.flat_map(segment => segment.centered())
  scatter = mean_square(centered, @slope)

  // Jitter varies twice as much from one event to the next as it does from a line. A job that
  // wanders varies less, and its drift says little.
  is_steady =
    scatter <= mean_square(@all.flat_map(segment => steps_of(segment.points)), @slope) + 1.0
  is_steady
    and @slope.abs() > 5.0 * (scatter / leverage(centered)).sqrt()
    and @slope.abs() * F64(@longest().points.size) > blur
}

// How often one segment is out of step with the next.
fn Segments.moves(self) -> Size {
  middles = @all.map(segment => @line_through(segment.points).through)
  steps_of(middles).count(step => step.jump(@slope).abs() > @limit)
}

fn Segments.line_through(self, points: [Point]) -> Line {
  require points.size >= 2

  least_squares(points, Slopes { low: @slope, high: @slope })
}

// The schedule that has the segments' own period, and the longest one's phase.
fn Segments.level(self, search: Search) -> Schedule {
  claim is_in_range(result, search)

  corrected(@schedule, @line_through(to_points(@schedule, @longest().hits)), search)
}

// After a small move, a phase in between holds every segment. Otherwise it's to hold the longest.
fn Segments.best_schedule(self, search: Search) -> Schedule {
  claim is_in_range(result, search)

  level = @level(search)
  (all, longest) = (@hits(), @longest().hits)
  options = [level]
    + enclosing(level, rehit(level, all), search).first_items(1)
    + enclosing(level, rehit(level, longest), search)
  options.first_where(each => holds(each, all, search))
    else options.first_where(each => holds(each, longest, search))
    else level
}

fn rehit(schedule: Schedule, hits: [Hit]) -> List<Hit> {
  claim schedule.has_hits(result)

  schedule.hits(hits.map(hit => hit.time), schedule.widest_reach())
}

fn holds(schedule: Schedule, hits: [Hit], search: Search) -> Bool {
  proved require is_in_range(schedule, search)

  hits.all(hit => schedule.hit(hit.time, search.tolerance) is not none)
}
