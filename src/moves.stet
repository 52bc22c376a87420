// A job that's moved keeps its period in each spell. A schedule can be tilted to cut across two of
// them, and so hold more events than the job's own. Its events give it away: they drift from its
// beats at one rate in every spell, and jump in between.

import math
import ./clock { clock_blur }
import ./fit { Fit, is_measured, measure }
import ./line { Line, Point, Slopes, least_squares }
import ./nearby { clustered_hits, guides }
import ./numbers { high_median }
import ./runs { groups, spell_factor, spell_size }
import ./schedule { Hit, Schedule }
import ./search { Search, is_in_range }
import ./stream { Stream }
import ./tuning { corrected, enclosing, to_points }

// Returns the fit of a job's longest spell, if this one is tilted against the job's own period.
pub fn straightened(fit: Fit, stream: Stream) -> Fit? {
  proved require is_in_range(fit.schedule, stream.search)
  claim if result is some(own) { is_measured(own, stream) }

  // Rounding, or a coarse clock, can make jumps this large without any move.
  blur = F64(clock_blur(stream.search) + 1)
  spells = try spells_along(fit.schedule, stream, blur)
  if not spells.are_tilted(blur) { return none }

  // Moves that one schedule holds, again and again, are the job's way of keeping to it.
  if spells.moves() >= 3
      and holds(fit.schedule, spells.hits(), stream.search)
      and not leaves_many(fit, stream) {
    return none
  }

  // The tilted schedule may only have been near a part of each spell.
  whole = try spells_along(spells.level(stream.search), stream, blur)
  own = try measure(whole.best_schedule(stream.search), stream)

  // If there's no move in sight, the tilt gained nothing unfairly.
  if spells.moves() > 0 or own.score > fit.score { own } else { none }
}

// Whether over a tenth of the events near a fit's beats are off them. If each beat has several, a
// tilted schedule can pass from one to the next and never miss.
fn leaves_many(fit: Fit, stream: Stream) -> Bool {
  9 * clustered_hits(fit.schedule, stream).size > 10 * fit.on_beat.size
}

// The steady spells near a schedule's beats, the drift that they share, and the largest jump that's
// still only jitter. One of them is long, and of the others there may be just a glimpse.
type Spells { schedule: Schedule, all: List<Spell>, slope: F64, limit: F64 } where all.size > 0
  claim every spell in @all { @schedule.has_hits(spell.hits) }

type Spell { hits: List<Hit>, points: List<Point> }
  where hits.size >= glimpse and points.size >= glimpse

const glimpse = 5

fn spells_along(schedule: Schedule, stream: Stream, blur: F64) -> Spells? {
  runs = groups(guides(schedule, stream), spell_factor)
  steps = runs.flat_map(run => steps_of(to_points(schedule, run)))
  drift = try high_median(steps.map(step => step.rise / step.beats))

  // Nearly every step of an ordinary job is within five times the median one.
  limit = max(5.0 * try high_median(steps.map(step => step.jump(drift).abs())), blur)

  var all = List<Spell>()
  for run in runs {
    points = to_points(schedule, run)
    var start = 0
    for end in 1..points.size + 1 {
      if end < points.size and Step(points[end - 1], points[end]).jump(drift).abs() <= limit {
        continue
      }

      if end - start >= glimpse {
        all.push(Spell { hits: copy run[start..end], points: copy points[start..end] })
      }

      start = end
    }
  }

  if not all.any(spell => spell.points.size >= spell_size) { return none }

  centered = all.flat_map(spell => spell.centered())
  slope = math.sum_of(centered, each => each.beats * each.rise) / leverage(centered)
  Spells { schedule, all, slope, limit }
}

// How far one point is from another.
data Step { beats: F64, rise: F64 }

fn Step.new(from: Point, to: Point) -> Step {
  Step { beats: F64(to.beat - from.beat), rise: to.offset - from.offset }
}

fn Step.jump(self, slope: F64) -> F64 { @rise - slope * @beats }

fn steps_of(points: [Point]) -> List<Step> {
  List.filled_by(max(points.size - 1, 0), at => Step(points[at], points[at + 1]))
}

fn mean_square(steps: [Step], slope: F64) -> F64 {
  math.sum_of(steps, step => step.jump(slope).powi(2)) / F64(steps.size)
}

fn leverage(steps: [Step]) -> F64 { math.sum_of(steps, step => step.beats.powi(2)) }

// The step to each point from the spell's center.
fn Spell.centered(self) -> List<Step> {
  steps = @points.map(point => Step(@points[0], point))
  beats = math.sum_of(steps, step => step.beats) / F64(steps.size)
  rise = math.sum_of(steps, step => step.rise) / F64(steps.size)
  steps.map(step => Step { beats: step.beats - beats, rise: step.rise - rise })
}

fn Spells.longest(self) -> Spell { @all.max_by(spell => spell.points.size) else never }
fn Spells.hits(self) -> List<Hit> { @all.flat_map(spell => spell.hits) }

// Whether the drift is too steady and too large to be put down to jitter, or to the clock.
fn Spells.are_tilted(self, blur: F64) -> Bool {
  centered = @all.flat_map(spell => spell.centered())
  scatter = mean_square(centered, @slope)

  // Jitter varies twice as much from one event to the next as it does from a line. A job that
  // wanders varies less, and its drift says little.
  is_steady = scatter <= mean_square(@all.flat_map(spell => steps_of(spell.points)), @slope) + 1.0
  is_steady
    and @slope.abs() > 5.0 * (scatter / leverage(centered)).sqrt()
    and @slope.abs() * F64(@longest().points.size) > blur
}

// How often one spell is out of step with the next.
fn Spells.moves(self) -> Size {
  middles = @all.map(spell => @line_through(spell.points).through)
  steps_of(middles).count(step => step.jump(@slope).abs() > @limit)
}

fn Spells.line_through(self, points: [Point]) -> Line {
  require points.size >= 2

  least_squares(points, Slopes { low: @slope, high: @slope })
}

// The schedule that has the spells' own period, and the longest one's phase.
fn Spells.level(self, search: Search) -> Schedule {
  claim is_in_range(result, search)

  corrected(@schedule, @line_through(to_points(@schedule, @longest().hits)), search)
}

// After a small move, a phase in between holds every spell. Otherwise it's to hold the longest.
fn Spells.best_schedule(self, search: Search) -> Schedule {
  claim is_in_range(result, search)

  level = @level(search)
  (all, longest) = (@hits(), @longest().hits)
  options = [level]
    + enclosing(level, rehit(level, all), search).first_items(1)
    + enclosing(level, rehit(level, longest), search)
  options.first_where(each => holds(each, all, search))
    else options.first_where(each => holds(each, longest, search))
    else level
}

fn rehit(schedule: Schedule, hits: [Hit]) -> List<Hit> {
  claim schedule.has_hits(result)

  schedule.hits(hits.map(hit => hit.time), schedule.widest_reach())
}

fn holds(schedule: Schedule, hits: [Hit], search: Search) -> Bool {
  proved require is_in_range(schedule, search)

  hits.all(hit => schedule.hit(hit.time, search.tolerance) is not none)
}
