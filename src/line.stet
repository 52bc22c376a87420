// Fits straight lines to how early or late events are. If that grows from beat to beat, the period
// is wrong by the line's slope.

import math

// The distance between any two of these fits in an Int.
pub type Position = Int where -(1 << 62) < it < 1 << 62

pub data Point { beat: Position, offset: F64 }

// A line is held by one of its points near the data, so that far-off beats cost no precision.
pub data Line { through: Point, slope: F64 }

// The slopes that a line may have.
pub data Slopes { low: F64, high: F64 }

spec fn has_beat(points: [Point], beat: Int) -> Bool {
  any point in points { point.beat == beat }
}

fn Line.miss(self, point: Point) -> F64 {
  point.offset - @through.offset - @slope * F64(point.beat - @through.beat)
}

// A consensus looks at no more than this, so its cost doesn't grow with the stream.
const sampled_beats = 128
const points_per_beat = 4
const anchor_count = 32

// Returns the line through two points that passes closest to a point on the most beats. A point
// that it misses by more than `reach` has no pull on it. The points are in order of their beats.
pub fn consensus(points: [Point], reach: F64, slopes: Slopes) -> Line? {
  claim if result is some(line) { has_beat(points, line.through.beat) }

  beats = spread(points.chunks_by(point => point.beat), sampled_beats)
    .map(beat => spread(beat, points_per_beat))
  anchors = spread(beats.flat_map(beat => beat), anchor_count)

  prove every beat in beats {
    every point in beat { has_beat(points, point.beat) }
  }

  var lines = List<Line>()
  for at, from in anchors {
    invariant every line in lines { has_beat(points, line.through.beat) }

    for to in anchors[at + 1..] {
      if to.beat == from.beat { continue }
      slope = (to.offset - from.offset) / F64(to.beat - from.beat)
      lines.push(Line { through: from, slope: slope.clamp(slopes.low, slopes.high) })
    }
  }

  lines.min_by(line => loss(line, beats, reach))
}

// The most cycles that a bridge tries adding or removing between its pivot and a point.
const max_slip = 64

// Returns the line through `pivot` that comes within `reach` of the most points, and of those the
// most level. A far point may really be some whole cycles before or after the beat that it's given,
// so it votes for a range of slopes for each beat that it could be on.
pub fn bridge(points: [Point], pivot: Position, period: F64, reach: F64, slopes: Slopes) -> Line {
  claim result.through.beat == pivot

  // Each edge is a slope, and whether a range opens or closes there.
  var edges = List<(F64, Bool)>()
  for point in spread(points, sampled_beats) {
    // A larger slip would mean another period altogether, which has a lead of its own.
    limit = min((point.beat - pivot).abs() / 4, max_slip)
    for slip in -limit..=limit {
      cycles = F64(point.beat - pivot) + F64(slip)
      slope = (point.offset - F64(slip) * period) / cycles
      low = max(slope - reach / cycles.abs(), slopes.low)
      high = min(slope + reach / cycles.abs(), slopes.high)
      if cycles != 0.0 and low < high { edges.extend([(low, true), (high, false)]) }
    }
  }

  edges.sort_by(edge => edge.0)
  var best = 0.0, most = 0, votes = 0
  for at in 1..edges.size {
    (from, opens) = edges[at - 1]
    votes += if opens { 1 } else { -1 }
    to = edges[at].0
    slope = if from <= 0.0 <= to { 0.0 } else { (from + to) / 2.0 }
    if (votes, -slope.abs()) > (most, -best.abs()) { (most, best) = (votes, slope) }
  }

  Line { through: Point { beat: pivot, offset: 0.0 }, slope: best }
}

// The square root favors a line that's exact for most beats over one that bends toward a stray.
fn loss(line: Line, beats: [List<Point>], reach: F64) -> F64 {
  var total = 0.0
  for beat in beats {
    var closest = reach
    for point in beat { closest = min(closest, line.miss(point).abs()) }
    total += closest.sqrt()
  }

  total
}

// Returns at most `count` items, evenly spaced from the first to the last.
fn spread<T: Copy>(items: [T], count: Int) -> List<T> {
  require 2 <= count <= sampled_beats
  claim every item in result {
    any other in items { identical(item, other) }
  }

  if items.size <= count { return copy items }
  List.filled_by(count, at => items[at * (items.size - 1) / (count - 1)])
}

// This and the functions below take points that are in order, and on at least two beats.
pub fn least_squares(points: [Point], slopes: Slopes) -> Line {
  require points.size >= 2
  claim result.through.beat == points[points.size / 2].beat

  middle = points[points.size / 2].beat
  mean_beat = mean(points, point => F64(point.beat - middle))
  mean_offset = mean(points, point => point.offset)
  variance = mean(points, point => (F64(point.beat - middle) - mean_beat).powi(2))
  covariance = mean(points, point => (F64(point.beat - middle) - mean_beat) * point.offset)

  slope = (covariance / variance).clamp(slopes.low, slopes.high)
  Line { through: Point { beat: middle, offset: mean_offset - slope * mean_beat }, slope }
}

// How far off a fitted line is likely to be at some beat, given the offsets that remain from it.
pub fn standard_error(points: [Point], beat: Position) -> F64 {
  // A line goes exactly through two points, so they say nothing about its error.
  if points.size <= 2 { return 0.0 }

  distance = mean(points, point => F64(point.beat - beat))
  variance = mean(points, point => (F64(point.beat - beat) - distance).powi(2))
  scatter = mean(points, point => point.offset.powi(2))
  (scatter / F64(points.size - 2) * (1.0 + distance.powi(2) / variance)).sqrt()
}

fn mean(points: [Point], value: fn(Point) -> F64) -> F64 {
  math.sum_of(points, value) / F64(points.size)
}

const bisections = 48

// Returns the line whose worst miss is smallest. When events use all of their tolerance, this is
// the line that keeps every one of them on its beat.
pub fn minimax(points: [Point], slopes: Slopes) -> Line {
  require points.size >= 2
  claim result.through.beat == points[points.size / 2].beat

  // A steeper line than this would miss the ends by more than a level one misses anything.
  through = Point { beat: points[points.size / 2].beat, offset: 0.0 }
  (bottom, top) = extremes(points, Line { through, slope: 0.0 })
  steepest = 2.0 * (top.offset - bottom.offset) / F64(points[points.size - 1].beat - points[0].beat)

  var low = -steepest, high = steepest
  for _ in 0..bisections {
    slope = (low + high) / 2.0
    (below, above) = extremes(points, Line { through, slope })
    if above.beat > below.beat { low = slope } else { high = slope }
  }

  line = Line { through, slope: ((low + high) / 2.0).clamp(slopes.low, slopes.high) }
  (below, above) = extremes(points, line)
  Line { ..line, through: Point { ..through, offset: (line.miss(below) + line.miss(above)) / 2.0 } }
}

// Returns the points that are farthest below and above a line.
fn extremes(points: [Point], line: Line) -> (Point, Point) {
  require points.size > 0

  var below = points[0], above = points[0]
  var lowest = line.miss(below), highest = lowest
  for point in points {
    miss = line.miss(point)
    if miss < lowest { (below, lowest) = (point, miss) }
    if miss > highest { (above, highest) = (point, miss) }
  }

  (below, above)
}
