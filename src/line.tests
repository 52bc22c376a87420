const any_slope = Slopes { low: -1000.0, high: 1000.0 }

fn points_of(offsets: [F64]) -> List<Point> {
  List.filled_by(offsets.size, beat => Point { beat, offset: offsets[beat] })
}

fn Line.is_near(self, at_zero: F64, slope: F64) -> Bool {
  @miss(Point { beat: 0, offset: at_zero }).abs() < 1e-9 and (@slope - slope).abs() < 1e-9
}

fn Line.worst_miss(self, points: [Point]) -> F64 {
  points.map(point => @miss(point).abs()).max() else panic("there are points")
}

test "a consensus ignores strays" {
  points = points_of([90.0, 3.0, 5.0, -70.0, 9.0, 11.0, 40.0])
  expect consensus(points, 2.0, any_slope) is some(line) and line.is_near(1.0, 2.0)
}

test "a consensus isn't drawn to a burst" {
  points = points_of([0.0, 0.0, 0.0]) + List.filled(500, Point { beat: 3, offset: 50.0 })
  expect consensus(points, 2.0, any_slope) is some(line) and line.is_near(0.0, 0.0)
}

test "one beat makes no line" {
  expect consensus(List.filled(each(0, 1, 5), Point { beat: 3, offset: 1.0 }), 2.0, any_slope)
    is none
}

test "an outage is given the number of cycles that the slope beside it calls for" {
  // The period is really 101, and not 100, so 10,100 ticks hold 100 cycles.
  line = bridge([Point { beat: 101, offset: 0.0 }], 0, 100.0, 1.0, Slopes { low: 0.5, high: 1.5 })
  expect line.is_near(0.0, 1.0)
}

test "a bridge reaches the most points, and of those is the most level" {
  // These are at 10,100 and 15,150 ticks. Only the first suits a period of 100, and both suit 101.
  points = [Point { beat: 101, offset: 0.0 }, Point { beat: 151, offset: 50.0 }]
  gentle = Slopes { low: -0.5, high: 2.5 }
  expect bridge(points, 0, 100.0, 1.0, gentle).is_near(0.0, 1.0)
  expect bridge(points[..each(0, 1)], 0, 100.0, 1.0, gentle).is_near(0.0, 0.0)
}

expect least_squares(points_of([0.0, 3.0, 0.0, 3.0]), any_slope).is_near(0.6, 0.6)
expect minimax(points_of([0.0, 3.0, 0.0, 3.0]), any_slope).is_near(1.5, 0.0)

test "a line is less certain farther from its points" {
  points = points_of([1.0, -1.0, 0.0, -1.0, 1.0])
  expect standard_error(points, 2).is_near((4.0 / 15.0).sqrt(), 1e-9)
  expect standard_error(points, 6).is_near(3.0 * standard_error(points, 2), 1e-9)
}

test "a line whose slope is limited still goes through the middle of its points" {
  points = points_of([0.0, 2.0, 4.0])
  gentle = Slopes { low: -1.0, high: 1.0 }
  expect least_squares(points, gentle).is_near(1.0, 1.0)
  expect minimax(points, gentle).is_near(1.0, 1.0)
}

test "no line has a smaller worst miss than minimax's" (first: i8, second: i8, rest: List<i8>) {
  points = points_of(([first, second] + rest).map(offset => F64(offset)))
  best = minimax(points, any_slope).worst_miss(points)
  expect best <= least_squares(points, any_slope).worst_miss(points) + 1e-9

  // The best slope is that between some pair of points.
  for at, from in points {
    for to in points[at + 1..] {
      line = Line { through: from, slope: (to.offset - from.offset) / F64(to.beat - from.beat) }
      misses = points.map(point => line.miss(point)).sorted_by(miss => miss)
      expect best <= (misses[misses.size - 1] - misses[0]) / 2.0 + 1e-9
    }
  }
}
