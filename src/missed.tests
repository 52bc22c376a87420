import ./schedule { fine_per_tick }

test "a late run is near any beat that was missed, even past one that was filled" {
  (tolerance, time) = (each(0, 1, 3, 4), each(-30..110))
  schedule = Schedule { start: 0, period: 10 * fine_per_tick }
  on_beat: List<Time> = [0, 10, 20, 40, 50, 60, 70]
  fit = Fit {
    schedule,
    on_beat,
    filled: closest_to_each_beat(schedule.hits(on_beat, 0)),
    score: 0.0,
  }

  expect is_near_a_missed_beat(fit, time, tolerance)
    == [30, 80, 90, 100, 110].any(due => (time - due).abs() <= 3 * tolerance)
}
