// A rhythm that's only seen now and then, with long outages in between.

import rhythm { Settings }
import ./streams { detector_of }

const usual = Settings { shortest: 200, longest: 3000, tolerance: 10 }

test "a period beats a fraction that holds the same three runs of events" {
  times = [
    -5, 2396, 4799, 7204, 9600, 2_399_996, 2_402_395, 2_404_796, 2_407_199, 2_409_604, 8_027_996,
    8_030_399, 8_032_804, 8_035_200, 8_037_598,
  ]

  expect detector_of(usual, times).rhythm()?.period == 2400
}

test "a job that runs every five minutes for an hour at a time isn't said to run every ten" {
  starts = [0, 310, 777, 1200, 1711, 2050, 2601, 2999]
  times = starts.flat_map(start => List.filled_by(12, beat => (start + beat) * 300))
  expect detector_of(usual, times).rhythm() is some(r)
    and r.period == 300
    and r.events_on_beat == 96
}
