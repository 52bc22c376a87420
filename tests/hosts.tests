// A job with several events on each beat, as when it runs on several hosts.

import rhythm { Settings }
import ./listings { Adding, answers, day, jobs, only_rhythm, summary }
import ./streams { beats }

const two_hosts = [
  (40, 0),
  (40, -40),
  (-20, 20),
  (30, -40),
  (20, 50),
  (-10, -50),
  (40, 40),
  (-40, -40),
  (20, 20),
  (40, -50),
  (30, -30),
  (40, 20),
]

test "a nightly job on two hosts is one rhythm with all of their events" {
  times = beats(0, 1, 12).flat_map(night => {
    (first, second) = two_hosts[night]
    [7200 + day * night + first, 7200 + day * night + second]
  })

  is_named = each(false, true)
  settings = Settings { ..jobs, usual_periods: if is_named { [day] } else { [] } }
  found = only_rhythm(settings, times, each(Adding.all))
  expect (found.events_on_beat, found.missed, found.beats) == (24, 0, 12)
  expect found.precise_period.is_near(F64(day), if is_named { 0.0 } else { 5.0 })
}

test "so are two that are always 70 apart" {
  settings = Settings { ..jobs, usual_periods: if each(false, true) { [day] } else { [] } }
  found = only_rhythm(settings, beats(7165, day, 30) + beats(7235, day, 30), each(Adding.all))
  expect (found.period, found.events_on_beat, found.missed, found.beats) == (day, 60, 0, 30)
}

test "but jobs that are 150 apart stay separate" {
  (_, listing) = answers(jobs, beats(7125, day, 30) + beats(7275, day, 30), each(Adding.all))
  expect summary(listing) == [(day, 7125, 30, 0, 30), (day, 7275, 30, 0, 30)]
}
