// How often the list is just right, for jobs that are drawn at random.

import random
import rhythm { Listing }
import ./helpers/answers { ask }
import ./helpers/settings { day, jobs }
import ./helpers/streams { Stream }

const span = 60 * day

fn draw_job(edit rng: random.Rng, miss_rate: F64) -> Stream {
  // Periods of whole hours blend more often than others do.
  period = [day, day, 3600 * rng.between(4, 48), rng.between(4 * 3600, 48 * 3600)][rng.below(4)]
  Stream {
    period: F64(period),
    beats: span / period,
    start: rng.below(period),
    jitter: 30,
    miss_rate,
  }
}

fn is_listed(job: Stream, listing: Listing) -> Bool {
  listing.rhythms.any(listed => {
    period = job.due(1) - job.start
    listed.rhythm.precise_period.is_near(job.period, 5.0)
      and (listed.rhythm.first_beat - job.start + 60).floor_mod(period) <= 120
  })
}

// Whether the list has exactly these jobs, among a stray a day.
fn is_right(drawn: [Stream], edit rng: random.Rng) -> Bool {
  strays = List.filled_by(60, _ => rng.below(span))
  listing = ask(jobs, drawn.flat_map(job => job.times(rng.below(1 << 30))) + strays).listing
  listing.rhythms.size == drawn.size and drawn.all(job => is_listed(job, listing))
}

test "two to five jobs are listed exactly, 9 times in 10" {
  set_time_limit(120s)

  count = each(2..=5)
  var rng = random.new(count), right = 0
  for _ in 0..20 {
    drawn = List.filled_by(count, _ => draw_job(edit rng, 0.1))
    if is_right(drawn, edit rng) { right += 1 }
  }

  expect right >= 18
}

test "one job that misses up to half of its beats is listed just once, 19 times in 20" {
  set_time_limit(120s)

  miss_rate = each(0.25, 0.5)
  var rng = random.new(1), right = 0
  for _ in 0..100 {
    drawn = draw_job(edit rng, miss_rate)
    if is_right([drawn], edit rng) { right += 1 }
  }

  expect right >= 95
}
