// A job that's moved to another time, and so has several steady spells.

import rhythm { Listing }
import ./listings { Adding, answers, hour, jobs }
import ./streams { beats, draws }

// Hourly runs that are each of `delays` late in turn, for `length` runs at a time.
fn spells(delays: [Int], length: Int) -> List<Int> {
  List.filled_by(delays.size * length, run => hour * run + delays[run / length])
}

// Returns the list of a stream whose single answer is hourly, and which has no unrelated event.
fn listing_of_hourly(times: [Int], adding: Adding) -> Listing {
  (single, listing) = answers(jobs, times, adding)
  expect single?.period == hour and listing.unrelated == []
  listing
}

// Each rhythm's period, its first beat and its number of events.
fn outline(listing: Listing) -> List<(Int, Int, Int)> {
  listing.rhythms.map(each => (each.rhythm.period, each.rhythm.first_beat, each.events.size))
}

test "a job that's moved by half an hour isn't taken for a clock's steps" {
  set_time_limit(120s)

  listing = listing_of_hourly(spells([0, 1800], 720), each(Adding.all))
  expect outline(listing) == [(hour, 0, 720), (hour, 2_593_800, 720)]
}

test "nor once another job is set aside" {
  set_time_limit(120s)

  (_, listing) = answers(jobs, spells([0, 1800], 720) + beats(7, 4111, 1260), each(Adding.all))
  expect listing.rhythms.map(listed => listed.rhythm.period) == [hour, 4111, hour]
  expect listing.unrelated == []
}

test "a job that's moved twice doesn't get a period that cuts across its spells" {
  listing = listing_of_hourly(spells([0, 2520, 300], 100), each(Adding.all))
  expect outline(listing) == [(hour, 0, 100), (hour, 362_520, 100), (hour, 720_300, 100)]
}

test "nor a multiple of one, when it has jitter" {
  (due, drawn) = (spells([0, 600, 900, 3300], 100), draws(1, 400))
  times = List.filled_by(400, run => due[run] + drawn[run] % 41 - 20)
  expect times[..3] == [-6, 3615, 7190]

  listing = listing_of_hourly(times, each(Adding.all))
  expect listing.rhythms.map(each => (each.rhythm.period, each.events.size))
    == List.filled(4, (hour, 100))
}
