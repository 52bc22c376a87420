// Asks a detector about a test's streams, and checks the rules that hold of every list.

import rhythm { Detector, ListedRhythm, Listing, Rhythm, Settings }

pub type Adding = singly | as_a_batch

// Sorts the times, and adds them to a new detector.
pub fn detector_of(settings: Settings, times: [Int], adding: Adding = :as_a_batch) -> Detector {
  var detector = Detector(settings)
  match adding {
    :singly => for time in times.sorted() { detector.add(time) }
    :as_a_batch => detector.add_all(times.sorted())
  }

  detector
}

// What a detector says as of its latest event.
pub data Answers { single: Rhythm?, listing: Listing }

// Asks a new detector, whose list has to keep the rules of every list.
pub fn ask(settings: Settings, times: [Int], adding: Adding = :as_a_batch) -> Answers {
  detector = detector_of(settings, times, adding)
  listing = detector.rhythms()
  expect_rules(listing, settings, times.sorted())
  Answers { single: detector.rhythm(), listing }
}

// The same, but the answers also have to be the same by `add` and by `add_all`.
pub fn ask_both_ways(settings: Settings, times: [Int]) -> Answers {
  answers = ask(settings, times, :as_a_batch)
  expect ask(settings, times, :singly) == answers
  answers
}

// Returns the single answer, which has to be the whole list too.
pub fn Answers.only_rhythm(self) -> Rhythm {
  found = @single else panic("there's a rhythm")
  expect @listing.rhythms.map(listed => listed.rhythm) == [found]
  found
}

// The numbers of a rhythm that most tests compare.
pub data Summary { period: Int, first_beat: Int, events: Int, missed: Int, beats: Int }

pub fn summary(rhythm: Rhythm) -> Summary {
  Rhythm { period, first_beat, events_on_beat, missed, beats, .. } = rhythm
  Summary { period, first_beat, events: events_on_beat, missed, beats }
}

pub fn summaries(listing: Listing) -> List<Summary> {
  expect listing.rhythms.all(listed => listed.events.size == listed.rhythm.events_on_beat)
  listing.rhythms.map(listed => summary(listed.rhythm))
}

// When each run of missed beats began, and its length.
pub fn runs_of(listed: ListedRhythm) -> List<(Int, Int)> {
  listed.missed_runs.map(run => (run.first_due, run.count))
}

pub fn expect_rules(listing: Listing, settings: Settings, times: [Int]) {
  expect listing.rhythms.map(listed => (listed.rhythm.first_beat, listed.rhythm.period)).is_sorted()

  held = listing.rhythms.map(listed => Set.of(listed.events))
  expect listing.unrelated == times.filter(time => not held.any(events => events.has(time)))

  for at, listed in listing.rhythms {
    rhythm = listed.rhythm
    expect settings.shortest <= rhythm.period <= settings.longest
    expect listed.events == times.filter(time => held[at].has(time))
    expect listed.events.size == rhythm.events_on_beat
    expect listed.missed_runs.sum(run => run.count) == rhythm.missed
    expect listed.missed_runs.map(run => run.first_due).is_sorted()

    own = listed.events.filter(time => held.count(events => events.has(time)) == 1)
    cycles = i128(settings.min_cycles) * (rhythm.period - 1)
    expect own.size > 1 and own[own.size - 1] - own[0] >= cycles - 2 * settings.tolerance
  }
}
