// Discovers the period and phase of a stream of event times, despite jitter, missed beats and
// unrelated events.
//
// Time is a whole number of ticks. A tick can be a nanosecond, a day or anything else, as long as
// the settings and the events use the same one.

pub module

part proofs/rhythm

must only panic explicitly

import ./src/band { Band, leads_in }
import ./src/clusters { gathered }
import ./src/fit { Fit, filled_beats_are_bounded, filled_beats_are_counted, is_measured }
import ./src/fractions { is_fraction, is_mostly_fraction, is_no_fraction, whole }
import ./src/histogram { Histogram, Rate, bin_count }
import ./src/leads { champion, follow }
import ./src/listing { list, unrelated }
import ./src/missed { is_in_run, missed_runs }
import ./src/retries { are_retries }
import ./src/roster { are_ranked, holders, rank, spans_cycles_alone }
import ./src/schedule { Schedule, beats_are_spaced, fine_bits, fine_per_tick }
import ./src/search { Search, is_in_range }
import ./src/stream { Stream }
import ./src/ticks { max_period, max_time }
import ./src/tuning { uncertainty }
import ./src/usual { Timetable }
import ./src/verdict { is_rhythm }

pub type Time = ticks.Time
pub type MissedRun = missed.MissedRun

pub data Settings {
  // The range of periods to look in, including both ends.
  shortest: Int,
  longest: Int,
  // How early or late an event may be and still be on its beat.
  tolerance: Int,
  // A rhythm isn't claimed until its events span this many full cycles,
  min_cycles: Int = 4,
  // and the odds against unrelated events doing as well are about this many to one.
  min_odds: Int = 1000,
  // The ticks from one reading of the events' clock to the next, rounded up.
  clock_step: Int = 1,
  // Periods to report exactly, in place of an estimate that one of them fits. They're no evidence
  // of a rhythm, and their order and repeats don't matter.
  usual_periods: List<Int> = [],
}

pub type BadSettings = period_range | tolerance | min_cycles | min_odds | clock_step | usual_periods

BadSettings is Shown {
  fn text(self) -> Text {
    match self {
      :period_range => "the periods need 2 <= shortest <= longest <= {max_period}"
      :tolerance => "the tolerance has to be at least 0, and less than half of the shortest period"
      :min_cycles => "min_cycles has to be at least 1"
      :min_odds => "min_odds has to be at least 1"
      :clock_step => "clock_step has to be at least 1, and less than the shortest period"
      :usual_periods => "each usual period has to be at least 2"
    }
  }
}

// Why a time wasn't accepted. Each case holds that time.
pub type Refusal = out_of_range(Int) | out_of_order(Int)

Refusal is Shown {
  fn text(self) -> Text {
    match self {
      :out_of_range(time) => "the time {time} is more than {max_time} from zero"
      :out_of_order(time) => "the time {time} is earlier than the previous event"
    }
  }
}

// A candidate period, and how many events fell in each of 64 equal parts of its cycle. Its cycles
// are counted from time 0.
pub data Candidate { period: F64, counts: List<Int> }

// When an event should come. Both ends are included.
pub data Window { earliest: Int, expected: Int, latest: Int }

pub fn Window.has(self, time: Int) -> Bool { @earliest <= time <= @latest }

pub data Rhythm {
  // The period to the nearest tick, and the same without rounding.
  period: Int,
  precise_period: F64,
  // When the first beat that had an event was due. This is the rhythm's phase.
  first_beat: Int,
  // The number of events that are within the tolerance of a beat.
  events_on_beat: Int,
  // The beats from the first up to the next, not including it, and how many of them had no event.
  beats: Int,
  missed: Int,
  // The next beat that can still be filled, give or take the tolerance and the estimate's own
  // error.
  next: Window,
}

pub fn Rhythm.missed_share(self) -> F64 { F64(@missed) / F64(@beats) }

pub data ListedRhythm {
  rhythm: Rhythm,
  // The events that are within the tolerance of its beats, oldest first.
  events: List<Int>,
  // The beats that `rhythm.missed` counts, oldest first.
  missed_runs: List<MissedRun>,
}

pub data Listing {
  // In order of first beat, and then of period.
  rhythms: List<ListedRhythm>,
  // The events that are on no listed rhythm's beats, oldest first.
  unrelated: List<Int>,
}

pub type Detector {
  pub readonly settings: Settings,
  search: Search,
  // The accepted events, oldest first.
  pub readonly times: List<Time>,
  bands: List<Band>,
}
  claim @search.shortest == @settings.shortest and @search.longest == @settings.longest
  claim @search.tolerance == @settings.tolerance and @search.clock_step == @settings.clock_step
  claim @search.min_cycles == @settings.min_cycles and @search.min_odds == @settings.min_odds
  claim @times.is_sorted()
  claim every period in @settings.shortest..=@settings.longest {
    any band in @bands { band.octave.shortest <= period <= band.octave.longest }
  }
  // Every candidate's histogram counts each accepted event exactly once.
  claim every band in @bands { band.is_fold_of(@times) }

pub fn Detector.new(settings: Settings) -> Detector fails BadSettings {
  claim never panics
  claim terminates
  claim succeeds == are_valid(settings)
  claim if succeeds { result.settings == settings and result.times.is_empty() }

  Settings { shortest, longest, tolerance, min_cycles, min_odds, clock_step, usual_periods } =
    settings
  if not (2 <= shortest <= longest <= max_period) { fail :period_range }
  if not (0 <= tolerance <= (shortest - 1) / 2) { fail :tolerance }
  if min_cycles < 1 { fail :min_cycles }
  if min_odds < 1 { fail :min_odds }
  if not (1 <= clock_step < shortest) { fail :clock_step }
  if usual_periods.any(period => period < 2) { fail :usual_periods }

  search = Search { shortest, longest, tolerance, clock_step, min_cycles, min_odds }
  bands = search.octaves().map(octave => Band(octave))
  Detector { settings, search, times: [], bands }
}

// Adds an event to every candidate's histogram. It may share its time with the previous event, but
// can't be earlier.
pub fn Detector.add(edit self, time: Int) fails Refusal {
  claim never panics
  claim terminates
  claim @settings == old @settings
  claim succeeds == can_follow(old @times, [time])
  claim if succeeds { @times == old @times + [time] } else { identical(self, old self) }

  @add_all([time])
}

// Adds events that are in order, and faster than `add` would. If one is refused, none is added.
pub fn Detector.add_all(edit self, times: [Int]) fails Refusal {
  claim never panics
  claim terminates
  claim @settings == old @settings
  claim succeeds == can_follow(old @times, times)
  claim if succeeds { @times == old @times + times } else { identical(self, old self) }

  accepted = checked_times(times, @times.last() else -max_time)
  counted = @times.size
  @times.append(accepted)
  for edit band in @bands { band.add(@times, counted) }
}

// Returns the rhythm that the events keep best, as of the latest one. It's none if it's too early
// to say, or if there isn't one.
pub fn Detector.rhythm(self) -> Rhythm? {
  claim never panics except [tuning.to_fine]
  claim terminates
  claim if result is some(rhythm) { @is_truthful(rhythm, @times[@times.size - 1]) }
  claim if @times.last() is some(latest) { @reports_best_fit(result, latest) }

  now = try @times.last()
  @describe(try @reported_fit(), now)
}

// The same, but as of a later time. Beats that have gone by since the latest event count as missed.
// It refuses a time that an event couldn't have.
pub fn Detector.rhythm_at(self, now: Int) -> Rhythm? fails Refusal {
  claim never panics except [tuning.to_fine]
  claim terminates
  claim succeeds == can_follow(@times, [now])
  claim if succeeds and result is some(rhythm) { @is_truthful(rhythm, now) }
  claim if succeeds { @reports_best_fit(result, now) }

  time = checked_time(now, @times.last() else -max_time)
  @describe(try @reported_fit(), time)
}

// Lists every rhythm that the events keep, as of the latest one.
pub fn Detector.rhythms(self) -> Listing {
  claim never panics except [tuning.to_fine]
  claim terminates
  claim @is_true_listing(result, @times.last() else -max_time)

  @listing(@times.last() else -max_time)
}

// The same, but as of a later time, which is refused just as `rhythm_at` refuses it.
pub fn Detector.rhythms_at(self, now: Int) -> Listing fails Refusal {
  claim never panics except [tuning.to_fine]
  claim terminates
  claim succeeds == can_follow(@times, [now])
  claim if succeeds { @is_true_listing(result, now) }

  @listing(checked_time(now, @times.last() else -max_time))
}

fn Detector.listing(self, now: Time) -> Listing {
  proved require every time in @times { time <= now }
  claim @is_true_listing(result, now)

  stream = @stream() else return Listing { rhythms: [], unrelated: [] }
  fits = @timetable(stream).apply_to_all(list(@bands, stream))
  prove every fit in fits { @is_reportable(fit) } by { is_no_fraction(fit, @times, @search) }

  answer = Listing {
    rhythms: fits.map(fit => @describe_in_full(fit, now)),
    unrelated: unrelated(fits, @times).map(time => Int(time)),
  }

  proof is_true_if_described(self, fits, answer, now)
  answer
}

fn Detector.describe_in_full(self, fit: Fit, now: Time) -> ListedRhythm {
  proved require @is_reportable(fit)
  proved require every time in @times { time <= now }
  claim @describes(result, fit, now)

  rhythm = @describe(fit, now)
  ListedRhythm {
    rhythm,
    events: fit.on_beat.map(time => Int(time)),
    missed_runs: missed_runs(fit, fit.first_beat() + rhythm.beats),
  }
}

// There's nothing to search until there's an event.
fn Detector.stream(self) -> Stream? {
  claim (result is none) == @times.is_empty()
  claim if result is some(stream) { @is_seen_as(stream) }

  if @times.is_empty() { none } else { Stream(@search, @times) }
}

// The best fit, with the nearest usual period that may take its place.
fn Detector.reported_fit(self) -> Fit? {
  claim (result is none) == (@estimate() is none)
  claim if result is some(fit) { @is_reportable(fit) }
  claim if result is some(fit) and @estimate() is some(estimate) and @stream() is some(stream) {
    @timetable(stream).stands_for(fit, estimate)
  }

  stream = try @stream()
  fit = @timetable(stream).apply_to(try @best_fit(stream))
  proof is_no_fraction(fit, @times, @search)
  fit
}

fn Detector.timetable(self, stream: Stream) -> Timetable {
  Timetable { periods: @settings.usual_periods, stream }
}

// The winner is chosen before its cycles are counted. Otherwise a period that's still too young
// would lose to its half, which has had twice as many.
fn Detector.best_fit(self, stream: Stream) -> Fit? {
  proved require @is_seen_as(stream)
  claim if result is some(fit) {
    @is_reportable(fit) and identical(result, @winning_fit(stream))
  }

  // The winner is reported exactly when it's old enough, meets the odds and isn't just retries.
  claim (result is not none)
    == (@winning_fit(stream) is some(fit)
      and fit.age() >= @settings.min_cycles
      and fit.score >= F64(@settings.min_odds).ln()
      and not are_retries(fit, stream))

  fit = try @winning_fit(stream)
  if is_rhythm(fit, stream) { fit } else { none }
}

fn Detector.winning_fit(self, stream: Stream) -> Fit? {
  proved require @is_seen_as(stream)
  claim (result is none) == @fits(stream).is_empty()
  claim if result is some(fit) { @is_measured(fit) and not is_mostly_fraction(fit, @search) }
  claim if result is some(fit) and fit.full_cycles() > 0 {
    not is_fraction(fit.schedule, fit.first_beat(), @times, @search)
  }

  claim if result is some(fit) {
    every rival in @fits(stream) {
      if rival.on_beat == fit.on_beat and not is_mostly_fraction(rival, @search) {
        fit.empty_cycles() <= rival.empty_cycles()
      }
    }
  }

  fits = @fits(stream)
  tight = try champion(fits, stream)
  fit = whole(gathered(tight, stream) else tight, fits, stream)
  proof if fit.full_cycles() > 0 { is_no_fraction(fit, @times, @search) }
  fit
}

// The histograms point out schedules, and each of those is tuned and then measured exactly.
fn Detector.fits(self, stream: Stream) -> List<Fit> {
  claim every fit in result { is_measured(fit, stream) }

  follow(leads_in(@bands, stream.times), stream)
}

fn Detector.describe(self, fit: Fit, now: Time) -> Rhythm {
  proved require @is_reportable(fit)
  proved require every time in @times { time <= now }
  claim @is_truthful(result, now) and @agrees_with(result, fit.schedule, fit.first_beat(), now)
  claim result.period == fit.schedule.whole_period()

  schedule = fit.schedule
  next_beat = max(fit.last_beat() + 1, schedule.first_beat_from(now - @search.tolerance))
  expected = schedule.time_of(next_beat)
  reach = @search.tolerance + uncertainty(schedule, fit.filled, next_beat)
  beats = next_beat - fit.first_beat()

  rhythm = Rhythm {
    period: schedule.whole_period(),
    precise_period: schedule.period_in_ticks(),
    first_beat: schedule.time_of(fit.first_beat()),
    events_on_beat: fit.on_beat.size,
    beats,
    missed: beats - fit.filled.size,
    next: Window { earliest: expected - reach, expected, latest: expected + reach },
  }

  proof is_truthful_if_described(self, fit, rhythm, next_beat, now)
  rhythm
}

// Returns a copy of every candidate's histogram, from the shortest period to the longest.
pub fn Detector.candidates(self) -> List<Candidate> {
  claim never panics
  claim terminates
  claim every candidate in result { candidate.counts.sum() == @times.size }
  claim every candidate in result {
    any rate: Rate { @is_folded_at(candidate, rate) }
  }

  // However the stream has gone, no part of the range is left without candidates.
  claim every period in @settings.shortest..=@settings.longest {
    any candidate in result {
      any rate: Rate {
        @is_folded_at(candidate, rate) and is_within_an_octave(rate, period)
      }
    }
  }

  candidates = @bands.flat_map(band => band.histograms.map(histogram => to_candidate(histogram)))

  // Each band's first candidate stands for the periods in its octave.
  prove every band in @bands {
    any candidate in candidates { @is_folded_at(candidate, band.histograms[0].rate) }
  }

  prove every band in @bands {
    every period in band.octave.shortest..=band.octave.longest {
      is_within_an_octave(band.histograms[0].rate, period)
    }
  } by {
    octave_has_rates_near(band, period)
  }

  candidates
}

fn to_candidate(histogram: Histogram) -> Candidate {
  Candidate { period: histogram.rate.period(), counts: copy histogram.counts[..] }
}

fn checked_times(times: [Int], latest: Time) -> List<Time> fails Refusal {
  var checked = List<Time>()
  for time in times { checked.push(checked_time(time, checked.last() else latest)) }
  checked
}

fn checked_time(time: Int, latest: Time) -> Time fails Refusal {
  checked = Time.of(time) else fail :out_of_range(time)
  if checked < latest { fail :out_of_order(time) }
  checked
}

// The claims above are written in terms of these definitions, which are never compiled.

spec fn are_valid(settings: Settings) -> Bool {
  Settings { shortest, longest, tolerance, min_cycles, min_odds, clock_step, usual_periods } =
    settings
  2 <= shortest <= longest <= 1 << 60
    and 0 <= 2 * tolerance < shortest
    and min_cycles >= 1
    and min_odds >= 1
    and 1 <= clock_step < shortest
    and every period in usual_periods { period >= 2 }
}

spec fn can_follow(earlier: [Time], times: [Int]) -> Bool {
  (every time in times { -max_time <= time <= max_time })
    and (every at in 1..times.size { times[at - 1] <= times[at] })
    and (earlier.size == 0 or times.size == 0 or earlier[earlier.size - 1] <= times[0])
}

spec fn Detector.is_folded_at(self, candidate: Candidate, rate: Rate) -> Bool {
  identical(candidate.period, rate.period())
    and candidate.counts.size == bin_count
    and every bin in 0..bin_count {
      candidate.counts[bin] == @times.count(time => rate.bin(time) == bin)
    }
}

// The rate's period is from half of this one to twice it, give or take a step between rates.
spec fn is_within_an_octave(rate: Rate, period: Int) -> Bool {
  opaque

  (rate.cycles - 1) * period < 2 << rate.shift and 1 << rate.shift < (rate.cycles + 1) * 2 * period
}

// What a caller can rely on in any rhythm that's reported.
spec fn Detector.is_truthful(self, rhythm: Rhythm, now: Int) -> Bool {
  Settings { shortest, longest, tolerance, min_cycles, .. } = @settings
  Window { earliest, expected, latest } = rhythm.next

  // The period was rounded, perhaps up, and the events at both ends may be off by the tolerance.
  enough_time = min_cycles * max(shortest, rhythm.period - 1) - 2 * tolerance

  shortest <= rhythm.period <= longest
    and rhythm.beats > min_cycles
    and @times.size > 0
    and @times[@times.size - 1] - @times[0] >= enough_time
    and earliest <= expected - tolerance
    and now <= expected + tolerance <= latest
    and any schedule: Schedule {
      any first: Int {
        @agrees_with(rhythm, schedule, first, now)
          and @is_old_enough(schedule, first)
          and not is_fraction(schedule, first, @times, @search)
          and any fit: Fit {
            fit.schedule == schedule and @is_measured(fit) and not is_mostly_fraction(fit, @search)
          }
      }
    }
}

// Some event is on a beat that's at least `min_cycles` after `first`. Neither an event off the
// beats nor a silence can make that true.
spec fn Detector.is_old_enough(self, schedule: Schedule, first: Int) -> Bool {
  any last: Int {
    last - first >= @settings.min_cycles and schedule.is_filled(last, @times, @settings.tolerance)
  }
}

// A rhythm's numbers are those of one steady schedule, counted from its beat `first`.
spec fn Detector.agrees_with(
  self,
  rhythm: Rhythm,
  schedule: Schedule,
  first: Int,
  now: Int,
) -> Bool {
  tolerance = @settings.tolerance
  next = first + rhythm.beats

  2 * (Int(schedule.period) - (rhythm.period << fine_bits)).abs() <= 1 << fine_bits
    and identical(rhythm.precise_period, F64(schedule.period) / F64(fine_per_tick))
    and is_in_range(schedule, @search)
    and rhythm.first_beat == schedule.due(first)
    and rhythm.next.expected == schedule.due(next)
    and rhythm.events_on_beat == @times.count(time => schedule.is_on_a_beat(time, tolerance))
    and rhythm.missed
      == range_list(first, next).count(beat => not schedule.is_filled(beat, @times, tolerance))
    and schedule.is_filled(first, @times, tolerance)
    and (every beat: Int {
      beat >= first or not schedule.is_filled(beat, @times, tolerance)
    })
    and not schedule.is_filled(next, @times, tolerance)
    and every beat in first..next {
      schedule.is_filled(beat, @times, tolerance) or schedule.due(beat) + tolerance < now
    }
}

// What a caller can rely on in any list.
spec fn Detector.is_true_listing(self, answer: Listing, now: Int) -> Bool {
  opaque

  rhythms = answer.rhythms

  (every listed in rhythms {
    @is_truthful(listed.rhythm, now) and any schedule: Schedule {
      any first: Int {
        @lists(listed, schedule, first, now) and @has_own_cycles(listed, schedule, rhythms)
      }
    }
  })
    and (every at in 1..rhythms.size { are_in_order(rhythms[at - 1].rhythm, rhythms[at].rhythm) })
    and answer.unrelated
      == @times
        .filter(time => not rhythms.any(listed => listed.events.has(time)))
        .map(time => Int(time))
}

spec fn are_in_order(a: Rhythm, b: Rhythm) -> Bool {
  a.first_beat < b.first_beat or (a.first_beat == b.first_beat and a.period <= b.period)
}

// A listed rhythm's numbers, events and runs are all those of one schedule.
spec fn Detector.lists(
  self,
  listed: ListedRhythm,
  schedule: Schedule,
  first: Int,
  now: Int,
) -> Bool {
  opaque

  tolerance = @settings.tolerance

  @agrees_with(listed.rhythm, schedule, first, now)
    and listed.events
      == @times.filter(time => schedule.is_on_a_beat(time, tolerance)).map(time => Int(time))
    and every beat: Int {
      listed.missed_runs.any(run => is_in_run(beat, run, schedule))
        == (first <= beat < first + listed.rhythm.beats
          and not schedule.is_filled(beat, @times, tolerance))
    }
}

// Two of a rhythm's events are `min_cycles` apart, and no other rhythm lists either of them.
spec fn Detector.has_own_cycles(
  self,
  listed: ListedRhythm,
  schedule: Schedule,
  all: [ListedRhythm],
) -> Bool {
  opaque

  any first in listed.events {
    any last in listed.events {
      all.count(each => each.events.has(first)) == 1
        and all.count(each => each.events.has(last)) == 1
        and schedule.are_cycles_apart(first, last, @settings.min_cycles, @settings.tolerance)
    }
  }
}

spec fn Detector.describes(self, listed: ListedRhythm, fit: Fit, now: Int) -> Bool {
  opaque

  @is_truthful(listed.rhythm, now)
    and @lists(listed, fit.schedule, fit.first_beat(), now)
    and listed.rhythm.period == fit.schedule.whole_period()
    and listed.events == fit.on_beat.map(time => Int(time))
}

// The answer is the fit that `reported_fit` chose, so its claims reach the caller, and through it
// those of `best_fit` and `winning_fit`.
spec fn Detector.reports_best_fit(self, answer: Rhythm?, now: Int) -> Bool {
  fit = @reported_fit() else return answer is none
  answer is some(rhythm) and @agrees_with(rhythm, fit.schedule, fit.first_beat(), now)
}

// The single answer's fit, before any usual period is tried.
spec fn Detector.estimate(self) -> Fit? { @best_fit(try @stream()) }

spec fn Detector.is_reportable(self, fit: Fit) -> Bool {
  @is_measured(fit)
    and fit.full_cycles() >= @settings.min_cycles
    and not is_fraction(fit.schedule, fit.first_beat(), @times, @search)
    and not is_mostly_fraction(fit, @search)
}

spec fn Detector.is_measured(self, fit: Fit) -> Bool {
  is_in_range(fit.schedule, @search) and fit.is_true_of(@times, @search.tolerance)
}

spec fn Detector.is_seen_as(self, stream: Stream) -> Bool {
  stream.times == @times and stream.search == @search
}
