// Turns a rough schedule, such as a histogram's peak gives, into ones that are as exact as the
// events allow. Nothing here is trusted: whatever it proposes is then measured against the events.

import ./fractions { runs_keep_a_multiple }
import ./line {
  Line, Point, Position, Slopes, bridge, consensus, least_squares, minimax, standard_error,
}
import ./nearby { guides, guides_among, near_the_beats, tuning_reach }
import ./runs { has_adjacent_beats, longest_run }
import ./schedule { Hit, Schedule, closest_to_each_beat, fine_per_tick }
import ./search { Search, is_in_range }
import ./stream { Stream }

// A rough schedule. If there's a rhythm here, its events are at most `reach` from these beats.
pub data Lead { schedule: Schedule, reach: Int } where reach >= 0

// The first round takes in the events that the consensus didn't sample, and the second settles.
const rounds = 2

// Returns a few schedules that suit the events near a lead, or none if they fill under two beats.
pub fn tune(lead: Lead, stream: Stream) -> List<Schedule> {
  claim every schedule in result { is_in_range(schedule, stream.search) }

  rough = lead.schedule
  nearby = rough.hits(stream.times, min(lead.reach, rough.widest_reach()))
  agreed = agree(rough, nearby, stream.search) else return []
  proposals = settle(agreed, stream)
  bridged = across_outages(agreed, guides(agreed, stream), stream)
    else across_short_runs(rough, nearby, stream)
    else return proposals
  settle(bridged, stream) + proposals
}

// If runs are only a few beats long, more events may agree on a line through one from each than on
// any run. The lead's wider reach still takes in whole runs, so this starts from one of those.
fn across_short_runs(rough: Schedule, nearby: [Hit], stream: Stream) -> Schedule? {
  proved require rough.has_hits(nearby)
  claim if result is some(schedule) { is_in_range(schedule, stream.search) }

  bridged = try across_outages(rough, closest_to_each_beat(nearby), stream)

  // Runs that keep a period of their own are likelier to be a slower job and its retries.
  if runs_keep_a_multiple(bridged, guides(bridged, stream), stream.search) { none } else { bridged }
}

// Over an outage, a rough period can gain or lose whole cycles, and so suit one run and miss the
// others. Returns the schedule that carries the longest run of `filled` on to the most events
// elsewhere, or none if that run already spans half of the stream.
fn across_outages(rough: Schedule, filled: [Hit], stream: Stream) -> Schedule? {
  proved require rough.has_hits(filled)
  claim if result is some(schedule) { is_in_range(schedule, stream.search) }

  // A run with no two beats in a row may be a fraction's, which has so many beats that it could be
  // made to join runs that are out of step.
  run = longest_run(filled)
  if not has_adjacent_beats(run) { return none }

  (first, last) = (run[0], run[run.size - 1])
  if last.time - first.time >= stream.span() / 2 { return none }

  along_run = least_squares(to_points(rough, run), slopes(rough, stream.search))
  local = corrected(rough, along_run, stream.search)
  others = guides_among(local.hits(stream.times, local.widest_reach()), local, stream)
    .filter(hit => not (first.time <= hit.time <= last.time))

  // A steeper correction would lose the ends of the run.
  reach = F64(tuning_reach(stream.search))
  steepest = reach / F64(last.beat - first.beat)
  Slopes { low, high } = slopes(local, stream.search)
  allowed = Slopes { low: max(low, -steepest), high: min(high, steepest) }

  pivot = local.first_beat_from(run[run.size / 2].time)
  line = bridge(to_points(local, others), pivot, local.period_in_ticks(), reach, allowed)
  corrected(local, line, stream.search)
}

// Returns the schedule that most of these hits agree on.
fn agree(rough: Schedule, hits: [Hit], search: Search) -> Schedule? {
  proved require rough.has_hits(hits)
  claim if result is some(schedule) { is_in_range(schedule, search) }

  line = try consensus(to_points(rough, hits), F64(tuning_reach(search)), slopes(rough, search))
  corrected(rough, line, search)
}

// Returns a first guess, and other schedules that are fitted to all the events near its beats.
fn settle(start: Schedule, stream: Stream) -> List<Schedule> {
  proved require is_in_range(start, stream.search)
  claim every schedule in result { is_in_range(schedule, stream.search) }

  // The guess may have been drawn to a straggler, and if so it's made again without that.
  closest = closest_to_each_beat(near_the_beats(start, stream))
  kept = guides_among(closest, start, stream)
  var current = start
  if kept.size < closest.size { current = agree(start, kept, stream.search) else return [] }

  var proposals: List<Schedule> = [current]
  for round in 1..=rounds {
    points = to_points(current, guides(current, stream))
    if points.size < 2 { break }

    allowed = slopes(current, stream.search)
    average = corrected(current, least_squares(points, allowed), stream.search)
    if round == rounds {
      // The steadiest estimate goes first, so that it wins a tie.
      proposals = [average, corrected(current, minimax(points, allowed), stream.search)] + proposals
    }

    current = average
  }

  proposals
}

// Returns the schedule that's fitted to these hits by least squares, if they're on several beats.
pub fn averaged(schedule: Schedule, hits: [Hit], search: Search) -> Schedule? {
  proved require schedule.has_hits(hits)
  claim if result is some(fitted) { is_in_range(fitted, search) }

  if not are_on_several_beats(hits) { return none }
  corrected(schedule, least_squares(to_points(schedule, hits), slopes(schedule, search)), search)
}

// Returns the schedules whose worst miss of these hits is smallest, at this period and at any.
pub fn enclosing(schedule: Schedule, hits: [Hit], search: Search) -> List<Schedule> {
  proved require schedule.has_hits(hits)
  claim every fitted in result { is_in_range(fitted, search) }

  if not are_on_several_beats(hits) { return [] }
  points = to_points(schedule, hits)
  level = minimax(points, Slopes { low: 0.0, high: 0.0 })
  tilted = minimax(points, slopes(schedule, search))
  [corrected(schedule, level, search), corrected(schedule, tilted, search)]
}

fn are_on_several_beats(hits: [Hit]) -> Bool {
  hits.size >= 2 and hits[0].beat != hits[hits.size - 1].beat
}

// How many ticks a tuned schedule may be off by at some beat, which is three standard errors. It's
// at most half a period, since by then any time is that close to a beat.
pub fn uncertainty(schedule: Schedule, filled: [Hit], beat: Position) -> Int {
  proved require schedule.has_hits(filled)
  claim 0 <= result <= schedule.widest_reach()

  // The hundredth keeps a float's rounding error from adding a tick for a perfect stream.
  ticks = 3.0 * standard_error(to_points(schedule, filled), beat) - 0.01
  ticks.ceil().to_int_clamped(0, schedule.widest_reach())
}

// An event is taken to be in the middle of its tick.
pub fn to_points(schedule: Schedule, hits: [Hit]) -> List<Point> {
  proved require schedule.has_hits(hits)
  claim result.size == hits.size and every at, hit in hits { result[at].beat == hit.beat }

  hits.map(hit => {
    middle = i128(hit.time) * fine_per_tick + fine_per_tick / 2
    Point { beat: hit.beat, offset: to_ticks(middle - schedule.fine_time_of(hit.beat)) }
  })
}

// The corrections that keep a schedule's period in the range.
fn slopes(schedule: Schedule, search: Search) -> Slopes {
  Slopes {
    low: to_ticks(i128(search.shortest) * fine_per_tick - schedule.period),
    high: to_ticks(i128(search.longest) * fine_per_tick - schedule.period),
  }
}

pub fn corrected(schedule: Schedule, line: Line, search: Search) -> Schedule {
  proved require -(1 << 70) <= schedule.due(line.through.beat) <= 1 << 70
  claim is_in_range(result, search)

  // The slope was limited as a float, so rounding can leave it just outside the range.
  period = (schedule.period + to_fine(line.slope)).clamp(
    i128(search.shortest) * fine_per_tick,
    i128(search.longest) * fine_per_tick,
  )
  Schedule.through(schedule.fine_time_of(line.through.beat) + to_fine(line.through.offset), period)
}

fn to_ticks(fine: i128) -> F64 { F64(fine) / F64(fine_per_tick) }

fn to_fine(ticks: F64) -> i128 {
  claim result.abs() <= 1 << 112

  whole = ticks.trunc().to_int() else panic("a correction is less than the stream's span")
  fraction = (ticks - ticks.trunc()) * F64(fine_per_tick)
  i128(whole) * fine_per_tick + (fraction.round().to_int() else never)
}
