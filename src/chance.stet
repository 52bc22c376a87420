// Scores a schedule by how unlikely it is that chance alone would fill so many of its cycles, with
// events so close to its beats.

import math
import ./clock { Grain, clock_blur, clock_grain }
import ./flanks { Flanks, slots_per_side }
import ./odds { beyond_luck, surprise }
import ./runs { longest_spell, without_stragglers }
import ./schedule { Hit, Schedule, max_beat }
import ./search { Search }
import ./ticks { Time }

// How a stream would look to a schedule that has nothing to do with it.
pub type Chance {
  search: Search,
  first: Time,
  last: Time,
  times: List<Time>,
  grain: Grain,
  windows: List<Window>,
} where windows.size > 0

// The ticks within `reach` of a beat. `coverage` is the chance that an event is among them when the
// beat is placed at random.
type Window { reach: Int, width: F64, coverage: F64 }

pub fn Chance.new(search: Search, times: [Time]) -> Chance {
  require times.size > 0

  with_grain(search, times, 1)
}

// The same for some of this stream's events. A few of them may hide the clock's step, so that's
// carried over. And if the others were taken from around a rhythm's beats, these are crowded into
// the time that's left, which would look like a rhythm too. `taken` is the share that isn't left.
pub fn Chance.among(self, times: [Time], taken: F64) -> Chance {
  require times.size > 0

  var chance = with_grain(@search, times, @grain)
  for edit window in chance.windows {
    // However little time is left, they're no denser than all of the events were.
    densest = @windows.first_where(other => other.reach == window.reach)?.coverage else 1.0
    crowded = if taken < 1.0 { window.coverage / (1.0 - taken) } else { densest }
    window.coverage = max(window.coverage, min(crowded, densest))
  }

  chance
}

fn with_grain(search: Search, times: [Time], least: Grain) -> Chance {
  require times.size > 0

  (first, last) = (times[0], times[times.size - 1])
  gaps = List.filled_by(times.size - 1, at => Int(times[at + 1]) - times[at])
  grain = max(clock_grain(gaps, search), least)

  // Narrower windows give credit to events that cluster more tightly than they had to.
  var windows = List<Window>()
  for halvings in 0..=search.tolerance.bit_width() {
    reach = search.tolerance >> halvings
    width = max((2 * reach + 1).round_up(grain), 2 * reach + clock_blur(search))
    covered = F64(gaps.sum(gap => i128(min(gap, width)))) + F64(width)
    windows.push(Window {
      reach,
      width: F64(width),
      coverage: covered / (F64(last - first) + F64(width)),
    })
  }

  Chance { search, first, last, times: copy times, grain, windows }
}

// Estimates the logarithm of the odds against chance doing this well at any period and phase.
// `closest` has the closest event to each beat that was filled.
pub fn Chance.score(self, schedule: Schedule, closest: [Hit]) -> F64 {
  evidence = without_stragglers(closest, schedule.first_beat_from(@last))
  beats = @beats_of(schedule)
  spell = longest_spell(evidence) else []

  // A crowd only lowers a score, so most schedules are spared the passes that look for one.
  overall = @score_at_best(schedule, evidence)
  by_spell = @score_by_spell(schedule, evidence, spell, @windows, @windows)
  if max(overall, by_spell) <= 0.0 { return max(overall, by_spell) }

  windows = @windows_at(schedule, evidence.size)
  score = @best_score(schedule, surprises(evidence, beats, windows))
  if by_spell <= score { return score }
  max(score, @score_by_spell(schedule, evidence, spell, @windows_during(spell, schedule), windows))
}

// The score over the whole stream, if no crowd is allowed for.
pub fn Chance.score_at_best(self, schedule: Schedule, evidence: [Hit]) -> F64 {
  @best_score(schedule, surprises(evidence, @beats_of(schedule), @windows))
}

// A job that was moved leaves most of each schedule's beats empty, and on round minutes it may fill
// no more than chance would overall. So its longest spell is judged apart from the other beats.
fn Chance.score_by_spell(
  self,
  schedule: Schedule,
  evidence: [Hit],
  spell: [Hit],
  inside: [Window],
  outside: [Window],
) -> F64 {
  if spell.is_empty() { return -F64.infinity() }

  (first, last) = (spell[0].beat, spell[spell.size - 1].beat)
  (beats, spell_beats) = (@beats_of(schedule), last - first + 1)
  if not (0 < spell_beats <= beats - beats / 10) { return -F64.infinity() }

  others = evidence.filter(hit => not (first <= hit.beat <= last))
  from_others = surprises(others, beats - spell_beats, outside)
  var both = surprises(spell, spell_beats, inside)
  for at, edit each in both { each += from_others.get(at) else 0.0 }

  // A spell could have begun at any beat.
  @best_score(schedule, both) - F64(beats).ln()
}

// The stream may have been busier than usual during a spell.
fn Chance.windows_during(self, spell: [Hit], schedule: Schedule) -> List<Window> {
  if spell.is_empty() { return copy @windows }

  times = @times.filter(time => spell[0].time <= time <= spell[spell.size - 1].time)
  if times.is_empty() { return copy @windows }

  local = with_grain(@search, times, @grain).windows_at(schedule, spell.size)
  List.filled_by(min(@windows.size, local.size), at => {
    if local[at].coverage > @windows[at].coverage { local[at] } else { @windows[at] }
  })
}

// How surprising it is that so many of some beats were filled, in each window that has any hit.
fn surprises(hits: [Hit], beats: Int, windows: [Window]) -> List<F64> {
  require beats >= -2 * max_beat

  var all = List<F64>()
  for window in windows {
    filled = hits.count(hit => hit.offset.abs() <= window.reach)
    if filled == 0 { break }
    all.push(surprise(filled, beats, window.coverage))
  }

  all
}

// The more schedules there are to tell apart, the better the luckiest of them does.
fn Chance.best_score(self, schedule: Schedule, by_window: [F64]) -> F64 {
  range = (F64(@search.longest) / F64(@search.shortest)).ln()

  var best = -F64.infinity()
  for at, window in @windows {
    evidence = by_window.get(at) else break
    phases = max(schedule.period_in_ticks() / window.width, 1.0)
    periods = 1.0 + range * F64(@last - @first) / window.width
    best = max(best, evidence - (phases * periods).ln())
  }

  best
}

fn Chance.beats_of(self, schedule: Schedule) -> Int {
  schedule.first_beat_from(@last + @search.tolerance + 1)
    - schedule.first_beat_from(@first - @search.tolerance)
}

// The windows as they are at a schedule's beats, which are easier to hit if they're in a crowd.
fn Chance.windows_at(self, schedule: Schedule, filled: Size) -> List<Window> {
  claim result.size == @windows.size

  (widest, beats) = (@windows[0], @beats_of(schedule))
  expected = F64(beats) * widest.coverage

  // A thin crowd may only show in wider slots. It can't fill most beats, as a young timetable does.
  is_sparse = expected < 1.0 and F64(filled) < 0.75 * F64(beats)

  var windows = copy @windows
  for scale in [1.0, 4.0].first_items(if is_sparse { 2 } else { 1 }) {
    flanks = Flanks(schedule, @times, beats, scale * widest.width)
    slots = scale * F64(slots_per_side)
    if not is_crowd(slots * flanks.filled(widest.width), slots * expected) { continue }

    for edit window in windows {
      window.coverage = max(window.coverage, flanks.filled(window.width) / F64(beats))
    }
  }

  windows
}

// Whether luck would give so many events too seldom, by Chernoff's bound.
fn is_crowd(found: F64, expected: F64) -> Bool {
  found > expected and found * (found / expected).ln() - found + expected >= beyond_luck
}

// The logarithm of the odds against so many events being on a schedule's beats, out of those that
// are left when `explained` of them are set aside. Each beat takes in this many `windows`.
pub fn Chance.score_of_rest(
  self,
  schedule: Schedule,
  on_beat: Size,
  explained: Size,
  windows: F64 = 1.0,
) -> F64 {
  crowding = @windows_at(schedule, on_beat)[0].coverage / @windows[0].coverage
  share = windows * crowding * @windows[0].width / schedule.period_in_ticks()
  surprise(on_beat, @times.size - explained, share)
}

// How far a gap can be from its true length, when the events at both ends are on their beats.
pub fn Chance.gap_reach(self) -> Int { 2 * @search.tolerance + clock_blur(@search) }

// The logarithm of the odds against so many of some events being followed by another, at a given
// gap or within `gap_reach` of it.
pub fn Chance.score_of_gap(self, followed: Size, events: Size) -> F64 {
  surprise(followed, events, 2.0 * @windows[0].coverage)
}

// The logarithm of the odds against these runs lining up so well, if they began at random, as did
// `elsewhere` more that are off the beats.
pub fn Chance.score_of_lineup(self, schedule: Schedule, runs: [[Hit]], elsewhere: Size) -> F64 {
  proved require every run in runs { run.size > 0 }

  length = runs.map(run => Int(run[run.size - 1].time) - run[0].time).max() else return 0.0
  tightest = @windows.last_where(
    window => runs.all(run => run.all(hit => hit.offset.abs() <= window.reach))
  ) else @windows[0]
  offsets = runs.map(run => math.sum_of(run, hit => F64(hit.offset)) / F64(run.size))
  count = runs.size + elsewhere

  // Chance only gets to try the periods that suit the runs' own gaps. Over the whole stream, those
  // drift apart by this many ticks.
  drift = 2.0 * tightest.width / F64(length) * F64(@last - @first)

  var best = -F64.infinity()
  for window in @windows {
    lined_up = offsets.count(offset => offset.abs() <= F64(window.reach) + 0.5)
    if lined_up == 0 { break }

    // Any one of the runs sets the phase, so only the others are evidence.
    evidence = surprise(lined_up - 1, count - 1, window.width / schedule.period_in_ticks())
    best = max(best, evidence - (F64(count) * (1.0 + drift / window.width)).ln())
  }

  best
}
