// Scores a schedule by how unlikely it is that chance alone would fill so many of its cycles, with
// events so close to its beats.

import ./clock { Grain, clock_blur, clock_grain }
import ./crowds { allowing_for_crowds }
import ./odds { surprise }
import ./runs { without_stragglers }
import ./schedule { Hit, Schedule }
import ./search { Search }
import ./spells { Spell, spell_to_judge_apart }
import ./ticks { Time }
import ./zones { Zone, surprises, zones_of }

// How a stream would look to a schedule that has nothing to do with it.
pub type Chance {
  search: Search,
  pub readonly first: Time,
  pub readonly last: Time,
  times: List<Time>,
  grain: Grain,
  pub readonly zones: List<Zone>,
} where zones.size > 0

pub fn Chance.new(search: Search, times: [Time]) -> Chance {
  require times.size > 0

  with_grain(search, times, 1)
}

// The same for some of this stream's events. A few of them may hide the clock's step, so that's
// carried over. And if the others were taken from around a rhythm's beats, these are crowded into
// the time that's left, which would look like a rhythm too. `taken` is the share that isn't left.
pub fn Chance.among(self, times: [Time], taken: F64) -> Chance {
  require times.size > 0

  var chance = with_grain(@search, times, @grain)
  for edit zone in chance.zones {
    // However little time is left, they're no denser than all of the events were.
    densest = @zones.first_where(other => other.reach == zone.reach)?.coverage else 1.0
    crowded = if taken < 1.0 { zone.coverage / (1.0 - taken) } else { densest }
    zone.coverage = max(zone.coverage, min(crowded, densest))
  }

  chance
}

fn with_grain(search: Search, times: [Time], least: Grain) -> Chance {
  require times.size > 0

  (first, last) = (times[0], times[times.size - 1])
  gaps = List.filled_by(times.size - 1, at => Int(times[at + 1]) - times[at])
  grain = max(clock_grain(gaps, search), least)
  zones = zones_of(gaps, last - first, grain, search)
  Chance { search, first, last, times: copy times, grain, zones }
}

// Estimates the logarithm of the odds against chance doing this well at any period and phase.
// `closest` has the closest event to each beat that was filled. The schedule is scored as a whole,
// and with its longest spell apart, and gets the better of the two.
pub fn Chance.score(self, schedule: Schedule, closest: [Hit]) -> F64 {
  evidence = without_stragglers(closest, schedule.first_beat_from(@last))
  spell = spell_to_judge_apart(evidence, @beats_of(schedule))

  // Looking for a crowd takes more passes over the events, and can only lower a score. So each is
  // first worked out as if there were none, and most schedules need no more.
  spell_at_best = spell.map(each => @spell_score_at_best(schedule, each)) else -F64.infinity()
  at_best = max(@score_at_best(schedule, evidence), spell_at_best)
  if at_best <= 0.0 { return at_best }

  crowded = @zones_at(schedule, evidence.size)
  as_a_whole = @whole_score(schedule, evidence, crowded)
  if spell is some(promising) and spell_at_best > as_a_whole {
    max(as_a_whole, @spell_score_in_crowds(schedule, promising, crowded))
  } else {
    as_a_whole
  }
}

// The score as a whole, if no crowd is allowed for.
pub fn Chance.score_at_best(self, schedule: Schedule, evidence: [Hit]) -> F64 {
  @whole_score(schedule, evidence, @zones)
}

fn Chance.whole_score(self, schedule: Schedule, evidence: [Hit], zones: [Zone]) -> F64 {
  @best_score(schedule, surprises(evidence, @beats_of(schedule), zones))
}

// With no crowd, the spell's beats are as easy to fill as any others.
fn Chance.spell_score_at_best(self, schedule: Schedule, spell: Spell) -> F64 {
  @spell_score(schedule, spell.surprises(in_spell: @zones, elsewhere: @zones))
}

// `crowded` has the zones at this schedule's beats, over the whole stream.
fn Chance.spell_score_in_crowds(self, schedule: Schedule, spell: Spell, crowded: [Zone]) -> F64 {
  in_spell = @zones_during(spell.hits, schedule)
  @spell_score(schedule, spell.surprises(in_spell, elsewhere: crowded))
}

// A spell could have begun at any beat, which gives chance that many more tries.
fn Chance.spell_score(self, schedule: Schedule, by_zone: [F64]) -> F64 {
  @best_score(schedule, by_zone) - F64(@beats_of(schedule)).ln()
}

// The more schedules there are to tell apart, the better the luckiest of them does.
fn Chance.best_score(self, schedule: Schedule, by_zone: [F64]) -> F64 {
  range = (F64(@search.longest) / F64(@search.shortest)).ln()

  var best = -F64.infinity()
  for at, zone in @zones {
    evidence = by_zone.get(at) else break
    phases = max(schedule.period_in_ticks() / zone.width, 1.0)
    periods = 1.0 + range * F64(@last - @first) / zone.width
    best = max(best, evidence - (phases * periods).ln())
  }

  best
}

fn Chance.beats_of(self, schedule: Schedule) -> Int {
  schedule.first_beat_from(@last + @search.tolerance + 1)
    - schedule.first_beat_from(@first - @search.tolerance)
}

// The zones as they are at a schedule's beats, which are easier to hit if they're in a crowd.
fn Chance.zones_at(self, schedule: Schedule, filled: Size) -> List<Zone> {
  claim result.size == @zones.size

  allowing_for_crowds(@zones, schedule, @times, @beats_of(schedule), filled)
}

// The same during a spell, when the stream may have been busier than it was overall.
fn Chance.zones_during(self, spell: [Hit], schedule: Schedule) -> List<Zone> {
  require spell.size > 0

  times = @times.filter(time => spell[0].time <= time <= spell[spell.size - 1].time)
  if times.is_empty() { return copy @zones }

  local = with_grain(@search, times, @grain).zones_at(schedule, spell.size)
  List.filled_by(min(@zones.size, local.size), at => {
    if local[at].coverage > @zones[at].coverage { local[at] } else { @zones[at] }
  })
}

// The logarithm of the odds against so many events being on a schedule's beats, out of those that
// are left when `explained` of them are set aside. Each beat takes in `spread` times the widest
// zone.
pub fn Chance.score_of_rest(
  self,
  schedule: Schedule,
  on_beat: Size,
  explained: Size,
  spread: F64 = 1.0,
) -> F64 {
  crowding = @zones_at(schedule, on_beat)[0].coverage / @zones[0].coverage
  share = spread * crowding * @zones[0].width / schedule.period_in_ticks()
  surprise(on_beat, @times.size - explained, share)
}

// How far a gap can be from its true length, when the events at both ends are on their beats.
pub fn Chance.gap_reach(self) -> Int { 2 * @search.tolerance + clock_blur(@search) }

// The logarithm of the odds against so many of some events being followed by another, at a given
// gap or within `gap_reach` of it.
pub fn Chance.score_of_gap(self, followed: Size, events: Size) -> F64 {
  surprise(followed, events, 2.0 * @zones[0].coverage)
}
