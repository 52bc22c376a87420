// A spell is a long, steady series of a schedule's filled beats.
//
// A job that was moved leaves most of each schedule's beats empty, and on round minutes it may fill
// no more than chance would overall. So its longest spell is also judged apart from the rest.

import ./runs { groups }
import ./schedule { Hit }
import ./zones { Zone, surprises }

// A long, steady spell has at least this many filled beats.
pub const spell_size = 20

// A spell ends at a gap that's over this many times the median one.
pub const spell_factor = 4

// Returns the hits of the spell that has the most, if that's long and fills over half of its beats.
pub fn longest_spell(hits: [Hit]) -> List<Hit>? {
  claim if result is some(spell) { spell.size >= spell_size }

  spell = try groups(hits, spell_factor).max_by(group => group.size)
  cycles = spell[spell.size - 1].beat - spell[0].beat
  if spell.size >= spell_size and cycles < 2 * spell.size - 1 { copy spell } else { none }
}

// The hits and the beats of a schedule's longest spell, and those outside it.
pub data Spell { hits: List<Hit>, beats: Int, others: List<Hit>, other_beats: Int }
  where hits.size > 0 and beats > 0 and other_beats >= 0

// A spell has to leave at least one beat in this many outside it. A longer one is nearly the whole
// schedule, so there's no move to allow for.
const beats_per_outsider = 10

// Returns none if there's no spell to judge apart. `beats` is the number that the stream spans.
pub fn spell_to_judge_apart(hits: [Hit], beats: Int) -> Spell? {
  inside = try longest_spell(hits)
  (first, last) = (inside[0].beat, inside[inside.size - 1].beat)
  spell_beats = last - first + 1
  if not (0 < spell_beats <= beats - beats / beats_per_outsider) { return none }

  others = hits.filter(hit => not (first <= hit.beat <= last))
  Spell { hits: inside, beats: spell_beats, others, other_beats: beats - spell_beats }
}

// How surprising the two parts are together, in each zone that the spell has a hit in. Each part
// has zones of its own, since the stream may have been busier during one.
pub fn Spell.surprises(self, in_spell: [Zone], elsewhere: [Zone]) -> List<F64> {
  from_others = surprises(@others, @other_beats, elsewhere)
  var both = surprises(@hits, @beats, in_spell)
  for at, edit each in both { each += from_others.get(at) else 0.0 }
  both
}
