// A job that was moved leaves most of each schedule's beats empty, and on round minutes it may fill
// no more than chance would overall. So its longest spell is also judged apart from the rest.

import ./runs { longest_spell }
import ./schedule { Hit }
import ./zones { Zone, surprises }

// A schedule's hits and beats, in its longest spell and outside it.
pub data Split { spell: List<Hit>, spell_beats: Int, others: List<Hit>, other_beats: Int }
  where spell.size > 0 and spell_beats > 0 and other_beats >= 0

// A spell has to leave at least one beat in this many outside it. A longer one is nearly the whole
// schedule, so there's no move to allow for.
const beats_per_outsider = 10

// Returns none if there's no spell to judge apart. `beats` is the number that the stream spans.
pub fn split_at_spell(hits: [Hit], beats: Int) -> Split? {
  spell = try longest_spell(hits)
  (first, last) = (spell[0].beat, spell[spell.size - 1].beat)
  spell_beats = last - first + 1
  if not (0 < spell_beats <= beats - beats / beats_per_outsider) { return none }

  others = hits.filter(hit => not (first <= hit.beat <= last))
  Split { spell, spell_beats, others, other_beats: beats - spell_beats }
}

// How surprising the two parts are together, in each zone that the spell has a hit in. Each part
// has zones of its own, since the stream may have been busier during one.
pub fn Split.surprises(self, in_spell: [Zone], elsewhere: [Zone]) -> List<F64> {
  from_others = surprises(@others, @other_beats, elsewhere)
  var both = surprises(@spell, @spell_beats, in_spell)
  for at, edit each in both { each += from_others.get(at) else 0.0 }
  both
}
