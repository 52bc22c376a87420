// What a detector looks for.

import ./ticks { Period, max_period }

pub type Tolerance = Int where 0 <= it < max_period / 2

// The tolerance is under half of any period, so no event can belong to two beats.
pub data Search { shortest: Period, longest: Period, tolerance: Tolerance }
  where shortest <= longest and 2 * tolerance < shortest

// Splits the range of periods at each power of two.
pub fn Search.octaves(self) -> List<Search> {
  var octaves = List<Search>(), shortest = @shortest
  loop {
    decreases @longest - shortest

    longest = min(1 << shortest.bit_width(), @longest)
    octaves.push(Search { ..self, shortest, longest })
    if longest == @longest { return octaves }
    shortest = longest
  }
}
