// Chooses the rates at which an octave of periods is folded.
//
// A rate that's slightly wrong smears a rhythm over the bins, and more so the longer the stream.
// Fine enough rates for a long stream would be far too many to keep. So a short stream gets an even
// grid of them, and a long one gets finer rates around those that have done best.

import ./histogram { Histogram, Rate, Width, bin_bits, bin_count, max_cycles }
import ./search { Search }
import ./ticks { Time }

// A whole octave starts with 2^9 evenly spaced rates, which are enough for 16 to 32 cycles.
const grid_bits = 9

// The number of rates that are kept at each level of a zoom.
const survivors = 24

// Returns rates from the octave's shortest period to its longest. They may pass each by one step.
pub fn grid(octave: Search) -> List<Rate> {
  shift = octave.shortest.bit_width() + grid_bits
  (fewest, most) = cycle_range(octave, shift)
  List.filled_by(most - fewest + 1, step => Rate { cycles: most - step, shift })
}

fn cycle_range(octave: Search, shift: Int) -> (Int, Int) {
  ticks = i128(1) << shift
  (Int(ticks / octave.longest), Int((ticks + octave.shortest - 1) / octave.shortest))
}

// A true rate is at most half a step from a candidate, and takes this long to drift a bin from it.
fn steady_ticks(rate: Rate) -> i128 { i128(1) << (rate.shift + 1 - bin_bits) }

// Whether a stream is too long for rates that are spaced as this one is.
pub fn needs_zoom(rate: Rate, times: [Time]) -> Bool {
  // Past this, a finer rate wouldn't fit. It takes a span of over 2^55 cycles.
  if times.is_empty() or rate.cycles > max_cycles / 8 { return false }
  times[times.size - 1] - times[0] >= steady_ticks(rate)
}

// Starting from the grid, keeps the best rates and halves the spacing around them, until it's fine
// enough for the whole stream. The result is in the grid's order.
pub fn zoom(octave: Search, times: [Time]) -> List<Rate> {
  width = peak_width(octave)
  var rates = grid(octave)
  while needs_zoom(rates[0], times) {
    steady = steady_ticks(rates[0])
    stretches =
      times.chunks_by(time => (time - times[0]) / steady).filter(stretch => stretch.size > 1)
    var scored = rates.map(rate => (rate, strength(rate, stretches, width)))
    scored.sort_by(((_, score)) => -score)
    rates = finer(scored.first_items(survivors).map(((rate, _)) => rate), octave)
  }

  rates
}

// Each stretch is short enough not to smear, and is folded by itself. So every event has a say at
// every level, and it doesn't matter where in the stream a rhythm begins or pauses.
fn strength(rate: Rate, stretches: [[Time]], width: Width) -> Int {
  stretches.sum(stretch => Histogram(rate, stretch).peak(width).filled)
}

// Returns these rates, and those halfway to their neighbors.
fn finer(rates: [Rate], octave: Search) -> List<Rate> {
  shift = rates[0].shift + 1
  (fewest, most) = cycle_range(octave, shift)
  var cycles = rates.flat_map(rate => [2 * rate.cycles - 1, 2 * rate.cycles, 2 * rate.cycles + 1])
  cycles.retain(count => fewest <= count <= most)
  cycles.sort_by(count => -count)
  cycles.dedup()
  cycles.map(count => Rate { cycles: count, shift })
}

// Enough bins for events on both sides of a beat, and one more since beats don't line up with bins.
// A peak of over half the cycle would tell less, not more.
pub fn peak_width(octave: Search) -> Width {
  covered = (i128(2 * octave.tolerance + 1) * bin_count - 1) / octave.shortest + 1
  Width(min(Int(covered) + 1, bin_count / 2))
}
