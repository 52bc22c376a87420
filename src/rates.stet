// Chooses the rates at which an octave of periods is folded.
//
// A rate that's slightly wrong smears a rhythm over the bins, and more so the longer the stream.
// Fine enough rates for a long stream would be far too many to keep. So a short stream gets an even
// grid of them, and a long one gets finer rates around those that have done best.

import ./histogram {
  Cycles, Histogram, Rate, Shift, Width, bin_bits, bin_count, max_cycles, max_shift,
}
import ./search { Octave }
import ./ticks { Time }

// A whole octave starts with 2^9 evenly spaced rates, which are enough for 16 to 32 cycles.
const grid_bits = 9

// The number of rates that are kept at each level of a zoom.
const survivors = 24

// An octave always has some rates, and they all have the same spacing.
pub spec fn are_rates_for(rates: [Rate], octave: Octave) -> Bool {
  rates.size > 0 and every rate in rates { rate.shift == rates[0].shift and is_in(rate, octave) }
}

// A rate's period may be outside its octave by less than one step.
pub spec fn is_in(rate: Rate, octave: Octave) -> Bool {
  opaque

  (rate.cycles - 1) * octave.shortest < 1 << rate.shift < (rate.cycles + 1) * octave.longest
}

// Returns rates from the octave's shortest period to its longest.
pub fn grid(octave: Octave) -> List<Rate> {
  claim result.size > 0
  claim are_rates_for(result, octave)

  shift = octave.shortest.bit_width() + grid_bits
  (fewest, most) = cycle_range(octave, shift)
  prove 1 <= fewest <= most <= 1 << (grid_bits + 1)
  List.filled_by(Int(most - fewest + 1), step => rate_in(octave, Int(most) - step, shift))
}

fn cycle_range(octave: Octave, shift: Shift) -> (i128, i128) {
  claim 0 <= result.0 <= result.1
  claim result.0 * octave.longest <= 1 << shift < (result.0 + 1) * octave.longest
  claim (result.1 - 1) * octave.shortest < 1 << shift <= result.1 * octave.shortest

  ticks = i128(1) << shift
  (ticks / octave.longest, (ticks + octave.shortest - 1) / octave.shortest)
}

fn rate_in(octave: Octave, cycles: Cycles, shift: Shift) -> Rate {
  proved require (cycles - 1) * octave.shortest < 1 << shift < (cycles + 1) * octave.longest
  claim result.cycles == cycles and result.shift == shift

  Rate { cycles, shift }
}

// A true rate is at most half a step from a candidate, and takes this long to drift a bin from it.
fn steady_ticks(rate: Rate) -> i128 { i128(1) << (rate.shift + 1 - bin_bits) }

// Whether a stream is too long for rates that are spaced as this one is.
pub fn needs_zoom(rate: Rate, times: [Time]) -> Bool {
  // Past this, a finer rate wouldn't fit. It takes a span of over 2^55 cycles.
  if times.is_empty() or rate.cycles > max_cycles / 8 { return false }
  times[times.size - 1] - times[0] >= steady_ticks(rate)
}

// Starting from the grid, keeps the best rates and halves the spacing around them, until it's fine
// enough for the whole stream. The result is in the grid's order.
pub fn zoom(octave: Octave, times: [Time]) -> List<Rate> {
  claim are_rates_for(result, octave) and not needs_zoom(result[0], times)

  width = peak_width(octave)
  var rates = grid(octave)
  for shift in rates[0].shift..max_shift {
    invariant rates.size > 0
    invariant are_rates_for(rates, octave) and rates[0].shift == shift

    if not needs_zoom(rates[0], times) { break }
    steady = steady_ticks(rates[0])
    stretches =
      times.chunks_by(time => (time - times[0]) / steady).filter(stretch => stretch.size > 1)
    var scored = rates.map(rate => (rate, strength(rate, stretches, width)))
    scored.sort_with((a, b) => a.1 > b.1)
    prove every rate in rates { rate.cycles <= 2 * rates[0].cycles + 2 } by {
      are_within_a_factor_of_two(rate, rates[0], octave)
    }

    rates = finer(scored.first_items(survivors).map(((rate, _)) => rate), octave)
  }

  rates
}

proof fn are_within_a_factor_of_two(a: Rate, b: Rate, octave: Octave) {
  require a.shift == b.shift, is_in(a, octave), is_in(b, octave)
  claim a.cycles <= 2 * b.cycles + 2
}

// Each stretch is short enough not to smear, and is folded by itself. So every event has a say at
// every level, and it doesn't matter where in the stream a rhythm begins or pauses.
fn strength(rate: Rate, stretches: [[Time]], width: Width) -> i128 {
  stretches.sum(stretch => i128(Histogram(rate, stretch).peak(width).filled))
}

// Returns these rates, and those halfway to their neighbors.
fn finer(rates: [Rate], octave: Octave) -> List<Rate> {
  proved require are_rates_for(rates, octave)
  proved require every rate in rates { can_be_refined(rate) }
  claim result.size > 0
  claim are_rates_for(result, octave) and result[0].shift == rates[0].shift + 1

  var refined = rates.flat_map(rate => around(rate, octave))
  prove around(rates[0], octave).size > 0
  prove refined.size > 0
  prove every rate in refined { rate.shift == rates[0].shift + 1 and is_in(rate, octave) }
  refined.sort_by(rate => -rate.cycles)
  prove every rate in refined { rate.shift == rates[0].shift + 1 and is_in(rate, octave) }
  refined.dedup()
  prove every rate in refined { rate.shift == rates[0].shift + 1 and is_in(rate, octave) }
  refined
}

spec fn can_be_refined(rate: Rate) -> Bool {
  rate.shift < max_shift and rate.cycles < max_cycles / 2
}

fn around(rate: Rate, octave: Octave) -> List<Rate> {
  proved require is_in(rate, octave) and can_be_refined(rate)
  claim result.size > 0
  claim every each in result { each.shift == rate.shift + 1 and is_in(each, octave) }

  shift = rate.shift + 1
  (fewest, most) = cycle_range(octave, shift)
  low = max(i128(2 * rate.cycles - 1), fewest)
  high = min(i128(2 * rate.cycles + 1), most)

  // One of the three is always in range, so an octave is never left without rates.
  prove low <= high
  List.filled_by(Int(high - low + 1), step => rate_in(octave, Int(high) - step, shift))
}

// Enough bins for events on both sides of a beat, and one more since beats don't line up with bins.
// A peak of over half the cycle would tell less, not more.
pub fn peak_width(octave: Octave) -> Width {
  covered = (i128(2 * octave.tolerance + 1) * bin_count - 1) / octave.shortest + 1
  Width(min(Int(covered) + 1, bin_count / 2))
}
