// The candidates for one octave of periods. They're alike enough for their peaks to be compared
// directly, which isn't true of periods that are far apart.

import ./histogram { Histogram, Rate }
import ./search { Search }
import ./ticks { Time }

// A whole octave starts with 2^9 evenly spaced rates.
const grid_bits = 9

pub type Band { octave: Search, pub readonly histograms: List<Histogram> }

pub spec fn Band.is_fold_of(self, times: [Time]) -> Bool {
  every histogram in @histograms { histogram.is_fold_of(times) }
}

pub fn Band.new(octave: Search) -> Band {
  claim result.is_fold_of([])

  Band { octave, histograms: grid(octave).map(rate => Histogram(rate, [])) }
}

// Catches up with a stream, of which it has already counted the first `counted` events.
pub fn Band.add(edit self, times: [Time], counted: Size) {
  require counted <= times.size
  proved require @is_fold_of(times[..counted])
  claim @is_fold_of(times)

  for edit histogram in @histograms { histogram.add(times, counted) }
}

// The rates go from the octave's shortest period to its longest, and may pass each by one step.
fn grid(octave: Search) -> List<Rate> {
  shift = octave.shortest.bit_width() + grid_bits
  ticks = i128(1) << shift
  fewest = Int(ticks / octave.longest)
  most = Int((ticks + octave.shortest - 1) / octave.shortest)
  List.filled_by(most - fewest + 1, step => Rate { cycles: most - step, shift })
}
