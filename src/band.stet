// The candidates for one octave of periods. They're alike enough for their peaks to be compared
// directly, which isn't true of periods that are far apart.

import ./histogram { Histogram, Peak, Rate, Width, bin_count }
import ./schedule { Schedule, fine_bits, fine_per_tick }
import ./search { Search }
import ./ticks { Time }
import ./tuning { Lead }

// A whole octave starts with 2^9 evenly spaced rates.
const grid_bits = 9

// The number of peaks in each band that get a closer look.
const leads_per_band = 3

pub type Band { octave: Search, pub readonly histograms: List<Histogram> }

pub spec fn Band.is_fold_of(self, times: [Time]) -> Bool {
  every histogram in @histograms { histogram.is_fold_of(times) }
}

pub fn Band.new(octave: Search) -> Band {
  claim result.is_fold_of([])

  Band { octave, histograms: grid(octave).map(rate => Histogram(rate, [])) }
}

// Catches up with a stream, of which it has already counted the first `counted` events.
pub fn Band.add(edit self, times: [Time], counted: Size) {
  require counted <= times.size
  proved require @is_fold_of(times[..counted])
  claim @is_fold_of(times)

  for edit histogram in @histograms { histogram.add(times, counted) }
}

// Returns the band's highest peaks. A rhythm also shows at the rates next to its own, so those are
// passed over to leave room for others.
pub fn Band.leads(self, times: [Time]) -> List<Lead> {
  require times.size > 0

  width = peak_width(@octave)
  span = F64(times[times.size - 1] - times[0])
  var peaks = @histograms.map(histogram => histogram.peak(width))
  var leads = List<Lead>()
  while leads.size < leads_per_band and peaks.max_by(peak => peak.height()) is some(found) {
    highest = copy found
    leads.push(to_lead(highest, times[0]))
    peaks.retain(peak => peak.rate.bins_apart(highest.rate, span) > F64(width))
  }

  leads
}

// Enough bins for events on both sides of a beat, and one more since beats don't line up with bins.
// A peak of over half the cycle would tell less, not more.
fn peak_width(octave: Search) -> Width {
  covered = (i128(2 * octave.tolerance + 1) * bin_count - 1) / octave.shortest + 1
  Width(min(Int(covered) + 1, bin_count / 2))
}

// The lead's beats are in the middle of the peak, and it reaches one bin past each side.
fn to_lead(peak: Peak, first: Time) -> Lead {
  period = (i128(1) << (peak.rate.shift + fine_bits)) / peak.rate.cycles
  half_bin = period / (2 * bin_count)
  half_bins_ahead = 2 * (peak.first_bin - peak.rate.bin(first)) + peak.width - 1
  Lead {
    schedule: Schedule { start: i128(first) * fine_per_tick + half_bin * half_bins_ahead, period },
    reach: Int(half_bin * (peak.width + 2) / fine_per_tick) + 1,
  }
}

// The rates go from the octave's shortest period to its longest, and may pass each by one step.
fn grid(octave: Search) -> List<Rate> {
  shift = octave.shortest.bit_width() + grid_bits
  ticks = i128(1) << shift
  fewest = Int(ticks / octave.longest)
  most = Int((ticks + octave.shortest - 1) / octave.shortest)
  List.filled_by(most - fewest + 1, step => Rate { cycles: most - step, shift })
}
