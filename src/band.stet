// The candidates for one octave of periods. They're alike enough for their peaks to be compared
// directly, which isn't true of periods that are far apart.

import ./histogram { Histogram, Peak, bin_count }
import ./rates { are_rates_for, grid, needs_zoom, peak_width, zoom }
import ./schedule { Schedule, fine_bits, fine_per_tick }
import ./search { Octave, Search }
import ./ticks { Time }
import ./tuning { Lead }

// The number of peaks in each band that get a closer look.
const leads_per_band = 3

pub type Band {
  pub readonly octave: Octave,
  pub readonly histograms: List<Histogram>,
  // The number of events that there were when the candidates were last zoomed in on, if they were.
  zoomed_at: Size?,
}
  claim are_rates_for(@histograms.map(histogram => histogram.rate), @octave)

pub spec fn Band.is_fold_of(self, times: [Time]) -> Bool {
  every histogram in @histograms { histogram.is_fold_of(times) }
}

pub fn Band.new(octave: Octave) -> Band {
  claim result.octave == octave and result.is_fold_of([])

  Band { octave, histograms: grid(octave).map(rate => Histogram(rate, [])), zoomed_at: none }
}

// Catches up with a stream, of which it has already counted the first `counted` events.
pub fn Band.add(edit self, times: [Time], counted: Size) {
  require counted <= times.size
  proved require @is_fold_of(times[..counted])
  claim @octave == old @octave and @is_fold_of(times)

  if @has_outgrown_candidates(times) {
    @histograms = zoom(@octave, times).map(rate => Histogram(rate, times))
    @zoomed_at = times.size
  } else {
    for edit histogram in @histograms { histogram.add(times, counted) }
  }
}

// Zooming drops most of the octave, so it's also redone whenever the events have grown by half, in
// case a rhythm has begun elsewhere. Both tests are geometric, which keeps the cost per event
// level.
fn Band.has_outgrown_candidates(self, times: [Time]) -> Bool {
  needs_zoom(@histograms[0].rate, times)
    or (@zoomed_at is some(size) and times.size >= size + size.ceil_div(2))
}

// Returns the band's highest peaks. A rhythm also shows at the rates next to its own, so those are
// passed over to leave room for others.
pub fn Band.leads(self, times: [Time]) -> List<Lead> {
  require times.size > 0

  width = peak_width(@octave)
  span = F64(times[times.size - 1] - times[0])
  var peaks = @histograms.map(histogram => histogram.peak(width))
  var leads = List<Lead>()
  while leads.size < leads_per_band and peaks.max_by(peak => peak.height()) is some(found) {
    invariant every peak in peaks { peak.rate.shift == @histograms[0].rate.shift }

    highest = copy found
    leads.push(to_lead(highest, times[0]))
    peaks.retain(peak => peak.rate.bins_apart(highest.rate, span) > F64(width))
  }

  leads
}

// Returns a band for each octave, which has counted these events.
pub fn fold(search: Search, times: [Time]) -> List<Band> {
  search.octaves().map(octave => {
    var band = Band(octave)
    band.add(times, 0)
    band
  })
}

pub fn leads_in(bands: [Band], times: [Time]) -> List<Lead> {
  require times.size > 0

  bands.flat_map(band => band.leads(times))
}

// The lead's beats are in the middle of the peak, and it reaches one bin past each side.
fn to_lead(peak: Peak, first: Time) -> Lead {
  period = (i128(1) << (peak.rate.shift + fine_bits)) / peak.rate.cycles
  half_bin = period / (2 * bin_count)
  half_bins_ahead = 2 * (peak.first_bin - peak.rate.bin(first)) + peak.width - 1
  Lead {
    schedule: Schedule.through(i128(first) * fine_per_tick + half_bin * half_bins_ahead, period),
    reach: Int(half_bin * (peak.width + 2) / fine_per_tick) + 1,
  }
}
