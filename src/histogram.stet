// Folds event times onto one candidate cycle, using only whole numbers.

import ./ticks { Time, max_period }

pub const bin_bits = 6
pub const bin_count = 1 << bin_bits
pub const max_cycles = 1 << 62
pub const max_shift = 72

pub type Bin = Int where 0 <= it < bin_count
pub type Width = Int where 1 <= it <= bin_count
pub type Cycles = Int where 1 <= it <= max_cycles
pub type Shift = Int where bin_bits <= it <= max_shift

// A candidate that goes through `cycles` cycles in every 2^shift ticks, and starts one at time 0.
// In this form a period needn't be a whole number of ticks, and folding a time needs no division.
pub data Rate { cycles: Cycles, shift: Shift } where is_a_period(cycles, shift)

fn is_a_period(cycles: Cycles, shift: Shift) -> Bool {
  2 * i128(cycles) <= i128(1) << shift <= i128(cycles) * max_period
}

// The number of bins, over all cycles, that lie between time 0 and this time.
fn Rate.slot(self, time: Time) -> i128 { (i128(time) * i128(@cycles)) >> (@shift - bin_bits) }

pub fn Rate.bin(self, time: Time) -> Bin {
  claim result == (time * @cycles).floor_div(1 << (@shift - bin_bits)).floor_mod(bin_count)

  Int(@slot(time) & (bin_count - 1))
}

pub fn Rate.period(self) -> F64 { 1.0.ldexp(@shift) / F64(@cycles) }

// How far two rates with the same shift drift apart over a span of time.
pub fn Rate.bins_apart(self, other: Rate, span: F64) -> F64 {
  require @shift == other.shift

  (F64((@cycles - other.cycles).abs()) * span).ldexp(bin_bits - @shift)
}

pub type Histogram {
  pub readonly rate: Rate,
  pub readonly counts: [Size; bin_count],
  // The number of cycles in which each bin had an event. A burst only adds one to this.
  filled: [Size; bin_count],
  last_slot: i128?,
}
  claim every bin in 0..bin_count { @filled[bin] <= @counts[bin] }

// A run of neighboring bins, which may wrap around the end of the cycle, and their totals.
pub data Peak { rate: Rate, first_bin: Bin, width: Width, filled: Int, count: Int }

pub spec fn Histogram.is_fold_of(self, times: [Time]) -> Bool {
  @counts.sum() == times.size
    and every bin in 0..bin_count { @counts[bin] == times.count(time => @rate.bin(time) == bin) }
}

// The times have to be in order, here and in `add`, for the filled cycles to be counted correctly.
pub fn Histogram.new(rate: Rate, times: [Time]) -> Histogram {
  claim result.rate == rate and result.is_fold_of(times)

  var histogram = Histogram {
    rate,
    counts: [0; bin_count],
    filled: [0; bin_count],
    last_slot: none,
  }

  histogram.add(times, 0)
  histogram
}

// Catches up with a stream, of which it has already counted the first `counted` events.
pub fn Histogram.add(edit self, times: [Time], counted: Size) {
  require counted <= times.size
  proved require @is_fold_of(times[..counted])
  claim @rate == old @rate and @is_fold_of(times)

  for at in counted..times.size {
    invariant @rate == old @rate and @is_fold_of(times[..at])

    slot = @rate.slot(times[at])
    bin = @rate.bin(times[at])

    // With `+= 1`, a count would be excused from being proved to fit.
    (count, filled) = (@counts[bin] + 1, @filled[bin] + Int(@last_slot != slot))
    @counts[bin] = count
    @filled[bin] = filled
    @last_slot = slot
  }
}

// Returns the run of bins that was filled most often, and of those the one with the most events.
pub fn Histogram.peak(self, width: Width) -> Peak {
  claim result.rate == @rate and result.width == width

  var filled = @filled[..width].sum(), count = @counts[..width].sum()
  var best = Peak { rate: @rate, first_bin: 0, width, filled, count }
  for first_bin in 1..bin_count {
    invariant filled.abs() <= (63 + first_bin) * (1 << 56)
    invariant count.abs() <= (63 + first_bin) * (1 << 56)

    entering = (first_bin + width - 1) % bin_count
    filled += @filled[entering] - @filled[first_bin - 1]
    count += @counts[entering] - @counts[first_bin - 1]
    if (filled, count) > best.height() { best = Peak { ..best, first_bin, filled, count } }
  }

  best
}

pub fn Peak.height(self) -> (Int, Int) { (@filled, @count) }
