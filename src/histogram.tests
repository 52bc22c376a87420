// One cycle takes 128 ticks, so each bin is two ticks wide.
const every_128 = Rate { cycles: 1, shift: 7 }

test "times that are whole cycles apart share a bin, on both sides of zero" {
  histogram = Histogram(every_128, [-246, -1, 10, 139, 1290])
  expect histogram.counts[5] == 4 and histogram.counts[63] == 1
}

test "a period needn't be a whole number of ticks" {
  rate = Rate { cycles: 5, shift: 9 }
  expect rate.period() == 102.4
  expect [0, 103, 205, 308, 410, 512, 512_000].all(time => rate.bin(time) == 0)
}

test "a peak can wrap around the end of the cycle" {
  peak = Histogram(every_128, [127, 256, 300, 383]).peak(2)
  expect peak.first_bin == 63 and peak.height() == (3, 3)
}

test "three filled cycles outweigh a burst of five events" {
  peak = Histogram(every_128, [10, 60, 60, 60, 61, 61, 138, 266]).peak(1)
  expect peak.first_bin == 5
}

test "the count of events settles a tie" {
  expect Histogram(every_128, [10, 60, 61]).peak(1).first_bin == 30
}

test "it agrees with folding by division" (cycles: u8, unsorted: List<i16>, cut: u8, width: Width) {
  times: List<Time> = unsorted.sorted().map(time => Time(time))
  rate = Rate { cycles: Int(cycles) + 1, shift: 12 }
  counted = min(Int(cut), times.size)
  var histogram = Histogram(rate, times[..counted])
  histogram.add(times, counted)

  slots = times.map(time => (time * rate.cycles * 64).floor_div(4096))
  heights = List.filled_by(64, first_bin => {
    inside = slots.filter(slot => (slot - first_bin).floor_mod(64) < width)
    (Set.of(inside).size, inside.size)
  })

  for bin in 0..64 {
    expect histogram.counts[bin] == slots.count(slot => slot.floor_mod(64) == bin)
  }

  peak = histogram.peak(width)
  expect peak.height() == heights.max() and peak.height() == heights[peak.first_bin]
}
