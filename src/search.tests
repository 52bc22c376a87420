fn ranges(shortest: Period, longest: Period) -> List<(Int, Int)> {
  Search { shortest, longest, tolerance: 0 }.octaves()
    .map(octave => (Int(octave.shortest), Int(octave.longest)))
}

expect ranges(50, 300) == [(50, 64), (64, 128), (128, 256), (256, 300)]
expect ranges(64, 128) == [(64, 128)]
expect ranges(7, 7) == [(7, 7)]
expect ranges(2, max_period).size == 59
