const from_40 = Search { shortest: 40, longest: 400, tolerance: 8 }

expect clock_grain([60, 0, 90], from_40) == 30
expect clock_grain([100, 200], from_40) == 1
