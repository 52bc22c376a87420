expect low_median([9, 1]) == 1 and low_median([9, 1, 4]) == 4 and low_median([]) is none
expect high_median([9.0, 1.0]) == 9.0 and high_median([9.0, 1.0, 4.0]) == 4.0
expect high_median([]) is none

test "the densest numbers may be just the width apart, and the lowest win a tie" {
  expect densest([9, 0, 20, 13, 10], 4) == (9, 13)
  expect densest([9, 0, 20, 13, 10], 3) == (9, 10)
  expect densest([], 4) is none
}
