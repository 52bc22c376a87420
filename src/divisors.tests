test "the divisors are those that trying every number finds" (number: u8, largest: u8) {
  expected = List
    .filled_by(Int(number) + 2, at => at)
    .filter(divisor => { 2 <= divisor <= largest and (Int(number) + 1) % divisor == 0 })

  expect divisors(Int(number) + 1, largest).sorted() == expected
}
