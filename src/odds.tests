test "the surprise of ten heads in ten tosses is exact, and that of five is nothing" {
  expect surprise(10, 10, 0.5).is_near(1024.0.ln(), 1e-9)
  expect surprise(5, 10, 0.5) == 0.0

  // Nine or more heads come up 11 times in 1024.
  expect 3.0 < surprise(9, 10, 0.5) <= (1024.0 / 11.0).ln()
}
