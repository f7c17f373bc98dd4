fn over(top: Whole, bottom: Positive) -> Fraction { Fraction { top, bottom } }

expect over(36, 12).times(over(40, 15)).equals(whole(8))
expect over(1, 3).exceeds(over(33, 100)) and not over(2, 6).exceeds(over(1, 3))

expect over(1440, 345).in_lowest_terms() == over(96, 23)
expect over(0, 7).in_lowest_terms() == whole(0)

test "nothing divides both halves of a fraction in lowest terms" (top: u8, bottom: u8) {
  reduced = over(top, Int(bottom) + 1).in_lowest_terms()
  for divisor in 2..=256 {
    expect reduced.top % divisor != 0 or reduced.bottom % divisor != 0
  }
}

expect over(2, 3).rounded(10) == 7
expect over(1, 4).rounded(10) == 3

test "a number that's nearly the limit isn't rounded onto it" {
  expect over(179_997, 100).rounded_beside(1800, 10) == 17_999
  expect over(180_003, 100).rounded_beside(1800, 10) == 18_001
  expect over(3600, 2).rounded_beside(1800, 10) == 18_000
}
