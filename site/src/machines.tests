import ./fraction { whole }

expect lever_ratio(21).equals(whole(1))
expect lever_ratio(6).equals(whole(6))
expect lever_ratio(28).equals(Fraction { top: 1, bottom: 2 })

test "the gears' ratio is the driven teeth over the driving teeth" {
  // 30/20 × 36/15
  expect Gearbox().train().ratio().in_lowest_terms() == Fraction { top: 18, bottom: 5 }
}

test "a spare gear trades places with a mounted one" {
  start = Gearbox()
  changed = start.swapped(Int(Mount.crank), start.place_of(23))
  expect changed.gears == [23, 30, 15, 36, 10, 12, 20, 40]
  expect changed.train().ratio().in_lowest_terms() == Fraction { top: 72, bottom: 23 }
}

test "swapping the gears of each mesh turns the ratio upside down" {
  backward = Gearbox().swapped(0, 1).swapped(2, 3)
  expect backward.train().ratio().in_lowest_terms() == Fraction { top: 5, bottom: 18 }
}
