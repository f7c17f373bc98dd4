// Reads a number such as "1,234.5" as a count of thousandths.
fn thousandths_in(number: Str) -> Int? {
  (units, decimals) = number.cut('.')
  "{units.replace(",", "")}{(decimals else "").pad_end(3, fill: '0')}".to_int()
}

test "a printed number reads back the same, and has no spare zeros" (count: u32) {
  for places in 0..=3 {
    printed = decimal(count, places)
    expect thousandths_in(printed) == Int(count) * 10.pow(3 - places)
    expect not printed.ends_with(".") and not (printed.has('.') and printed.ends_with("0"))
  }
}

test "a distance is to the nearest millimetre, and is marked just when that changed it" {
  for top in 0..=60 {
    for bottom in 1..=60 {
      printed = metres(Fraction { top, bottom })
      millimetres =
        thousandths_in(printed.replace("≈", "").replace(" m", "")) else panic("{printed}")
      error = millimetres * bottom - 1000 * top
      expect -bottom < 2 * error <= bottom
      expect printed.starts_with("≈") == (error != 0)
    }
  }
}

test "a gap is marked as rounded if either of its forces was" {
  (exact, rounded) = (Newtons { hundredths: 500 }, Newtons { hundredths: 333, is_exact: false })
  expect exact.gap_to(rounded).text() == "≈1.67 N" and rounded.gap_to(exact).text() == "≈1.67 N"
  expect exact.gap_to(Newtons { hundredths: 705 }).text() == "2.05 N"
}
