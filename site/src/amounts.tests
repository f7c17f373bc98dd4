// Reads a number such as "1,234.5" as a count of millionths.
fn millionths_in(number: Str) -> Int? {
  (units, decimals) = number.cut('.')
  "{units.replace(",", "")}{(decimals else "").pad_end(6, fill: '0')}".to_int()
}

test "a printed number reads back the same, and has no spare zeros" (count: u32) {
  for places in 0..=3 {
    printed = decimal(count, places)
    expect millionths_in(printed) == Int(count) * 10.pow(6 - places)
    expect not printed.ends_with(".") and not (printed.has('.') and printed.ends_with("0"))
  }
}

test "a distance is to the millimetre or to four digits, and is marked just when that changed it" {
  for top in 0..=60 {
    for bottom in 1..=60 {
      printed = metres(Fraction { top, bottom })
      micrometres =
        millionths_in(printed.replace("≈", "").replace(" m", "")) else panic("{printed}")
      step = if top >= bottom { 1000 } else if 10 * top >= bottom { 100 } else { 10 }
      error = micrometres * bottom - 1_000_000 * top
      expect micrometres % step == 0 and -step * bottom < 2 * error <= step * bottom
      expect printed.starts_with("≈") == (error != 0)
    }
  }
}

test "a distance may round up to a power of ten, or be far less than a millimetre" {
  expect metres(Fraction { top: 99_996, bottom: 100_000 }) == "≈1 m"
  expect metres(Fraction { top: 99_994, bottom: 100_000 }) == "≈0.9999 m"
  expect metres(Fraction { top: 99_996, bottom: 1_000_000 }) == "≈0.1 m"
  expect metres(Fraction { top: 1, bottom: 1_000_000 }) == "0.000001 m"
  expect metres(Fraction { top: 20, bottom: 3_000_000 }) == "≈0.000006667 m"
}

test "a gap is marked as rounded if either of its forces was" {
  exact = Rounded { count: 500, parts: 100, unit: :newtons }
  rounded = Rounded { ..exact, count: 333, is_exact: false }
  expect exact.gap_to(rounded).text() == "≈1.67 N" and rounded.gap_to(exact).text() == "≈1.67 N"
  expect exact.gap_to(Rounded { ..exact, count: 705 }).text() == "2.05 N"
}

test "a distance is printed as its limit only if it's exactly that" {
  (micrometres, limit, printed) = each(
    (149_958, 150, "≈0.1499 m"),
    (99_999, 100, "≈0.09999 m"),
    (150_000, 150, "0.15 m"),
    (1_800_001, 1800, "≈1.801 m"),
    (1_799_999, 1800, "≈1.799 m"),
    (1_699_999, 1800, "≈1.7 m"),
  )
  expect in_metres_beside(Fraction { top: micrometres, bottom: 1_000_000 }, limit).text() == printed
}
