// How numbers are printed. A force or a distance that had to be rounded starts with "≈".
import ./fraction { Fraction, Positive, Whole, whole }

// Prints a count of tenths, hundredths or thousandths, without zeros at the end.
fn decimal(count: Whole, places: Size) -> Text {
  if places > 0 and count % 10 == 0 { return decimal(count / 10, places - 1) }
  if places == 0 { return count.with_commas() }
  parts = 10.pow(places)
  "{(count / parts).with_commas()}.{(count % parts).zero_pad(places)}"
}

fn fits(exact: Fraction, parts: Positive) -> Bool { exact.top * parts % exact.bottom == 0 }

// A ratio is in `times`, which isn't printed.
pub table Unit | suffix: Str {
  newtons      | " N"
  metres       | " m"
  joules       | " J"
  percent      | "%"
  times        | ""
}

// A count of tenths, hundredths or smaller parts. `parts` of them make one, and is a power of ten.
pub data Rounded { count: Whole, parts: Positive, unit: Unit, is_exact: Bool = true }

pub fn Rounded.text(self) -> Text {
  "{if @is_exact { "" } else { "≈" }}{decimal(@count, @parts.ilog10())}{@unit.suffix}"
}

// The account's amounts add up as they're printed, so they have no "≈".
pub fn joules(tenths: Whole) -> Text { "{decimal(tenths, 1)}{Unit.joules.suffix}" }

pub fn to_nearest(exact: Fraction, parts: Positive, unit: Unit) -> Rounded {
  spec error = result.count * exact.bottom - exact.top * parts
  claim result.parts == parts and -exact.bottom < 2 * error <= exact.bottom
  claim result.is_exact == (error == 0)

  Rounded { count: exact.rounded(parts), parts, unit, is_exact: fits(exact, parts) }
}

// Rounds to the millimetre, or under a metre to four significant digits.
pub fn in_metres(distance: Fraction) -> Rounded {
  spec scaled = distance.top * result.parts
  claim -distance.bottom < 2 * (result.count * distance.bottom - scaled) <= distance.bottom
  claim result.parts >= 1000 and (distance.top == 0 or scaled >= 1000 * distance.bottom)
  claim result.parts % 1000 == 0

  var parts: Positive = 1000
  while 0 < distance.top * parts < 1000 * distance.bottom { parts *= 10 }
  to_nearest(distance, parts, :metres)
}

pub fn metres(distance: Fraction) -> Text { in_metres(distance).text() }

// Rounds in the same way, but never onto a limit, which is in millimetres.
pub fn in_metres_beside(distance: Fraction, limit: Positive?) -> Rounded {
  spec scaled = distance.top * result.parts
  claim -distance.bottom < result.count * distance.bottom - scaled < distance.bottom
  claim result.parts >= 1000 and (distance.top == 0 or scaled >= 1000 * distance.bottom)
  claim if limit is some(length) { is_as_long_beside(result, distance, length) }

  nearest = in_metres(distance)
  millimetres = limit else return nearest
  count = distance.times(whole(1000)).rounded_beside(millimetres, nearest.parts / 1000)
  Rounded { ..nearest, count }
}

// Whether the printed distance is over, on or under the limit just as the exact one is.
pub spec fn is_as_long_beside(printed: Rounded, exact: Fraction, millimetres: Int) -> Bool {
  printed_excess = 1000 * printed.count - millimetres * printed.parts
  exact_excess = 1000 * exact.top - millimetres * exact.bottom
  (printed_excess > 0) == (exact_excess > 0) and (printed_excess < 0) == (exact_excess < 0)
}

// Whether the printed force is above, on or below the limit just as the exact one is.
pub spec fn is_on_same_side(printed: Rounded, exact: Fraction, limit: Int) -> Bool {
  printed.parts == 100
    and (printed.count > 100 * limit) == (exact.top > limit * exact.bottom)
    and (printed.count < 100 * limit) == (exact.top < limit * exact.bottom)
}

// Rounds to a hundredth, but never onto `beside`, which the reader will compare this force with.
pub fn in_newtons(force: Fraction, beside: Positive) -> Rounded {
  spec error = result.count * force.bottom - 100 * force.top
  claim -force.bottom < error < force.bottom
  claim result.is_exact == (error == 0)
  claim is_on_same_side(result, force, beside)
  claim (result.count - 100 * beside).abs() == 1 or -force.bottom < 2 * error <= force.bottom

  count = force.rounded_beside(beside, 100)
  Rounded { count, parts: 100, unit: :newtons, is_exact: fits(force, 100) }
}

// This doesn't round again, so it's just the difference between the two as they're printed.
pub fn Rounded.gap_to(self, other: Rounded) -> Rounded {
  proved require @parts == other.parts and @unit == other.unit

  claim result.parts == @parts
  claim min(@count, other.count) + result.count == max(@count, other.count)

  Rounded { ..self, count: (@count - other.count).abs(), is_exact: @is_exact and other.is_exact }
}

pub fn percentage(share: Fraction) -> Text {
  to_nearest(share.times(whole(100)), 10, :percent).text()
}

pub fn ratio(exact: Fraction) -> Text {
  reduced = exact.in_lowest_terms()
  if reduced.bottom == 1 { "{reduced.top}" } else { "{reduced.top}/{reduced.bottom}" }
}

// This stops a line from breaking between a number and its unit.
pub fn with_units_attached(text: Str) -> Text {
  var joined = ""
  for word in text.words() {
    is_unit = word.first_bytes(2) is "N" | "N," | "m" | "m." | "m," | "J" | "J." | "J,"
    if not joined.is_empty() {
      joined.add(if is_unit { "\u{a0}" } else { " " })
    }

    joined.add(word)
  }

  joined
}

expect with_units_attached("Now 3 N is 6 N, over 2 m or 1 m. Pull more.")
  == "Now 3\u{a0}N is 6\u{a0}N, over 2\u{a0}m or 1\u{a0}m. Pull more."

expect joules(0) == "0 J" and joules(3600) == "360 J" and joules(15_725) == "1,572.5 J"
expect metres(Fraction { top: 21, bottom: 20 }) == "1.05 m"
expect metres(Fraction { top: 2, bottom: 3 }) == "≈0.6667 m"
expect in_newtons(Fraction { top: 9000, bottom: 37 }, 300).text() == "≈243.24 N"
expect percentage(Fraction { top: 5, bottom: 8 }) == "62.5%"
expect percentage(Fraction { top: 2, bottom: 3 }) == "≈66.7%"
expect ratio(Fraction { top: 38, bottom: 4 }) == "19/2"
expect ratio(Fraction { top: 36, bottom: 6 }) == "6"
