// Exact fractions. Every ratio, force and distance stays one until it's printed or drawn.

pub type Whole = Int where it >= 0
pub type Positive = Int where it >= 1

// A fraction isn't reduced unless that's asked for, so compare values with `equals`.
pub data Fraction { top: Whole, bottom: Positive = 1 }

pub fn whole(number: Whole) -> Fraction {
  claim result.top == number and result.bottom == 1

  Fraction { top: number }
}

pub fn Fraction.times(self, other: Fraction) -> Fraction {
  claim result.top == @top * other.top and result.bottom == @bottom * other.bottom

  Fraction { top: @top * other.top, bottom: @bottom * other.bottom }
}

pub fn Fraction.equals(self, other: Fraction) -> Bool { @top * other.bottom == other.top * @bottom }

// Two amounts of work can be too large to cross-multiply in an Int.
pub fn Fraction.exceeds(self, other: Fraction) -> Bool {
  i128(@top) * other.bottom > i128(other.top) * @bottom
}

pub fn Fraction.to_float(self) -> F64 { F64(@top) / F64(@bottom) }

// This is Euclid's algorithm, which builds the reduced fraction on its way back up.
pub fn Fraction.in_lowest_terms(self) -> Fraction {
  claim result.top * @bottom == @top * result.bottom
  claim every divisor in 2..=result.bottom {
    result.top % divisor != 0 or result.bottom % divisor != 0
  }

  remainder = @top % @bottom
  if remainder == 0 { return whole(@top / @bottom) }
  flipped = Fraction { top: @bottom, bottom: remainder }.in_lowest_terms()
  Fraction { top: @top / @bottom * flipped.top + flipped.bottom, bottom: flipped.top }
}

// Returns the nearest count of parts, where `parts` of them make one. A half rounds up.
pub fn Fraction.rounded(self, parts: Positive) -> Whole {
  claim -@bottom < 2 * (result * @bottom - @top * parts) <= @bottom

  Int((2 * i128(@top) * parts + @bottom) / (2 * i128(@bottom)))
}

// Rounds to a count of parts that's on the same side of `limit` as the fraction is. Plain rounding
// could print a force of 1,799.97 N as 1,800 N, and then call it too small to match 1,800 N.
pub fn Fraction.rounded_beside(self, limit: Positive, parts: Positive) -> Whole {
  claim (result > limit * parts) == (@top > limit * @bottom)
  claim (result < limit * parts) == (@top < limit * @bottom)
  claim -@bottom < result * @bottom - @top * parts < @bottom

  // Except beside the limit, it's the nearest count.
  claim (result - limit * parts).abs() == 1
    or -@bottom < 2 * (result * @bottom - @top * parts) <= @bottom

  nearest = @rounded(parts)
  if nearest != limit * parts or @equals(whole(limit)) { return nearest }
  if @exceeds(whole(limit)) { nearest + 1 } else { nearest - 1 }
}
