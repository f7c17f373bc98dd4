// Where the pulleys' wheels are, and how the rope runs around them.
import math { pi }
import ./geometry { Point, point, polar, tangent_angle }
import ./machines { Strands, most_strands }

// The wheels are numbered from 1, at the left. Odd ones are on the fixed block and even ones on the
// moving block, and each block's point is at the left end of its row of wheels.
pub data Tackle { fixed: Point, moving: Point, radius: F64 }

// This is 1 if the moving block hangs below the fixed one, and -1 if it's above.
pub fn Tackle.hang(self) -> F64 { (@moving.y - @fixed.y).sign() }

// This is 1 if the wheel's strands leave it downward, and -1 if they go up.
pub fn Tackle.facing(self, wheel: Int) -> F64 {
  if wheel % 2 == 1 { @hang() } else { -@hang() }
}

pub fn Tackle.axle(self, wheel: Int) -> Point {
  block = if wheel % 2 == 1 { @fixed } else { @moving }
  block + point(F64(2 * wheel - 1) * @radius, 0.0)
}

// Where the wheel's bracket meets its block's bar.
pub fn Tackle.mount(self, wheel: Int) -> Point {
  @axle(wheel) - point(0.0, @facing(wheel) * @radius * 1.5)
}

// The rope is tied to the block that's opposite its last wheel.
pub fn Tackle.knot(self, strands: Strands) -> Point { @mount(strands + 1) - point(@radius, 0.0) }

pub fn Tackle.wheel_at(self, at: Point) -> Strands? {
  for wheel in 1..=most_strands {
    if (at - @axle(wheel)).length() <= @radius * 1.6 { return wheel }
  }

  none
}

// Each wheel passes the rope that all the strands beyond it give up, so the first turns fastest.
pub fn Tackle.degrees_turned(self, wheel: Int, strands: Strands, closed_by: F64) -> F64 {
  passed = F64(max(strands - wheel + 1, 0)) * closed_by
  (-@facing(wheel) * passed / @radius).to_degrees()
}

// An SVG path from the rope's far end to `lead`, where it's pulled. Starting from the end that's
// tied makes the rope's pattern travel as real rope would.
pub fn Tackle.rope(self, strands: Strands, lead: Point, loose_end: Point?) -> Text {
  across = point(@radius, 0.0)
  var path = if loose_end is some(end) {
    last = @axle(strands) + across
    "M {end.svg()} Q {(last + point(0.0, @facing(strands) * 60.0)).svg()} {last.svg()}"
  } else {
    "M {@knot(strands).svg()}"
  }

  for wheel in reverse 1..=strands {
    exit = if wheel == 1 { tangent_angle(lead - @axle(1), @radius, @hang()) } else { pi }
    sweep = if @facing(wheel) > 0.0 { 0 } else { 1 }
    path.add(" L {(@axle(wheel) + across).svg()}")
    path.add(" A {@radius} {@radius} 0 0 {sweep} {(@axle(wheel) + polar(@radius, exit)).svg()}")
  }

  "{path} L {lead.svg()}"
}

const sample = Tackle { fixed: point(0.0, 20.0), moving: point(0.0, 100.0), radius: 10.0 }

expect sample.rope(1, point(0.0, 90.0), none) == "M 20 115 L 20 20 A 10 10 0 0 0 0 20 L 0 90"

expect sample.rope(2, point(0.0, 90.0), none)
  == "M 40 5 L 40 100 A 10 10 0 0 1 20 100 L 20 20 A 10 10 0 0 0 0 20 L 0 90"

expect sample.wheel_at(point(32.0, 95.0)) == 2 and sample.wheel_at(sample.knot(1)) is none

test "of two wheels, the first turns twice as far and the other way, and a spare one is still" {
  radians = [1, 2, 3].map(wheel => sample.degrees_turned(wheel, 2, 10.0).to_radians().round_to(6))
  expect radians == [-2.0, 1.0, 0.0]
}
