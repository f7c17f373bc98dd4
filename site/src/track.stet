// The line that a hand moves along as it pulls.
import math { pi, tau }
import ./geometry { Point, point, polar }

// A hand goes counterclockwise around a crank's axle.
pub type Track = down | around(axle: Point, radius: F64)

// How far a hand goes along the track when the pointer that drags it makes this move.
pub fn Track.travel(self, from: Point, to: Point) -> F64 {
  match self {
    :down => to.y - from.y
    :around(axle, radius) => {
      turn = (from - axle).angle() - (to - axle).angle()
      ((turn + pi).floor_mod(tau) - pi) * radius
    }
  }
}

// An SVG path that leads back from the hand to where it started.
pub fn Track.trail(self, hand: Point, length: F64) -> Text {
  match self {
    :down => "M {hand.svg()} v {(-length).round_to(2)}"
    :around(axle, radius) => {
      // A whole circle takes two of SVG's arcs, and further turns would only retrace it.
      turn = min(length / radius, tau)
      angle = (hand - axle).angle()
      halfway = axle + polar(radius, angle + turn / 2.0)
      start = axle + polar(radius, angle + turn)
      arc = "A {radius} {radius} 0 0 1"
      "M {hand.svg()} {arc} {halfway.svg()} {arc} {start.svg()}"
    }
  }
}

expect Track.down.travel(point(5.0, 10.0), point(50.0, 40.0)) == 30.0

test "a crank follows the pointer smoothly past its leftmost point" {
  crank = Track.around(point(0.0, 0.0), 40.0)
  expect crank.travel(point(-9.0, -9.0), point(-9.0, 9.0)).is_near(20.0 * pi, 0.001)
  expect crank.travel(point(-9.0, 9.0), point(-9.0, -9.0)).is_near(-20.0 * pi, 0.001)
}
