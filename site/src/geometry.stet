// The scenes are drawn to scale, with one unit to a centimetre, and y pointing down.
import ./travel { Height }

pub data Point { x: F64, y: F64 }
pub Point is vector

pub fn point(x: F64, y: F64) -> Point { Point { x, y } }
pub fn polar(length: F64, angle: F64) -> Point { point(angle.cos(), angle.sin()) * length }
pub fn Point.length(self) -> F64 { @x.hypot(@y) }
pub fn Point.angle(self) -> F64 { @y.atan2(@x) }

// The angle at which a taut rope meets a wheel, if it comes from `offset` away from the axle.
// `side` is 1 or -1, for the two ways around.
pub fn tangent_angle(offset: Point, radius: F64, side: F64) -> F64 {
  offset.angle() + side * (radius / offset.length()).acos()
}

// The point as it's written in a path or a transform.
pub fn Point.svg(self) -> Text { "{@x.round_to(2)} {@y.round_to(2)}" }

pub const room_width = 640.0
pub const room_height = 416.0
pub const floor_y = 390.0

// This is where the ring of the piano's sling is while the piano stands on the floor.
pub const resting_ring_y = 244.0

pub fn centimetres(height: Height) -> F64 {
  // A piano that's off the floor isn't put back on it by the change of units.
  claim (result > 0.0) == (height.top > 0)

  F64(height.top) * 100.0 / F64(height.bottom)
}
