// Where the gears are, and how far each one has turned.
import math { pi, tau }
import ./geometry { Point, point, polar }
import ./machines { Gearbox, Mount, Place, Teeth }
import ./track { Track }

// The crank's arm is this long too, so that the ratio comes from the teeth alone.
pub const drum_radius = 40.0

// Gears only mesh if their teeth are the same size.
pub fn gear_radius(teeth: Teeth) -> F64 { F64(teeth) * 2.2 }

// The three axles are in a row, ending with the drum's. `wound` is the rope that it has taken in.
pub data Winch { gearbox: Gearbox, drum: Point, wound: F64 }

fn Winch.spacing(self, one: Mount, other: Mount) -> Point {
  point(gear_radius(@gearbox.teeth(one)) + gear_radius(@gearbox.teeth(other)), 0.0)
}

pub fn Winch.axle(self, mount: Mount) -> Point {
  middle = @drum - @spacing(:third, :drum)
  match mount {
    :crank => middle - @spacing(:crank, :second)
    :second | :third => middle
    :drum => @drum
  }
}

// In radians, clockwise.
pub fn Winch.turned(self, mount: Mount) -> F64 {
  by_drum = -@wound / drum_radius
  match mount {
    :crank => by_drum * @gearbox.train().ratio().to_float()
    :second | :third => -by_drum * @gearbox.train().middle_turns().to_float()
    :drum => by_drum
  }
}

// A driving gear starts with a tooth pointing right, so the one it drives needs a gap on its left.
pub fn Winch.degrees(self, mount: Mount) -> F64 {
  start = if mount is :second | :drum { pi + pi / F64(@gearbox.teeth(mount)) } else { 0.0 }
  (start + @turned(mount)).to_degrees()
}

pub fn Winch.handle(self) -> Point { @axle(:crank) + polar(drum_radius, pi + @turned(:crank)) }
pub fn Winch.track(self) -> Track { :around(@axle(:crank), drum_radius) }

// The corners of a tooth, as a share of the angle between teeth and a height above the gear's
// radius.
const tooth_shape = [(-0.3, -4.5), (-0.23, 0.0), (-0.1, 4.0), (0.1, 4.0), (0.23, 0.0), (0.3, -4.5)]

pub fn gear_outline(teeth: Teeth) -> Text {
  var corners = List<Text>()
  for tooth in 0..teeth {
    for corner in tooth_shape {
      (share, height) = corner
      corners.push(
        polar(gear_radius(teeth) + height, (F64(tooth) + share) * tau / F64(teeth)).svg()
      )
    }
  }

  "M {corners.join(" L ")} Z"
}

test "the rims of meshed gears move together" (one: Place, other: Place) {
  winch = Winch { gearbox: Gearbox().swapped(one, other), drum: point(0.0, 0.0), wound: 20.0 }
  rims = Mount.all.map(mount => winch.turned(mount) * gear_radius(winch.gearbox.teeth(mount)))
  expect rims[0].is_near(-rims[1], 1e-9) and rims[2].is_near(-rims[3], 1e-9)
}

test "a gear is drawn with as many teeth as it has" (teeth: Teeth) {
  expect gear_outline(teeth).split('L').list().size == teeth * tooth_shape.size
}
