// The three machines, and how many times each one multiplies a force.
import ./fraction { Fraction }

pub table Machine | title: Str | contact: Str {
  gears           | "Gears"    | "mesh"
  pulleys         | "Pulleys"  | "wheel"
  lever           | "Lever"    | "pivot"
}

// The lever's beam has a notch every 10 cm, and the pivot's notch is counted from the piano's end.
pub const beam_notches = 42
pub const nearest_notch = 3
pub const farthest_notch = 28
pub type Notch = Int where nearest_notch <= it <= farthest_notch

pub fn lever_ratio(pivot: Notch) -> Fraction {
  // It's the hand's arm over the piano's, and together they make up the beam.
  claim result.bottom == pivot and result.top + result.bottom == beam_notches

  Fraction { top: beam_notches - pivot, bottom: pivot }
}

// Each wheel that the rope goes around adds one strand to those that hold the load.
pub const most_strands = 8
pub type Strands = Int where 1 <= it <= most_strands

pub type Teeth = Int where 10 <= it <= 40
pub const gear_set: [Teeth; 8] = [10, 12, 15, 20, 23, 30, 36, 40]

// The crank's gear drives the second. That shares an axle with the third, which drives the drum's.
pub table Mount | title: Str {
  crank         | "Crank gear"
  second        | "Second gear"
  third         | "Third gear"
  drum          | "Drum gear"
}

// A gear is on one of the four mounts, which come first, or on one of four pegs for spares.
pub type Place = Int where 0 <= it < 8

pub type Gearbox { pub readonly gears: [Teeth; 8] }
  // Swapping never loses a gear or makes up a new one.
  claim is_permutation(@gears, gear_set)

pub fn Gearbox.new() -> Gearbox { Gearbox { gears: [20, 30, 15, 36, 10, 12, 23, 40] } }

pub fn Gearbox.teeth(self, mount: Mount) -> Teeth { @gears[Int(mount)] }

pub fn Gearbox.place_of(self, teeth: Teeth) -> Place {
  claim @gears[result] == teeth

  @gears.find(teeth) else panic("the set has no such gear")
}

pub fn Gearbox.swapped(self, one: Place, other: Place) -> Gearbox {
  claim result.gears[one] == @gears[other] and result.gears[other] == @gears[one]
  claim every place: Place {
    place == one or place == other or result.gears[place] == @gears[place]
  }

  var gears = @gears
  gears.swap(one, other)
  Gearbox { gears }
}

// The gears that turn, without the spares.
pub data Train { crank: Teeth, second: Teeth, third: Teeth, drum: Teeth }

pub fn Gearbox.train(self) -> Train {
  claim result == Train { crank: @gears[0], second: @gears[1], third: @gears[2], drum: @gears[3] }

  Train {
    crank: @teeth(:crank),
    second: @teeth(:second),
    third: @teeth(:third),
    drum: @teeth(:drum),
  }
}

// How many times the middle axle turns for one turn of the drum.
pub fn Train.middle_turns(self) -> Fraction { Fraction { top: @drum, bottom: @third } }

// How many times the crank turns for one turn of the drum. The crank's arm is as long as the drum's
// radius, so this is also what the force is multiplied by.
pub fn Train.ratio(self) -> Fraction {
  claim result.top == @second * @drum and result.bottom == @crank * @third

  Fraction { top: @second, bottom: @crank }.times(@middle_turns())
}
