// A full lift's force, distance and work, rounded to be printed side by side.
import ./amounts { Rounded, in_metres_beside, in_newtons, to_nearest }
import ./fraction { Fraction }
import ./rig { Rig, Stage }
import ./travel { full_height }
import ./work { Pull, pull_by_hand, pulls }

pub type Product { newtons: Rounded, metres: Rounded, joules: Rounded }

// The pulls are numbered from the hand's to the piano's.
pub type Link = Int where 0 <= it <= 3
pub const by_hand = 0
pub const on_piano = 3

pub fn Product.new(rig: Rig, link: Link) -> Product {
  // The rounded force and distance multiply to within half a percent of the rounded work.
  claim multiplies_out(result)

  // The work is to the nearest tenth, and counts as exact just when it is.
  spec exact = pulls(rig, full_height(rig))[link].work
  spec error = result.joules.count * exact.bottom - 10 * exact.top
  claim -exact.bottom < 2 * error <= exact.bottom and result.joules.is_exact == (error == 0)

  // The hand's force is printed below its strength just when the piano rises.
  claim if link == by_hand {
    (result.newtons.count < 100 * rig.grip.strength) == rig.lifts()
  }

  pull = pulls(rig, full_height(rig))[link]
  product = Product {
    newtons: in_newtons(pull.force, rig.grip.strength),
    metres: in_metres_beside(pull.distance, rig.job?.longest_pull),
    joules: to_nearest(pull.work, 10, :joules),
  }

  proof the_hand_needs_less_than_it_has(rig)
  proof no_force_is_tiny(rig, link)
  proof rounding_is_slight(pull, product)
  product
}

pub fn Product.force(self) -> Text { @newtons.text() }
pub fn Product.distance(self) -> Text { @metres.text() }
pub fn Product.work(self) -> Text { @joules.text() }

pub fn Product.written_out(self, shows_force: Bool = true) -> Text {
  "{if shows_force { @force() } else { "? N" }} × {@distance()} = {@work()}"
}

proof fn the_hand_needs_less_than_it_has(rig: Rig) {
  spec force = pulls(rig, full_height(rig))[by_hand].force
  claim rig.lifts() == (force.top < rig.grip.strength * force.bottom)

  // It's what pull_by_hand claims.
  prove identical(force, pull_by_hand(rig, full_height(rig)).force)
}

proof fn no_force_is_tiny(rig: Rig, link: Link) {
  spec force = pulls(rig, full_height(rig))[link].force
  claim 100 * force.top >= 108 * force.bottom

  // The lever divides the weight by at most 13, the pulleys by 8 and the gears by 16.
  forces = pulls(rig, full_height(rig))
  prove 13 * forces[2].force.top >= 1800 * forces[2].force.bottom
  prove 104 * forces[1].force.top >= 1800 * forces[1].force.bottom
  gears_divide_by_sixteen(forces[0].force, forces[1].force, rig.stage(:gears))
}

proof fn gears_divide_by_sixteen(input: Fraction, output: Fraction, gears: Stage) {
  require 104 * output.top >= 1800 * output.bottom and gears.ratio.top <= 16 * gears.ratio.bottom
  require input.top == output.top * (100 + gears.drag) * gears.ratio.bottom
  require input.bottom == output.bottom * 100 * gears.ratio.top
  claim 1664 * input.top >= 1800 * input.bottom
}

// Whether `near` differs from `target` by at most one part in `parts`.
spec fn is_within(near: Int, target: Int, parts: Int) -> Bool {
  -target <= parts * (near - target) <= target
}

// Forces are counted in hundredths, and work in tenths.
spec fn multiplies_out(product: Product) -> Bool {
  product.newtons.parts == 100
    and product.joules.parts == 10
    and is_within(
      product.newtons.count * product.metres.count,
      10 * product.joules.count * product.metres.parts,
      200,
    )
}

// A full lift takes at least 240 J, and no ratio brings its force below 1.08 N. The other
// conditions say how each number was rounded.
proof fn rounding_is_slight(pull: Pull, product: Product) {
  spec force = product.newtons.count * pull.force.bottom
  spec distance = product.metres.count * pull.distance.bottom
  spec parts = product.metres.parts

  require pull.work.top >= 240 * pull.work.bottom
  require 100 * pull.force.top >= 108 * pull.force.bottom
  require product.newtons.parts == 100
  require product.newtons.count >= 999
    or -pull.force.bottom < 2 * (force - 100 * pull.force.top) <= pull.force.bottom
  require -pull.force.bottom < force - 100 * pull.force.top < pull.force.bottom
  require -pull.distance.bottom < distance - pull.distance.top * parts < pull.distance.bottom
  require parts >= 1000
    and (pull.distance.top == 0 or pull.distance.top * parts >= 1000 * pull.distance.bottom)
  require product.joules.parts == 10
    and is_within(product.joules.count * pull.work.bottom, 10 * pull.work.top, 4800)

  claim multiplies_out(product)

  // The work is force times distance, so a small force has a long way to go.
  prove pull.force.top * pull.distance.top >= 240 * pull.force.bottom * pull.distance.bottom
  prove pull.force.top >= 2 * pull.force.bottom or pull.distance.top >= 120 * pull.distance.bottom

  // The rounded product is within one part in 210 of the exact work, and the rounded work is
  // closer.
  errors_combine(force, 100 * pull.force.top, distance, pull.distance.top * parts)
  printed = product.newtons.count * product.metres.count
  rescale(
    printed,
    pull.force.bottom * pull.distance.bottom,
    100 * pull.force.top * pull.distance.top * parts,
    pull.work.bottom,
    100 * pull.work.top * parts,
  )
  both_near_the_work(printed, product.joules.count, parts, pull.work.top, pull.work.bottom)
}

// Rounding a force under 2 N uses up most of the half percent, but its distance is then over 120 m,
// where a millimetre hardly counts.
proof fn errors_combine(force: Int, exact_force: Int, distance: Int, exact_distance: Int) {
  require (is_within(force, exact_force, 216) and is_within(distance, exact_distance, 100_000))
    or (is_within(force, exact_force, 400) and is_within(distance, exact_distance, 1000))
  claim is_within(force * distance, exact_force * exact_distance, 210)
}

// A number that's near a fraction is as near to an equal one.
proof fn rescale(near: Int, bottom: Int, top: Int, new_bottom: Int, new_top: Int) {
  require bottom > 0 and new_bottom > 0 and top * new_bottom == new_top * bottom
  require is_within(near * bottom, top, 210)
  claim is_within(near * new_bottom, new_top, 210)
}

proof fn both_near_the_work(printed: Int, tenths: Int, parts: Int, top: Int, bottom: Int) {
  require parts > 0 and bottom > 0
  require is_within(printed * bottom, 100 * top * parts, 210)
    and is_within(tenths * bottom, 10 * top, 4800)
  claim is_within(printed, 10 * tenths * parts, 200)
}
