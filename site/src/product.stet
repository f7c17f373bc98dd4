// A full lift's force, distance and work, rounded to be printed side by side.
import ./amounts { Decimals, Newtons, in_decimals, in_metres, newtons }
import ./rig { Rig }
import ./work { full_height, pulls }

pub type Product { newtons: Newtons, metres: Decimals, joules: Decimals }

// The pulls are numbered from the hand's to the piano's.
pub type Link = Int where 0 <= it <= 3
pub const by_hand = 0
pub const on_piano = 3

pub fn Product.new(rig: Rig, link: Link) -> Product {
  pull = pulls(rig, full_height)[link]
  Product {
    newtons: newtons(pull.force, rig.grip.strength),
    metres: in_metres(pull.distance),
    joules: in_decimals(pull.work, 10),
  }
}

pub fn Product.force(self) -> Text { @newtons.text() }
pub fn Product.distance(self) -> Text { "{@metres.text()} m" }
pub fn Product.work(self) -> Text { "{@joules.text()} J" }
