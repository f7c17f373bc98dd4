// Each amount in the chain's account, as a whole percentage of the work put in.
import arrays
import ./fraction { Fraction, Positive, Whole }
import ./machines { Machine }
import ./rig { Rig }
import ./travel { Height }

// The losses are in Machine's order.
pub type Shares {
  pub readonly put_in: Whole,
  pub readonly delivered: Whole,
  pub readonly losses: [Whole; 3],
}
  claim @put_in == 100 and @put_in == @delivered + @losses[0] + @losses[1] + @losses[2]

pub fn Shares.lost_in(self, machine: Machine) -> Whole { @losses[Int(machine)] }

// Friction is in proportion to the load, so a rig has the same shares at every height.
pub fn shares_of(rig: Rig) -> Shares {
  percents = apportion(exact_parts(rig))
  Shares { put_in: 100, delivered: percents[0], losses: [percents[1], percents[2], percents[3]] }
}

// While the piano is on the floor, no work has been put in, so there's nothing to have a share of.
pub fn shares_at(rig: Rig, height: Height) -> Shares? {
  if height.top > 0 { shares_of(rig) } else { none }
}

// The work delivered, and then each stage's loss.
type Parts = [Whole; 4]

// These are in millionths of the work delivered, so nothing is rounded.
fn exact_parts(rig: Rig) -> Parts {
  drags = Machine.all.map(machine => rig.stage(machine).drag)
  [
    100 * 100 * 100,
    drags[0] * (100 + drags[1]) * (100 + drags[2]),
    100 * drags[1] * (100 + drags[2]),
    100 * 100 * drags[2],
  ]
}

// Rounds each part to the nearest percentage of them all. Those may not add up to 100, so for each
// point that's missing or spare, one part is rounded the other way.
fn apportion(parts: Parts) -> Parts {
  total: Positive = parts.sum()
  var percents = arrays.map(parts, part => Fraction { top: part, bottom: total }.rounded(100))
  while percents.sum() != 100 {
    step = if percents.sum() < 100 { 1 } else { -1 }
    leanings: [Int; 4] =
      arrays.filled_by(index => step * (100 * parts[index] - percents[index] * total))
    percents[part_to_move(percents, leanings)] += step
  }

  percents
}

// A leaning is how far a part's exact share lies from its percentage, in the direction of the move.
// A loss moves if one can, so that the delivered share agrees with the efficiency.
fn part_to_move(percents: Parts, leanings: [Int; 4]) -> Int {
  [0, 1, 2, 3]
      .filter(index => leanings[index] > 0)
      .max_by(index => (stays_in_order(index, percents, leanings), index > 0, leanings[index]))
    else panic("percentages that don't add up have one that was rounded too far")
}

// A part that moved would leave behind any other with its percentage, which mustn't lean as far.
fn stays_in_order(index: Int, percents: Parts, leanings: [Int; 4]) -> Bool {
  [0, 1, 2, 3].all(other => {
    other == index or percents[other] != percents[index] or leanings[other] < leanings[index]
  })
}
