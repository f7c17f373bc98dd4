// Each amount in the chain's account, as a whole percentage of the work put in.
import ./fraction { Fraction, Positive, Whole }
import ./machines { Machine }
import ./rig { Rig }
import ./travel { Height }
import ./work { pulls }

// The losses are in Machine's order.
pub type Shares {
  pub readonly put_in: Whole,
  pub readonly delivered: Whole,
  pub readonly losses: [Whole; 3],
}
  claim @put_in == 100 and @put_in == @delivered + @losses[0] + @losses[1] + @losses[2]

pub fn Shares.lost_in(self, machine: Machine) -> Whole {
  claim result == match machine {
    :gears => @losses[0]
    :pulleys => @losses[1]
    :lever => @losses[2]
  }

  @losses[Int(machine)]
}

// Friction is in proportion to the load, so a rig has the same shares at every height.
pub fn shares_of(rig: Rig) -> Shares {
  spec percents_shown = [result.delivered, result.losses[0], result.losses[1], result.losses[2]]
  claim are_rounded_from(percents_shown, exact_parts(rig))

  // A stage that doesn't rub is never given a share.
  claim every machine: Machine {
    if rig.stage(machine).drag == 0 { result.lost_in(machine) == 0 }
  }

  claim never panics
  claim terminates

  percents = apportion(exact_parts(rig))
  Shares { put_in: 100, delivered: percents[0], losses: [percents[1], percents[2], percents[3]] }
}

// While the piano is on the floor, no work has been put in, so there's nothing to have a share of.
pub fn shares_at(rig: Rig, height: Height) -> Shares? {
  claim (result is none) == (height.top == 0)
  claim if result is some(shares) { shares == shares_of(rig) }

  if height.top > 0 { shares_of(rig) } else { none }
}

// A share that isn't the nearest percentage. It's a stage's loss, or else the work delivered.
pub data Nudge { loss: Machine?, is_up: Bool }

pub fn nudge_of(rig: Rig) -> Nudge? {
  spec shown = shares_of(rig)
  spec exact = exact_parts(rig)
  spec all_parts = exact[0] + exact[1] + exact[2] + exact[3]
  spec are_losses_nearest = every machine: Machine {
    is_nearest(shown.lost_in(machine), exact[1 + Int(machine)], all_parts)
  }

  claim (result is none)
    == (are_losses_nearest and is_nearest(shown.delivered, exact[0], all_parts))

  // It never blames a share that her calculator agrees with, or has the direction wrong.
  claim if result is some(nudge) {
    percent = if nudge.loss is some(machine) { shown.lost_in(machine) } else { shown.delivered }
    part = if nudge.loss is some(machine) { exact[1 + Int(machine)] } else { exact[0] }
    not is_nearest(percent, part, all_parts) and nudge.is_up == (percent * all_parts > 100 * part)
  }

  (shares, parts) = (shares_of(rig), exact_parts(rig))
  total = parts[0] + parts[1] + parts[2] + parts[3]
  nudge_in(none, shares.delivered, parts[0], total)
    else nudge_in(:gears, shares.losses[0], parts[1], total)
    else nudge_in(:pulleys, shares.losses[1], parts[2], total)
    else nudge_in(:lever, shares.losses[2], parts[3], total)
}

fn nudge_in(loss: Machine?, percent: Whole, part: Whole, total: Positive) -> Nudge? {
  claim (result is none) == is_nearest(percent, part, total)
  claim if result is some(nudge) {
    nudge.loss == loss and nudge.is_up == (percent * total > 100 * part)
  }

  nearest = Fraction { top: part, bottom: total }.rounded(100)
  if percent == nearest { none } else { Nudge { loss, is_up: percent > nearest } }
}

// A half goes up.
spec fn is_nearest(percent: Int, part: Int, total: Int) -> Bool {
  -total < 2 * (percent * total - 100 * part) <= total
}

// The work delivered, and then each stage's loss.
type Parts = [Whole; 4]

// These are in millionths of the work delivered, so nothing is rounded.
fn exact_parts(rig: Rig) -> Parts {
  drags = Machine.all.map(machine => rig.stage(machine).drag)
  [
    100 * 100 * 100,
    drags[0] * (100 + drags[1]) * (100 + drags[2]),
    100 * drags[1] * (100 + drags[2]),
    100 * 100 * drags[2],
  ]
}

// At any height, the parts are just those millionths of the exact work.
pub proof fn the_parts_are_the_exact_work(rig: Rig, height: Height) {
  spec exact = pulls(rig, height)
  spec parts = exact_parts(rig)
  claim parts[0] == 1_000_000
  claim is_millionths_of(exact[2].work, parts[0] + parts[3], exact[3].work)
  claim is_millionths_of(exact[1].work, parts[0] + parts[3] + parts[2], exact[3].work)
  claim is_millionths_of(exact[0].work, parts[0] + parts[3] + parts[2] + parts[1], exact[3].work)

  spec into_pulleys = parts[0] + parts[3] + parts[2]
  one_stage_back(
    exact[0].work,
    exact[1].work,
    exact[3].work,
    rig.stage(:gears).drag,
    into_pulleys,
    parts[1],
  )
}

proof fn one_stage_back(
  input: Fraction,
  output: Fraction,
  delivered: Fraction,
  drag: Int,
  count: Int,
  loss: Int,
) {
  require 100 * input.top * output.bottom == (100 + drag) * output.top * input.bottom
  require is_millionths_of(output, count, delivered) and 100 * loss == drag * count
  claim is_millionths_of(input, count + loss, delivered)
}

spec fn is_millionths_of(work: Fraction, count: Int, delivered: Fraction) -> Bool {
  1_000_000 * work.top * delivered.bottom == count * delivered.top * work.bottom
}

// Whether each percentage is less than a point from its part's exact share, and they're all the
// nearest ones if those add up.
spec fn are_rounded_from(percents: [Int], parts: [Int]) -> Bool {
  total = parts[0] + parts[1] + parts[2] + parts[3]
  nearest = parts.map(part => (200 * part + total) / (2 * total))
  every index in 0..4 {
    -total < percents[index] * total - 100 * parts[index] < total
      and (if nearest[0] + nearest[1] + nearest[2] + nearest[3] == 100 {
        percents[index] == nearest[index]
      })
  }
}

// Rounds each part to the nearest percentage of them all. Those may not add up to 100, so for each
// point that's missing or spare, one part is rounded the other way.
fn apportion(parts: Parts) -> Parts {
  proved require 1 <= parts.sum() <= 10_000_000

  claim result.sum() == 100 and are_rounded_from(result, parts)
  claim never panics

  total: Positive = parts.sum()
  var percents: Parts = [0; 4]
  for index in 0..4 {
    percents[index] = Fraction { top: parts[index], bottom: total }.rounded(100)
  }

  spec nearest = percents
  prove every index in 0..4 { nearest[index] == (200 * parts[index] + total) / (2 * total) }
  prove every index in 0..4 { percents[index] <= 100 }
  while percents.sum() != 100 {
    invariant every index in 0..4 {
      -total < percents[index] * total - 100 * parts[index] < total
    }

    invariant every index in 0..4 { percents[index] <= 100 }
    invariant nearest.sum() != 100 or percents == nearest
    decreases (percents.sum() - 100).abs()

    step = if percents.sum() < 100 { 1 } else { -1 }
    leanings = List.filled_by(4, index => step * (100 * parts[index] - percents[index] * total))

    // The leanings add up to what's missing or spare, so at least one part can move.
    prove total == parts[0] + parts[1] + parts[2] + parts[3]
    prove percents.sum() == percents[0] + percents[1] + percents[2] + percents[3]
    prove leanings[0] + leanings[1] + leanings[2] + leanings[3]
      == step * (100 - percents.sum()) * total
    percents[part_to_move(percents, leanings)] += step
  }

  prove total == parts[0] + parts[1] + parts[2] + parts[3]
  percents
}

// A leaning is how far a part's exact share lies from its percentage, in the direction of the move.
// A loss moves if one can, so that the delivered share agrees with the efficiency.
fn part_to_move(percents: Parts, leanings: [Int]) -> Int {
  proved require leanings.size == 4 and leanings[0] + leanings[1] + leanings[2] + leanings[3] > 0

  claim 0 <= result < 4 and leanings[result] > 0
  claim never panics

  [0, 1, 2, 3]
      .filter(index => leanings[index] > 0)
      .max_by(index => (stays_in_order(index, percents, leanings), index > 0, leanings[index]))
    else panic("percentages that don't add up have one that was rounded too far")
}

// A part that moved would leave behind any other with its percentage, which mustn't lean as far.
fn stays_in_order(index: Int, percents: Parts, leanings: [Int]) -> Bool {
  [0, 1, 2, 3].all(other => {
    other == index or percents[other] != percents[index] or leanings[other] < leanings[index]
  })
}
