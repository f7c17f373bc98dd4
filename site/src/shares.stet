// Each amount in the chain's account, as a whole percentage of the work put in.
import arrays
import ./books { Fate, Ledger, fates }
import ./fraction { Fraction, Whole }
import ./machines { Machine }
import ./rig { Rig }
import ./travel { Height }
import ./work { pulls }

// Friction is in proportion to the load, so a rig has the same shares at every height.
pub fn shares_of(rig: Rig) -> Ledger {
  claim result.put_in == 100 and are_rounded_from(result, exact_parts(rig))

  // A stage that doesn't rub is never given a share.
  claim every machine: Machine {
    if rig.stage(machine).drag == 0 { result.lost_in(machine) == 0 }
  }

  claim never panics
  claim terminates

  apportion(exact_parts(rig))
}

// While the piano is on the floor, no work has been put in, so there's nothing to have a share of.
pub fn shares_at(rig: Rig, height: Height) -> Ledger? {
  claim (result is none) == (height.top == 0)
  claim if result is some(shares) { shares == shares_of(rig) }

  if height.top > 0 { shares_of(rig) } else { none }
}

// A share that isn't the nearest percentage.
pub data Nudge { fate: Fate, is_up: Bool }

pub fn nudge_of(rig: Rig) -> Nudge? {
  spec shown = shares_of(rig)
  spec parts = exact_parts(rig)
  claim (result is none) == every fate: Fate { is_nearest(shown, parts, fate) }

  // It never blames a share that her calculator agrees with, or has the direction wrong.
  claim if result is some(nudge) {
    not is_nearest(shown, parts, nudge.fate)
      and nudge.is_up == (error(shown, parts, nudge.fate) > 0)
  }

  exact = exact_parts(rig)
  (shares, nearest) = (apportion(exact), nearest_shares(exact))
  prove every one: Fate {
    is_nearest(shares, exact, one) == (shares.amount(one) == nearest.amount(one))
  }

  fate = try fates.first_where(one => shares.amount(one) != nearest.amount(one))
  Nudge { fate, is_up: shares.amount(fate) > nearest.amount(fate) }
}

// These are in millionths of the work delivered, so nothing is rounded.
fn exact_parts(rig: Rig) -> Ledger {
  claim 1 <= result.put_in <= 10_000_000

  [gears, pulleys, lever] = arrays.map(Machine.all, machine => rig.stage(machine).drag)
  Ledger(100 * 100 * 100, [
    gears * (100 + pulleys) * (100 + lever),
    100 * pulleys * (100 + lever),
    100 * 100 * lever,
  ])
}

// Each part's nearest percentage. Their sum stands as the work put in, so that may not be 100.
fn nearest_shares(exact: Ledger) -> Ledger {
  proved require exact.put_in >= 1

  claim every fate: Fate { result.amount(fate) == nearest_percent(exact, fate) <= 100 }
  claim every fate: Fate { is_nearest(result, exact, fate) }
  claim never panics

  losses = arrays.map(exact.losses, loss => percent_of(loss, exact))
  Ledger(percent_of(exact.delivered, exact), losses)
}

fn percent_of(part: Whole, exact: Ledger) -> Whole {
  proved require part <= exact.put_in and exact.put_in >= 1

  claim result == (200 * part + exact.put_in) / (2 * exact.put_in) <= 100
  claim never panics

  Fraction { top: part, bottom: exact.put_in }.rounded(100)
}

// For each point that the nearest percentages have missing or spare, one is rounded the other way.
fn apportion(exact: Ledger) -> Ledger {
  proved require 1 <= exact.put_in <= 10_000_000

  claim result.put_in == 100 and are_rounded_from(result, exact)
  claim never panics

  var shares = nearest_shares(exact)
  spec nearest = shares
  while shares.put_in != 100 {
    invariant every fate: Fate { -exact.put_in < error(shares, exact, fate) < exact.put_in }
    invariant nearest.put_in != 100 or shares == nearest
    decreases (shares.put_in - 100).abs()

    shares.adjust(share_to_move(shares, exact), step_toward_100(shares))
  }

  shares
}

fn step_toward_100(shares: Ledger) -> Int {
  if shares.put_in < 100 { 1 } else { -1 }
}

// How far a part's exact share lies from its percentage, in the direction that one has to move.
fn leaning(shares: Ledger, exact: Ledger, fate: Fate) -> Int {
  step_toward_100(shares) * (100 * exact.amount(fate) - shares.amount(fate) * exact.put_in)
}

// A loss moves if one can, so that the delivered share agrees with the efficiency.
fn share_to_move(shares: Ledger, exact: Ledger) -> Fate {
  proved require 1 <= exact.put_in <= 10_000_000 and shares.put_in != 100 and shares.put_in <= 400

  // It's one that was rounded down if a point is missing, or up if one is spare.
  claim error(shares, exact, result) * (shares.put_in - 100) > 0
  claim never panics

  // The leanings add up to what's missing or spare, so at least one share can move.
  prove leaning(shares, exact, :delivered)
      + leaning(shares, exact, :lost_in(:gears))
      + leaning(shares, exact, :lost_in(:pulleys))
      + leaning(shares, exact, :lost_in(:lever))
    == (100 - shares.put_in).abs() * exact.put_in
  movable = fates.filter(fate => leaning(shares, exact, fate) > 0)
  best = movable.max_by(fate => {
    (stays_in_order(shares, exact, fate), fate != :delivered, leaning(shares, exact, fate))
  })

  best else panic("percentages that don't add up have one that was rounded too far")
}

// A share that moved would leave behind any other with its percentage, which mustn't lean as far.
fn stays_in_order(shares: Ledger, exact: Ledger, moved: Fate) -> Bool {
  fates.all(other => {
    other == moved
      or shares.amount(other) != shares.amount(moved)
      or leaning(shares, exact, other) < leaning(shares, exact, moved)
  })
}

// How far a percentage is above its part's exact share, times the exact work put in.
spec fn error(shares: Ledger, exact: Ledger, fate: Fate) -> Int {
  shares.amount(fate) * exact.put_in - 100 * exact.amount(fate)
}

// A half goes up.
spec fn is_nearest(shares: Ledger, exact: Ledger, fate: Fate) -> Bool {
  -exact.put_in < 2 * error(shares, exact, fate) <= exact.put_in
}

// Whether each percentage is less than a point from its part's exact share, and they're all the
// nearest ones if those add up.
spec fn are_rounded_from(shares: Ledger, exact: Ledger) -> Bool {
  nearest_add_up = nearest_percent(exact, :delivered)
      + nearest_percent(exact, :lost_in(:gears))
      + nearest_percent(exact, :lost_in(:pulleys))
      + nearest_percent(exact, :lost_in(:lever))
    == 100
  every fate: Fate {
    -exact.put_in < error(shares, exact, fate) < exact.put_in
      and (if nearest_add_up { shares.amount(fate) == nearest_percent(exact, fate) })
  }
}

spec fn nearest_percent(exact: Ledger, fate: Fate) -> Int {
  (200 * exact.amount(fate) + exact.put_in) / (2 * exact.put_in)
}

// At any height, the parts are just those millionths of the exact work.
pub proof fn the_parts_are_the_exact_work(rig: Rig, height: Height) {
  spec at_gears = pulls(rig, height)[0].work
  spec at_pulleys = pulls(rig, height)[1].work
  spec at_lever = pulls(rig, height)[2].work
  spec at_piano = pulls(rig, height)[3].work
  spec parts = exact_parts(rig)
  spec into_lever = parts.delivered + parts.lost_in(:lever)
  spec into_pulleys = into_lever + parts.lost_in(:pulleys)
  claim parts.delivered == 1_000_000
  claim is_millionths_of(at_lever, into_lever, at_piano)
  claim is_millionths_of(at_pulleys, into_pulleys, at_piano)
  claim is_millionths_of(at_gears, into_pulleys + parts.lost_in(:gears), at_piano)

  (gears, pulleys, lever) =
    (rig.stage(:gears).drag, rig.stage(:pulleys).drag, rig.stage(:lever).drag)
  one_stage_back(at_lever, at_piano, at_piano, lever, parts.delivered, parts.lost_in(:lever))
  one_stage_back(at_pulleys, at_lever, at_piano, pulleys, into_lever, parts.lost_in(:pulleys))
  one_stage_back(at_gears, at_pulleys, at_piano, gears, into_pulleys, parts.lost_in(:gears))
}

proof fn one_stage_back(
  input: Fraction,
  output: Fraction,
  delivered: Fraction,
  drag: Int,
  count: Int,
  loss: Int,
) {
  require 100 * input.top * output.bottom == (100 + drag) * output.top * input.bottom
  require is_millionths_of(output, count, delivered) and 100 * loss == drag * count
  claim is_millionths_of(input, count + loss, delivered)
}

spec fn is_millionths_of(work: Fraction, count: Int, delivered: Fraction) -> Bool {
  1_000_000 * work.top * delivered.bottom == count * delivered.top * work.bottom
}
