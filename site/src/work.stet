// The accounts of a lift. Once the piano is moving, the hand pulls just hard enough to keep it
// going at a steady speed, so these are worked out backward from the piano.
import ./fraction { Fraction, whole }
import ./books { Ledger }
import ./machines { Machine }
import ./rig { Rig, Stage }
import ./travel { Height, Progress, full_height, height_at }

// What one part of a rig does to the next, in newtons, metres and joules. The work is kept beside
// its factors because multiplying them out could overflow.
pub type Pull {
  pub readonly force: Fraction,
  pub readonly distance: Fraction,
  pub readonly work: Fraction,
}
  claim @work.top * @force.bottom * @distance.bottom == @force.top * @distance.top * @work.bottom

pub fn pull_on_piano(rig: Rig, height: Height) -> Pull {
  claim result.force.top == rig.weight() * result.force.bottom
  claim identical(result.distance, height)

  force = whole(rig.weight())
  Pull { force, distance: height, work: force.times(height) }
}

// Whether the stage turns one pull into the other. The input goes further by the stage's ratio, and
// has more work in it by the stage's percentage.
spec fn passes_through(stage: Stage, input: Pull, output: Pull) -> Bool {
  input.distance.top * output.distance.bottom * stage.ratio.bottom
      == output.distance.top * stage.ratio.top * input.distance.bottom
    and 100 * input.work.top * output.work.bottom
      == (100 + stage.drag) * output.work.top * input.work.bottom
}

// Returns the pull that a stage has to be given, if it's to give out this one.
fn input_for(stage: Stage, output: Pull) -> Pull {
  claim passes_through(stage, result, output)

  burden = Fraction { top: 100 + stage.drag, bottom: 100 }
  relief = Fraction { top: stage.ratio.bottom, bottom: stage.ratio.top }
  Pull {
    force: output.force.times(burden).times(relief),
    distance: output.distance.times(stage.ratio),
    work: output.work.times(burden),
  }
}

spec fn is_at_most(work: Fraction, joules: Int, bottom: Int) -> Bool {
  work.top <= joules * work.bottom and work.bottom <= bottom
}

// Returns the pulls on the gears, the pulleys, the lever and the piano. The first is the hand's.
pub fn pulls(rig: Rig, height: Height) -> [Pull; 4] {
  claim passes_through(rig.stage(:gears), result[0], result[1])
  claim passes_through(rig.stage(:pulleys), result[1], result[2])
  claim passes_through(rig.stage(:lever), result[2], result[3])
  claim identical(result[3], pull_on_piano(rig, height))

  // The amounts of work are small enough to round without an overflow.
  claim every pull in result { pull.work.top <= 10_000 * pull.work.bottom }
  claim never panics

  on_piano = pull_on_piano(rig, height)
  prove is_at_most(on_piano.work, 960, 500_000_000)
  on_lever = input_for(rig.stage(:lever), on_piano)
  prove is_at_most(on_lever.work, 1200, 50_000_000_000)
  on_pulleys = input_for(rig.stage(:pulleys), on_lever)
  prove is_at_most(on_pulleys.work, 3200, 5_000_000_000_000)
  on_gears = input_for(rig.stage(:gears), on_pulleys)
  [on_gears, on_pulleys, on_lever, on_piano]
}

pub fn pull_by_hand(rig: Rig, height: Height) -> Pull {
  claim identical(result, pulls(rig, height)[0])
  claim result.distance.top * height.bottom * rig.ratio().bottom
    == height.top * rig.ratio().top * result.distance.bottom

  // Working back from the piano agrees with working forward from the hand.
  claim rig.lifts() == (result.force.top < rig.grip.strength * result.force.bottom)
  claim (rig.outcome() == :balances)
    == (result.force.top == rig.grip.strength * result.force.bottom)

  // The hand's rectangle is never smaller than the piano's, so an easier pull is a longer one.
  claim result.force.top * result.distance.top * height.bottom
    >= rig.weight() * height.top * result.force.bottom * result.distance.bottom
  claim never panics

  pulls(rig, height)[0]
}

// The hand never passes a job's longest pull.
pub proof fn the_hand_stops_in_time(rig: Rig, progress: Progress) {
  spec pulled = pull_by_hand(rig, height_at(rig, progress)).distance
  claim if rig.job is some(job) and (rig.lifts() or progress == 0) {
    1000 * pulled.top <= job.longest_pull * pulled.bottom
  }

  if rig.job is some(job) and (rig.lifts() or progress == 0) {
    the_hand_stays_within(rig, height_at(rig, progress), job.longest_pull)
  }
}

proof fn the_hand_stays_within(rig: Rig, height: Height, millimetres: Int) {
  spec pulled = pull_by_hand(rig, height).distance

  require 1000 * height.top * rig.ratio().top <= millimetres * height.bottom * rig.ratio().bottom

  claim 1000 * pulled.top <= millimetres * pulled.bottom

  as_short(pulled, height.top * rig.ratio().top, height.bottom * rig.ratio().bottom, millimetres)
}

proof fn as_short(length: Fraction, top: Int, bottom: Int, millimetres: Int) {
  require bottom > 0 and length.top * bottom == top * length.bottom
  require 1000 * top <= millimetres * bottom
  claim 1000 * length.top <= millimetres * length.bottom
}

// No chain does a job if its full lift takes her strength times the longest pull, or more. So she's
// never told that no ratio will do when one would.
pub proof fn a_full_lift_fits_the_box(rig: Rig) {
  spec put_in = pull_by_hand(rig, full_height(rig)).work
  claim if rig.job is some(job) and rig.makes_full_lift() {
    1000 * put_in.top < rig.grip.strength * job.longest_pull * put_in.bottom
  }

  if rig.job is some(job) and rig.makes_full_lift() {
    the_hand_stays_within(rig, full_height(rig), job.longest_pull)
    a_smaller_rectangle(pull_by_hand(rig, full_height(rig)), rig.grip.strength, job.longest_pull)
  }
}

proof fn a_smaller_rectangle(pull: Pull, newtons: Int, millimetres: Int) {
  require pull.force.top < newtons * pull.force.bottom and millimetres > 0
  require 1000 * pull.distance.top <= millimetres * pull.distance.bottom
  claim 1000 * pull.work.top < newtons * millimetres * pull.work.bottom

  prove 1000 * pull.force.top * pull.distance.top
    < newtons * millimetres * pull.force.bottom * pull.distance.bottom
}

pub fn efficiency(rig: Rig) -> Fraction {
  // It's a full lift's exact work delivered, over its exact work put in.
  spec put_in = pulls(rig, full_height(rig))[0].work
  spec delivered = pulls(rig, full_height(rig))[3].work
  claim put_in.top > 0
    and result.top * put_in.top * delivered.bottom == delivered.top * put_in.bottom * result.bottom

  burdens = Machine.all.map(machine => 100 + rig.stage(machine).drag)
  Fraction { top: 100 * 100 * 100, bottom: burdens[0] * burdens[1] * burdens[2] }
}

// Whether `tenths` is the count of tenths that's nearest to top/bottom, where a half goes up.
spec fn is_nearest_tenth(tenths: Int, top: Int, bottom: Int) -> Bool {
  -bottom < 2 * (tenths * bottom - 10 * top) <= bottom
}

// Whether a loss is within a tenth of a joule of the stage's percentage of the work that it gives
// out. Without friction it's exactly nothing.
spec fn is_heat_of(loss: Int, stage: Stage, output: Pull) -> Bool {
  error = loss * 10 * output.work.bottom - stage.drag * output.work.top
  -10 * output.work.bottom < error < 10 * output.work.bottom
}

// The amounts of work that the page prints, in tenths of a joule. Losses that were each rounded
// might not add up. So this rounds the work at each handover, and takes the differences.
pub fn ledger(rig: Rig, height: Height) -> Ledger {
  spec exact = pulls(rig, height)
  claim is_nearest_tenth(result.put_in, exact[0].work.top, exact[0].work.bottom)
  claim is_nearest_tenth(result.delivered, rig.weight() * height.top, height.bottom)
  claim is_heat_of(result.losses[0], rig.stage(:gears), exact[1])
  claim is_heat_of(result.losses[1], rig.stage(:pulleys), exact[2])
  claim is_heat_of(result.losses[2], rig.stage(:lever), exact[3])
  claim never panics

  proof rounding_keeps_order(rig.stage(:gears), exact[0], exact[1])
  proof rounding_keeps_order(rig.stage(:pulleys), exact[1], exact[2])
  proof rounding_keeps_order(rig.stage(:lever), exact[2], exact[3])
  tenths = pulls(rig, height).map(pull => pull.work.rounded(10))
  Ledger(tenths[3], [tenths[0] - tenths[1], tenths[1] - tenths[2], tenths[2] - tenths[3]])
}

// No stage is printed as giving out more than it's given, and every count fits in an Int.
proof fn rounding_keeps_order(stage: Stage, input: Pull, output: Pull) {
  spec given = (20 * input.work.top + input.work.bottom) / (2 * input.work.bottom)
  spec passed_on = (20 * output.work.top + output.work.bottom) / (2 * output.work.bottom)

  require passes_through(stage, input, output) and input.work.top <= 10_000 * input.work.bottom

  claim passed_on <= given <= 100_000

  prove is_at_least(input.work, output.work)
}

// The joules that a stage loses in a full lift. Unlike a Ledger's losses, this isn't rounded.
fn exact_loss(rig: Rig, machine: Machine) -> Fraction {
  // It's the work that goes into the stage, less the work that comes out.
  spec input = pulls(rig, full_height(rig))[Int(machine)].work
  spec output = pulls(rig, full_height(rig))[Int(machine) + 1].work
  claim result.top * input.bottom * output.bottom
    == (input.top * output.bottom - output.top * input.bottom) * result.bottom
  claim (result.top > 0) == (rig.stage(machine).drag > 0)
  claim never panics

  passed_on = pulls(rig, full_height(rig))[Int(machine) + 1].work
  passed_on.times(Fraction { top: rig.stage(machine).drag, bottom: 100 })
}

spec fn is_at_least(one: Fraction, other: Fraction) -> Bool {
  one.top * other.bottom >= other.top * one.bottom
}

// Stages that tie all count as the worst, and none does if nothing is lost.
pub fn wastes_most(rig: Rig, machine: Machine) -> Bool {
  spec own = exact_loss(rig, machine)
  claim result
    == (own.top > 0 and every other: Machine { is_at_least(own, exact_loss(rig, other)) })

  loss = exact_loss(rig, machine)
  loss.top > 0 and not Machine.all.any(other => exact_loss(rig, other).exceeds(loss))
}

pub fn most_wasteful(rig: Rig) -> List<Machine> {
  spec books = ledger(rig, full_height(rig))
  claim every machine: Machine { result.has(machine) == wastes_most(rig, machine) }
  claim result.is_empty() == (books.put_in == books.delivered)

  // No stage is listed twice, and so said to tie with itself.
  claim every later in 1..result.size { Int(result[later - 1]) < Int(result[later]) }

  proof friction_always_shows(rig, :gears)
  proof friction_always_shows(rig, :pulleys)
  proof friction_always_shows(rig, :lever)
  proof one_is_largest(exact_loss(rig, :gears), exact_loss(rig, :pulleys), exact_loss(rig, :lever))
  Machine.all.filter(machine => wastes_most(rig, machine))
}

proof fn one_is_largest(a: Fraction, b: Fraction, c: Fraction) {
  claim if a.top > 0 or b.top > 0 or c.top > 0 {
    (a.top > 0 and is_at_least(a, b) and is_at_least(a, c))
      or (b.top > 0 and is_at_least(b, a) and is_at_least(b, c))
      or (c.top > 0 and is_at_least(c, a) and is_at_least(c, b))
  }
}

// Rounding never hides friction: a full lift shows a loss in just the stages that rub.
pub proof fn friction_always_shows(rig: Rig, machine: Machine) {
  claim (ledger(rig, full_height(rig)).lost_in(machine) > 0) == (rig.stage(machine).drag > 0)
}
