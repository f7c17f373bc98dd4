// A rig is a hand, the piano, and whichever machines stand between them. This file decides whether
// the piano rises, and whether it stops short.
import ./fraction { Fraction, Positive, whole }
import ./job { Job }
import ./machines { Machine, Notch, Strands, Train, lever_ratio }

// Forces are in newtons, and lengths in millimetres.
pub const usual_weight = 1800
pub const usual_lift = 200

pub fn from_millimetres(length: Positive) -> Fraction { Fraction { top: length, bottom: 1000 } }

pub table Grip | title: Str    | strength: Int | fingers: Int {
  whole_hand   | "Whole hand"  | 300           | 4
  two_fingers  | "Two fingers" | 50            | 2
  one_finger   | "One finger"  | 10            | 1
}

// Riggers allow for friction by adding a percentage to the load for each wheel. Here that rule
// covers the gears' meshes and the lever's pivot too.
pub const most_friction = 20
pub type Percent = Int where 0 <= it <= most_friction
pub data Friction { gears: Percent = 0, pulleys: Percent = 0, lever: Percent = 0 }

pub fn Friction.of(self, machine: Machine) -> edit Percent {
  match machine {
    :gears => @gears
    :pulleys => @pulleys
    :lever => @lever
  }
}

// The hand turns the gears, which haul on the pulleys, which pull the lever down.
pub data Rig {
  grip: Grip = :whole_hand,
  train: Train? = none,
  strands: Strands? = none,
  pivot: Notch? = none,
  friction: Friction = Friction {},
  job: Job? = none,
}

pub fn Rig.weight(self) -> Positive {
  claim 1800 <= result <= 4800

  @job?.weight else usual_weight
}

// How high a full lift takes the piano.
pub fn Rig.lift(self) -> Positive {
  claim 100 <= result <= 200 and result * @weight() >= 240_000

  @job?.lift else usual_lift
}

// `drag` is the percentage that all of the stage's contacts together add to its load.
pub data Stage { ratio: Fraction = whole(1), drag: Size = 0 } where ratio.top >= 1

// A machine that the rig doesn't have is a stage that changes nothing.
pub fn Rig.stage(self, machine: Machine) -> Stage {
  // There are two meshes, a wheel for each strand, and one pivot.
  claim match machine {
    :gears if @train is some(train) =>
      identical(result.ratio, train.ratio()) and result.drag == 2 * @friction.gears
    :pulleys if @strands is some(strands) =>
      identical(result.ratio, whole(strands)) and result.drag == strands * @friction.pulleys
    :lever if @pivot is some(pivot) =>
      identical(result.ratio, lever_ratio(pivot)) and result.drag == @friction.lever
    else => identical(result.ratio, whole(1)) and result.drag == 0
  }

  match machine {
    :gears if @train is some(train) => Stage { ratio: train.ratio(), drag: 2 * @friction.gears }
    :pulleys if @strands is some(strands) => Stage {
      ratio: whole(strands),
      drag: strands * @friction.pulleys,
    }
    :lever if @pivot is some(pivot) => Stage { ratio: lever_ratio(pivot), drag: @friction.lever }
    else => Stage {}
  }
}

// The force that leaves the stage when this one enters it.
fn Stage.pass_on(self, force: Fraction) -> Fraction {
  force.times(@ratio).times(Fraction { top: 100, bottom: 100 + @drag })
}

// How far the hand moves for each metre that the piano does.
pub fn Rig.ratio(self) -> Fraction {
  spec gears = @stage(:gears).ratio
  spec pulleys = @stage(:pulleys).ratio
  spec lever = @stage(:lever).ratio
  claim result.top == gears.top * pulleys.top * lever.top
  claim result.bottom == gears.bottom * pulleys.bottom * lever.bottom

  @stage(:gears).ratio.times(@stage(:pulleys).ratio).times(@stage(:lever).ratio)
}

// The force that reaches the piano when the hand pulls as hard as it can.
pub fn Rig.force_at_piano(self) -> Fraction {
  claim result.top == @grip.strength * @ratio().top * 100 * 100 * 100
  claim result.bottom
    == @ratio().bottom * (100 + @stage(:gears).drag) * (100 + @stage(:pulleys).drag)
      * (100 + @stage(:lever).drag)
  claim never panics

  from_gears = @stage(:gears).pass_on(whole(@grip.strength))
  from_pulleys = @stage(:pulleys).pass_on(from_gears)
  @stage(:lever).pass_on(from_pulleys)
}

pub fn Rig.force_without_friction(self) -> Fraction {
  claim result.top == @grip.strength * @ratio().top and result.bottom == @ratio().bottom

  whole(@grip.strength).times(@ratio())
}

pub fn Rig.has_friction(self) -> Bool {
  // It's true just when some force goes missing, whichever stage takes it.
  spec real = @force_at_piano()
  spec ideal = @force_without_friction()
  claim result == (real.top * ideal.bottom < ideal.top * real.bottom)

  // The two forces differ only by the stages' burdens. Without these steps, the search is slow.
  spec burden =
    (100 + @stage(:gears).drag) * (100 + @stage(:pulleys).drag) * (100 + @stage(:lever).drag)
  prove ideal.top > 0 and real.top == ideal.top * 1_000_000 and real.bottom == ideal.bottom * burden
  prove (real.top * ideal.bottom < ideal.top * real.bottom) == (burden > 1_000_000)
  Machine.all.any(machine => @stage(machine).drag > 0)
}

// In a job, a piano that rises either gets there or stops short. With `lost_to_friction`, the same
// machines would have lifted the piano if nothing rubbed.
pub type Outcome = rises | gets_there | stops_short | balances | too_weak | lost_to_friction

pub fn Rig.outcome(self) -> Outcome {
  spec real = @force_at_piano()
  spec ideal = @force_without_friction()
  spec surplus = real.top - @weight() * real.bottom
  claim (result == :rises) == (surplus > 0 and @job is none)
  claim (result == :gets_there) == (surplus > 0 and @job is not none and not @stops_short())
  claim (result == :stops_short) == @stops_short()
  claim (result == :balances) == (surplus == 0)
  claim (result == :lost_to_friction) == (surplus < 0 and ideal.top > @weight() * ideal.bottom)
  claim never panics

  (force, weight) = (@force_at_piano(), whole(@weight()))
  if @stops_short() { return :stops_short }
  if @lifts() {
    return if @job is none { :rises } else { :gets_there }
  }

  if force.equals(weight) { return :balances }
  if @force_without_friction().exceeds(weight) { :lost_to_friction } else { :too_weak }
}

pub fn Rig.lifts(self) -> Bool {
  claim result == (@force_at_piano().top > @weight() * @force_at_piano().bottom)
  claim never panics

  @force_at_piano().exceeds(whole(@weight()))
}

// Whether the piano rises, but a full lift needs more than the job's longest pull.
pub fn Rig.stops_short(self) -> Bool {
  claim result
    == (@lifts()
      and @job is some(terms)
      and terms.lift * @ratio().top > terms.longest_pull * @ratio().bottom)
  claim never panics

  job = @job else return false
  @lifts() and whole(job.lift).times(@ratio()).exceeds(whole(job.longest_pull))
}

pub fn Rig.makes_full_lift(self) -> Bool { @lifts() and not @stops_short() }

// Friction never helps, and no rig lifts the piano unless the hand goes over six times as far.
pub proof fn nothing_is_free(rig: Rig) {
  spec real = rig.force_at_piano()
  spec ideal = rig.force_without_friction()
  claim real.top * ideal.bottom <= ideal.top * real.bottom
  claim if rig.lifts() { rig.ratio().top > 6 * rig.ratio().bottom }
}

// Friction is blamed for a shortfall just when turning it off would really lift the piano.
pub proof fn friction_is_blamed_fairly(rig: Rig) {
  claim if rig.outcome() is :too_weak | :lost_to_friction {
    (rig.outcome() == :lost_to_friction) == Rig { ..rig, friction: Friction {} }.lifts()
  }
}
