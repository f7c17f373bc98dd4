// How the student has set up her machines, and the rig that this gives each figure.
import ./job { Job }
import ./machines { Gearbox, Notch, Strands }
import ./rig { Friction, Grip, Rig }
import ./setup_spec { conditions, is_short_enough, is_strong_enough }

pub table Figure | title: Str {
  bare           | "Bare hand"
  lever          | "Lever"
  pulleys        | "Pulleys"
  gears          | "Gears"
  chain          | "Chain"
}

// There's one of each machine, which its own figure shares with the chain. Her friction and grip
// are kept through a job, which has its own. With no job, the chain is in free play.
pub data Setup {
  pivot: Notch = 14,
  strands: Strands = 2,
  gearbox: Gearbox = Gearbox(),
  friction: Friction = Friction { gears: 8, pulleys: 5, lever: 4 },
  grip: Grip = :one_finger,
  job: Job? = none,
}

// Only the chain has friction, a choice of grip, or a job.
pub fn Setup.rig(self, figure: Figure) -> Rig {
  claim result.pivot == if figure is :lever | :chain { some(@pivot) } else { none }
  claim result.strands == if figure is :pulleys | :chain { some(@strands) } else { none }
  claim result.train == if figure is :gears | :chain { some(@gearbox.train()) } else { none }
  claim result.job == if figure == :chain { @job } else { none }
  spec friction = (result.friction.gears, result.friction.pulleys, result.friction.lever)
  claim (result.weight(), result.grip, friction)
    == if figure == :chain { conditions(self) } else { (1800, Grip.whole_hand, (0, 0, 0)) }
  claim result.lifts() == is_strong_enough(self, figure)
  claim result.stops_short()
    == (result.lifts() and result.job is some(job) and not is_short_enough(self, job))

  match figure {
    :bare => Rig {}
    :lever => Rig { pivot: @pivot }
    :pulleys => Rig { strands: @strands }
    :gears => Rig { train: @gearbox.train() }
    :chain => Rig {
      grip: @job?.grip else @grip,
      train: @gearbox.train(),
      strands: @strands,
      pivot: @pivot,
      friction: @job?.friction() else @friction,
      job: @job,
    }
  }
}
