// What a setup should do, as the claims say it. None of this runs in the page. It repeats the
// code's numbers and arithmetic on purpose, so that one slip can't change both.
import ./job { Job }
import ./rig { Grip }
import ./setup { Figure, Setup }
import ./travel { Height, height_at, whole_pull }

// README.md's table of jobs, written out again for the claims. Lengths are in centimetres.
pub spec data Terms {
  weight: Int,
  height: Int,
  grip: Grip,
  longest: Int,
  friction: (Int, Int, Int),
}

pub spec fn terms_of(job: Job) -> Terms {
  (weight, height, grip, longest, friction) = match job {
    :trolley => (2400, 15, Grip.whole_hand, 180, (0, 0, 0))
    :grand => (4800, 10, Grip.two_fingers, 1600, (5, 5, 5))
    :rusty => (1800, 20, Grip.two_fingers, 1100, (2, 20, 2))
    :step => (3000, 20, Grip.two_fingers, 1150, (0, 0, 0))
    :show => (2000, 12, Grip.one_finger, 4000, (8, 5, 4))
  }

  Terms { weight, height, grip, longest, friction }
}

claim every job: Job {
  job.lift == 10 * terms_of(job).height and job.longest_pull == 10 * terms_of(job).longest
}

// The chain's weight, grip and friction.
pub spec fn conditions(setup: Setup) -> (Int, Grip, (Int, Int, Int)) {
  if setup.job is some(job) {
    return (terms_of(job).weight, terms_of(job).grip, terms_of(job).friction)
  }

  (1800, setup.grip, (setup.friction.gears, setup.friction.pulleys, setup.friction.lever))
}

// Whether the force that reaches a figure's piano exceeds its weight. This goes straight from the
// settings and README.md's numbers, and shares only the grips' strengths with the code.
pub spec fn is_strong_enough(setup: Setup, figure: Figure) -> Bool {
  teeth = setup.gearbox.gears
  (driven, driving) = (teeth[1] * teeth[3], teeth[0] * teeth[2])
  (hands_arm, pianos_arm) = (42 - setup.pivot, setup.pivot)
  (weight, grip, (per_mesh, per_wheel, per_pivot)) = conditions(setup)
  match figure {
    :bare => false
    :lever => 300 * hands_arm > 1800 * pianos_arm
    :pulleys => 300 * setup.strands > 1800
    :gears => 300 * driven > 1800 * driving
    :chain => grip.strength * driven * setup.strands * hands_arm * 100 * 100 * 100
      > weight * driving * pianos_arm * (100 + 2 * per_mesh) * (100 + setup.strands * per_wheel)
        * (100 + per_pivot)
  }
}

// Whether the chain needs no more than the job's longest pull to reach its height.
pub spec fn is_short_enough(setup: Setup, job: Job) -> Bool {
  teeth = setup.gearbox.gears
  terms_of(job).height * teeth[1] * teeth[3] * setup.strands * (42 - setup.pivot)
    <= terms_of(job).longest * teeth[0] * teeth[2] * setup.pivot
}

// Whether all that bears on a figure's lift is the same. The first four gears are those that turn.
pub spec fn works_alike(one: Setup, other: Setup, figure: Figure) -> Bool {
  same_gears = every place in 0..4 { one.gearbox.gears[place] == other.gearbox.gears[place] }
  match figure {
    :bare => true
    :lever => one.pivot == other.pivot
    :pulleys => one.strands == other.strands
    :gears => same_gears
    :chain => same_gears
      and one.pivot == other.pivot
      and one.strands == other.strands
      and one.job == other.job
      and (one.job is not none or (one.friction == other.friction and one.grip == other.grip))
  }
}

// Whether the height is that of a full lift, or as much of one as a job's longest pull allows.
pub spec fn is_end_of_pull(setup: Setup, figure: Figure, height: Height) -> Bool {
  if figure != :chain { return 100 * height.top == 20 * height.bottom }
  job = setup.job else return 100 * height.top == 20 * height.bottom
  if is_short_enough(setup, job) {
    return 100 * height.top == terms_of(job).height * height.bottom
  }

  ratio = setup.rig(:chain).ratio()
  100 * height.top * ratio.top == terms_of(job).longest * height.bottom * ratio.bottom
}

pub proof fn a_whole_pull_gets_to_its_end(setup: Setup, figure: Figure) {
  spec rig = setup.rig(figure)
  claim if is_strong_enough(setup, figure) {
    is_end_of_pull(setup, figure, height_at(rig, whole_pull))
  }

  if rig.job is some(job) {
    prove rig.lift() == 10 * terms_of(job).height and job.longest_pull == 10 * terms_of(job).longest
  }
}

// A job counts as impossible just when no setting of the machines does it.
pub proof fn only_the_impossible_is_called_so(job: Job, setup: Setup) {
  claim if job.is_impossible() { not does(setup, job) } else { does(solution(job), job) }
}

spec fn does(setup: Setup, job: Job) -> Bool {
  setup.job == job and is_strong_enough(setup, :chain) and is_short_enough(setup, job)
}

// A setting that does the job, if any does. Being a spec, it isn't in the page.
spec fn solution(job: Job) -> Setup {
  match job {
    :trolley => Setup { job, strands: 3, pivot: 21 }
    :rusty => Setup { job, strands: 1, pivot: 3 }
    :grand | :step => Setup { job, strands: 3, pivot: 3 }
    :show => Setup { job, strands: 7, pivot: 3 }
  }
}
