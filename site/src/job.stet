// The chain's jobs, in which the hand can only go so far.
import ./fraction { Fraction, Positive, whole }
import ./rig { Friction, Grip, from_millimetres }

// The weight is in newtons, and the lift and the longest pull are in millimetres.
pub table Job | title: Str | weight: Positive | lift: Positive | grip: Grip
    | longest_pull: Positive {
  trolley | "Onto the trolley"  | 2400 | 150 | :whole_hand  | 1800
  grand   | "The concert grand" | 4800 | 100 | :two_fingers | 16_000
  rusty   | "Rusty wheels"      | 1800 | 200 | :two_fingers | 11_000
  step    | "Up the step"       | 3000 | 200 | :two_fingers | 11_500
  show    | "Showing off"       | 2000 | 120 | :one_finger  | 40_000
}

pub fn Job.friction(self) -> Friction {
  match self {
    :trolley | :step => Friction {}
    :grand => Friction { gears: 5, pulleys: 5, lever: 5 }
    :rusty => Friction { gears: 2, pulleys: 20, lever: 2 }
    :show => Friction { gears: 8, pulleys: 5, lever: 4 }
  }
}

// The joules in the job's box, which is her strength times the longest pull.
pub fn Job.box(self) -> Fraction { whole(@grip.strength).times(from_millimetres(@longest_pull)) }

// The joules that the piano takes in a full lift.
pub fn Job.work(self) -> Fraction { whole(@weight).times(from_millimetres(@lift)) }

// A box that only equals the work isn't enough, since a tie doesn't lift.
pub fn Job.is_impossible(self) -> Bool { not @box().exceeds(@work()) }

expect Job.all.filter(job => job.is_impossible()) == [:step]
