// Her records and her score, which are worked out from the guesses that she has made.
import ./attempt { Attempt }
import ./job { Job }
import ./rig { Rig }
import ./setup { Figure }
import ./work { efficiency }

// Whether one rig has a weaker grip than the other, or the same grip and a shorter pull.
fn beats(one: Rig, other: Rig) -> Bool {
  if one.grip != other.grip { return one.grip.strength < other.grip.strength }
  other.ratio().exceeds(one.ratio())
}

// A figure's best lift is the shortest pull that has worked, with the weakest grip that has. Of
// those that tie, it's the earliest. A lift in a job doesn't count.
pub fn best_lift(attempts: [Attempt], figure: Figure) -> Rig? {
  claim if result is some(best) {
    best.lifts()
      and best.job is none
      and any attempt in attempts { attempt.figure == figure and attempt.rig == best }
  }

  claim every attempt in attempts {
    if attempt.figure == figure and attempt.rig.job is none and attempt.rig.lifts() {
      result is some(best) and is_as_good(best, attempt.rig)
    }
  }

  var best: Rig? = none
  for attempt in attempts {
    if attempt.figure != figure or attempt.rig.job is not none or not attempt.rig.lifts() {
      continue
    }

    if best is some(record) and not beats(attempt.rig, record) { continue }
    best = attempt.rig
  }

  best
}

// The most efficient chain that has done the job, or none if it isn't done.
pub fn best_chain(attempts: [Attempt], job: Job) -> Rig? {
  claim if result is some(best) {
    best.job == job and best.makes_full_lift() and any attempt in attempts { attempt.rig == best }
  }

  claim every attempt in attempts {
    if attempt.rig.job == job and attempt.rig.makes_full_lift() {
      result is some(best) and is_as_efficient(best, attempt.rig)
    }
  }

  var best: Rig? = none
  for attempt in attempts {
    if attempt.rig.job != job or not attempt.rig.makes_full_lift() { continue }
    if best is some(record) and not efficiency(attempt.rig).exceeds(efficiency(record)) { continue }
    best = attempt.rig
  }

  best
}

pub data Score { right: Int, guesses: Int }

// Calling a job impossible counts as a guess.
pub fn score(attempts: [Attempt], called_impossible: [Job]) -> Score {
  Score {
    right: attempts.count(attempt => attempt.was_right())
      + called_impossible.count(job => job.is_impossible()),
    guesses: attempts.size + called_impossible.size,
  }
}

// A pull's length is its rig's ratio times the height.
spec fn is_as_good(one: Rig, other: Rig) -> Bool {
  is_no_longer = one.ratio().top * other.ratio().bottom <= other.ratio().top * one.ratio().bottom
  one.grip.strength < other.grip.strength or (one.grip == other.grip and is_no_longer)
}

spec fn is_as_efficient(one: Rig, other: Rig) -> Bool {
  efficiency(one).top * efficiency(other).bottom >= efficiency(other).top * efficiency(one).bottom
}
