// All that the student has set up, guessed and lifted.
import ./job { Job }
import ./rig { Rig }
import ./setup { Figure, Setup }
import ./setup_spec {
  a_whole_pull_gets_to_its_end, is_end_of_pull, is_strong_enough, terms_of, works_alike,
}
import ./travel { Height, Progress, height_at, whole_pull }
import ./work { efficiency, pull_by_hand, the_hand_stops_in_time }

// In a job, `rises` is the guess that it gets all the way there.
pub type Guess = rises | stops_short | stays

pub data Attempt { figure: Figure, rig: Rig, guess: Guess }

pub fn Attempt.was_right(self) -> Bool {
  spec if_lifted = if @rig.stops_short() { Guess.stops_short } else { Guess.rises }
  claim result == (@guess == if @rig.lifts() { if_lifted } else { Guess.stays })

  match @guess {
    :rises => @rig.makes_full_lift()
    :stops_short => @rig.stops_short()
    :stays => not @rig.lifts()
  }
}

// How far one figure has got with the rig that it has now.
pub data Trial { guess: Guess? = none, progress: Progress = 0 }

pub type Workshop {
  pub readonly setup: Setup = Setup {},
  pub readonly attempts: List<Attempt> = [],
  pub readonly called_impossible: List<Job> = [],
  trials: [Trial; 5] = [Trial {}; 5],
}
  // A piano is off the floor only after a guess, and only if the rig that holds it now can lift it.
  claim every figure: Figure {
    if @trials[Int(figure)].progress > 0 {
      @trials[Int(figure)].guess is not none and is_strong_enough(@setup, figure)
    }
  }

pub fn Workshop.new() -> Workshop {
  claim result.attempts.is_empty() and every figure: Figure { result.trial(figure).guess is none }
  claim result.called_impossible.is_empty() and result.setup.job is none

  Workshop {}
}

pub fn Workshop.trial(self, figure: Figure) -> Trial {
  claim if result.progress > 0 {
    result.guess is not none and is_strong_enough(@setup, figure)
  }

  @trials[Int(figure)]
}

pub fn Workshop.height(self, figure: Figure) -> Height {
  // The views draw this height, so it has to keep the workshop's rule too.
  claim if result.top > 0 {
    @trial(figure).guess is not none and is_strong_enough(@setup, figure)
  }

  // It's off the floor from the first step of a pull.
  claim (result.top > 0) == (@trial(figure).progress > 0)

  // The hand never passes a job's longest pull.
  spec pulled = pull_by_hand(@setup.rig(figure), result).distance
  claim if figure == :chain and @setup.job is some(job) {
    100 * pulled.top <= terms_of(job).longest * pulled.bottom
  }

  proof the_hand_stops_in_time(@setup.rig(figure), @trial(figure).progress)
  height_at(@setup.rig(figure), @trial(figure).progress)
}

// Each figure whose rig changes puts its piano down and asks for a new guess.
pub fn Workshop.refit(edit self, setup: Setup) {
  claim @setup == setup and @attempts == old @attempts
  claim @called_impossible == old @called_impossible
  claim every figure: Figure {
    is_same_rig = works_alike(setup, old @setup, figure)
    @trial(figure) == if is_same_rig { (old self).trial(figure) } else { Trial {} }
  }

  for figure in Figure.all {
    if setup.rig(figure) != @setup.rig(figure) { @trials[Int(figure)] = Trial {} }
  }

  @setup = setup
}

// Whether the machines, her calls of impossible, and every figure but this one, are as they were.
spec fn leaves_others_alone(before: Workshop, after: Workshop, figure: Figure) -> Bool {
  after.setup == before.setup
    and after.called_impossible == before.called_impossible
    and every other: Figure { other == figure or after.trial(other) == before.trial(other) }
}

// A guess can't be changed once the answer is out.
pub fn Workshop.make_guess(edit self, figure: Figure, guess: Guess) {
  claim if old @trial(figure).guess is none {
    @trial(figure) == Trial { guess, progress: 0 }
      and @attempts == old @attempts + [Attempt { figure, rig: @setup.rig(figure), guess }]
  } else {
    identical(self, old self)
  }

  claim leaves_others_alone(old self, self, figure)

  if @trial(figure).guess is not none { return }
  @trials[Int(figure)].guess = guess
  @attempts.push(Attempt { figure, rig: @setup.rig(figure), guess })
}

pub fn Workshop.can_move(self, figure: Figure) -> Bool {
  spec force = @setup.rig(figure).force_at_piano()
  claim result
    == (@trial(figure).guess is not none and force.top > @setup.rig(figure).weight() * force.bottom)

  @trial(figure).guess is not none and @setup.rig(figure).lifts()
}

pub fn Workshop.pull_to(edit self, figure: Figure, progress: Progress) {
  claim if old @can_move(figure) {
    @trial(figure) == Trial { guess: old @trial(figure).guess, progress }
  } else {
    identical(self, old self)
  }

  // Once she has guessed, a force that exceeds the weight raises the piano that's drawn.
  claim if old @trial(figure).guess is not none and is_strong_enough(@setup, figure) {
    (if progress > 0 { @height(figure).top > 0 })
      and (if progress == whole_pull { is_end_of_pull(@setup, figure, @height(figure)) })
  }

  claim leaves_others_alone(old self, self, figure) and @attempts == old @attempts

  proof a_whole_pull_gets_to_its_end(@setup, figure)
  if @can_move(figure) { @trials[Int(figure)].progress = progress }
}

// Whether one rig has a weaker grip than the other, or the same grip and a shorter pull.
fn beats(one: Rig, other: Rig) -> Bool {
  if one.grip != other.grip { return one.grip.strength < other.grip.strength }
  other.ratio().exceeds(one.ratio())
}

// A figure's best lift is the shortest pull that has worked, with the weakest grip that has. Of
// those that tie, it's the earliest. A lift in a job doesn't count.
pub fn Workshop.best_lift(self, figure: Figure) -> Rig? {
  claim if result is some(best) {
    best.lifts()
      and best.job is none
      and any attempt in @attempts { attempt.figure == figure and attempt.rig == best }
  }

  claim every attempt in @attempts {
    if attempt.figure == figure and attempt.rig.job is none and attempt.rig.lifts() {
      result is some(best) and is_as_good(best, attempt.rig)
    }
  }

  var best: Rig? = none
  for attempt in @attempts {
    if attempt.figure != figure or attempt.rig.job is not none or not attempt.rig.lifts() {
      continue
    }

    if best is some(record) and not beats(attempt.rig, record) { continue }
    best = attempt.rig
  }

  best
}

// A pull's length is its rig's ratio times the height.
spec fn is_as_good(one: Rig, other: Rig) -> Bool {
  is_no_longer = one.ratio().top * other.ratio().bottom <= other.ratio().top * one.ratio().bottom
  one.grip.strength < other.grip.strength or (one.grip == other.grip and is_no_longer)
}

// The most efficient chain that has done the job, or none if it isn't done.
pub fn Workshop.best_chain(self, job: Job) -> Rig? {
  claim if result is some(best) {
    best.job == job and best.makes_full_lift() and any attempt in @attempts { attempt.rig == best }
  }

  claim every attempt in @attempts {
    if attempt.rig.job == job and attempt.rig.makes_full_lift() {
      result is some(best) and is_as_efficient(best, attempt.rig)
    }
  }

  var best: Rig? = none
  for attempt in @attempts {
    if attempt.rig.job != job or not attempt.rig.makes_full_lift() { continue }
    if best is some(record) and not efficiency(attempt.rig).exceeds(efficiency(record)) { continue }
    best = attempt.rig
  }

  best
}

spec fn is_as_efficient(one: Rig, other: Rig) -> Bool {
  efficiency(one).top * efficiency(other).bottom >= efficiency(other).top * efficiency(one).bottom
}

// She may say that no machine can do the chain's job once, unless she has done it.
pub fn Workshop.call_impossible(edit self) {
  claim @called_impossible == match @setup.job {
    some(job) if old @best_chain(job) is none and not old @called_impossible.has(job) =>
      old @called_impossible + [job]
    else => old @called_impossible
  }

  claim identical(self, Workshop { ..old self, called_impossible: @called_impossible })

  job = @setup.job else return
  if @best_chain(job) is none and not @called_impossible.has(job) { @called_impossible.push(job) }
}

pub data Score { right: Int, guesses: Int }

// Calling a job impossible counts as a guess.
pub fn Workshop.score(self) -> Score {
  Score {
    right: @attempts.count(attempt => attempt.was_right())
      + @called_impossible.count(job => job.is_impossible()),
    guesses: @attempts.size + @called_impossible.size,
  }
}
