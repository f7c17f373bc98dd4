// All that the student has set up, guessed and lifted, and what each of her actions does to it.
import ./attempt { Attempt, Guess }
import ./job { Job }
import ./records { best_chain }
import ./setup { Figure, Setup }
import ./setup_spec {
  a_whole_pull_gets_to_its_end, is_end_of_pull, is_strong_enough, terms_of, works_alike,
}
import ./travel { Height, Progress, height_at, whole_pull }
import ./work { pull_by_hand, the_hand_stops_in_time }

// How far one figure has got with the rig that it has now.
pub data Trial { guess: Guess? = none, progress: Progress = 0 }

pub type Workshop {
  pub readonly setup: Setup = Setup {},
  pub readonly attempts: List<Attempt> = [],
  pub readonly called_impossible: List<Job> = [],
  trials: [Trial; 5] = [Trial {}; 5],
}
  // A piano is off the floor only after a guess, and only if the rig that holds it now can lift it.
  claim every figure: Figure {
    if @trials[Int(figure)].progress > 0 {
      @trials[Int(figure)].guess is not none and is_strong_enough(@setup, figure)
    }
  }

pub fn Workshop.new() -> Workshop {
  claim result.attempts.is_empty() and every figure: Figure { result.trial(figure).guess is none }
  claim result.called_impossible.is_empty() and result.setup.job is none

  Workshop {}
}

pub fn Workshop.trial(self, figure: Figure) -> Trial {
  claim if result.progress > 0 {
    result.guess is not none and is_strong_enough(@setup, figure)
  }

  @trials[Int(figure)]
}

pub fn Workshop.height(self, figure: Figure) -> Height {
  // The views draw this height, so it has to keep the workshop's rule too.
  claim if result.top > 0 {
    @trial(figure).guess is not none and is_strong_enough(@setup, figure)
  }

  // It's off the floor from the first step of a pull.
  claim (result.top > 0) == (@trial(figure).progress > 0)

  // The hand never passes a job's longest pull.
  spec pulled = pull_by_hand(@setup.rig(figure), result).distance
  claim if figure == :chain and @setup.job is some(job) {
    100 * pulled.top <= terms_of(job).longest * pulled.bottom
  }

  proof the_hand_stops_in_time(@setup.rig(figure), @trial(figure).progress)
  height_at(@setup.rig(figure), @trial(figure).progress)
}

// Each figure whose rig changes puts its piano down and asks for a new guess.
pub fn Workshop.refit(edit self, setup: Setup) {
  claim @setup == setup and @attempts == old @attempts
  claim @called_impossible == old @called_impossible
  claim every figure: Figure {
    is_same_rig = works_alike(setup, old @setup, figure)
    @trial(figure) == if is_same_rig { (old self).trial(figure) } else { Trial {} }
  }

  for figure in Figure.all {
    if setup.rig(figure) != @setup.rig(figure) { @trials[Int(figure)] = Trial {} }
  }

  @setup = setup
}

// A guess can't be changed once the answer is out.
pub fn Workshop.make_guess(edit self, figure: Figure, guess: Guess) {
  claim if old @trial(figure).guess is none {
    @trial(figure) == Trial { guess, progress: 0 }
      and @attempts == old @attempts + [Attempt { figure, rig: @setup.rig(figure), guess }]
  } else {
    identical(self, old self)
  }

  claim leaves_others_alone(old self, self, figure)

  if @trial(figure).guess is not none { return }
  @trials[Int(figure)].guess = guess
  @attempts.push(Attempt { figure, rig: @setup.rig(figure), guess })
}

pub fn Workshop.can_move(self, figure: Figure) -> Bool {
  spec force = @setup.rig(figure).force_at_piano()
  claim result
    == (@trial(figure).guess is not none and force.top > @setup.rig(figure).weight() * force.bottom)

  @trial(figure).guess is not none and @setup.rig(figure).lifts()
}

pub fn Workshop.pull_to(edit self, figure: Figure, progress: Progress) {
  claim if old @can_move(figure) {
    @trial(figure) == Trial { guess: old @trial(figure).guess, progress }
  } else {
    identical(self, old self)
  }

  // Once she has guessed, a force that exceeds the weight raises the piano that's drawn.
  claim if old @trial(figure).guess is not none and is_strong_enough(@setup, figure) {
    (if progress > 0 { @height(figure).top > 0 })
      and (if progress == whole_pull { is_end_of_pull(@setup, figure, @height(figure)) })
  }

  claim leaves_others_alone(old self, self, figure) and @attempts == old @attempts

  proof a_whole_pull_gets_to_its_end(@setup, figure)
  if @can_move(figure) { @trials[Int(figure)].progress = progress }
}

// She may say that no machine can do the chain's job once, unless she has done it.
pub fn Workshop.call_impossible(edit self) {
  claim @called_impossible == match @setup.job {
    some(job) if best_chain(old @attempts, job) is none and not old @called_impossible.has(job) =>
      old @called_impossible + [job]
    else => old @called_impossible
  }

  claim identical(self, Workshop { ..old self, called_impossible: @called_impossible })

  job = @setup.job else return
  if best_chain(@attempts, job) is not none or @called_impossible.has(job) { return }
  @called_impossible.push(job)
}

// Whether the machines, her calls of impossible, and every figure but this one, are as they were.
spec fn leaves_others_alone(before: Workshop, after: Workshop, figure: Figure) -> Bool {
  after.setup == before.setup
    and after.called_impossible == before.called_impossible
    and every other: Figure { other == figure or after.trial(other) == before.trial(other) }
}
