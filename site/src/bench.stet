// The page's state: the workshop, and the pulls that are playing out in it.
import ./attempt { Guess }
import ./machines { Place }
import ./records
import ./setup { Figure, Setup }
import ./travel { Progress, height_at, whole_pull }
import ./work { pull_by_hand }
import ./workshop { Workshop }

pub var shop = Workshop()
pub live setup = @shop.setup
pub live score = records.score(@shop.attempts, @shop.called_impossible)

// These figures' hands are pulling by themselves.
var hauling: List<Figure> = []

// The student tried to drag this figure's hand before she had guessed.
pub var pulled_too_soon: Figure? = none

// She has tapped the gear that's here, and the next one that she taps trades places with it.
pub var picked_gear: Place? = none

pub fn has_guessed() -> Bool { @score.guesses > 0 }

pub fn start_over() {
  @shop = Workshop()
  @hauling = []
  @pulled_too_soon = none
  @picked_gear = none
}

pub fn pick_gear(place: Place?) { @picked_gear = place }

pub fn refit(setup: Setup) {
  if setup.gearbox != @setup.gearbox { @picked_gear = none }
  @shop.refit(setup)
  @hauling = @hauling.filter(figure => @shop.can_move(figure))
}

pub fn guess_and_pull(figure: Figure, guess: Guess) {
  @shop.make_guess(figure, guess)
  @pulled_too_soon = none
  pull_from_start(figure)
}

pub fn call_impossible() { @shop.call_impossible() }

pub fn pull_from_start(figure: Figure) {
  if not @shop.can_move(figure) { return }
  if Window.matches_media("(prefers-reduced-motion: reduce)") {
    @shop.pull_to(figure, whole_pull)
    return
  }

  @shop.pull_to(figure, 0)
  if not @hauling.has(figure) { @hauling.push(figure) }
}

pub fn hold_at(figure: Figure, progress: Progress) {
  take_hand(figure)
  @shop.pull_to(figure, progress)
}

pub fn take_hand(figure: Figure) {
  @hauling.retain(other => other != figure)
  if @shop.trial(figure).guess is none { @pulled_too_soon = figure }
}

pub fn move_hand(figure: Figure, metres: F64) { pull_by(figure, metres / metres_to_pull(figure)) }

task haul {
  run while not @hauling.is_empty()

  var last_frame = await Window.next_frame()
  loop {
    now = await Window.next_frame()

    // A hidden tab gets no frames, so a long gap counts as a short one.
    seconds = min(now - last_frame, 100.0) / 1000.0
    last_frame = now
    for figure in @hauling { pull_by(figure, seconds / seconds_to_lift(figure)) }

    @hauling = @hauling.filter(figure => @shop.trial(figure).progress < whole_pull)
  }
}

// A longer pull takes longer, but not in proportion, or the chain would take minutes.
fn seconds_to_lift(figure: Figure) -> F64 { min(1.5 + metres_to_pull(figure).sqrt(), 14.0) }

fn metres_to_pull(figure: Figure) -> F64 {
  rig = @setup.rig(figure)
  pull_by_hand(rig, height_at(rig, whole_pull)).distance.to_float()
}

// Moves the hand on by a share of its whole pull.
fn pull_by(figure: Figure, share: F64) {
  progress = F64(@shop.trial(figure).progress) + share * F64(whole_pull)
  @shop.pull_to(figure, progress.round().to_int_clamped(0, whole_pull))
}
