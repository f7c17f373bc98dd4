// The page's state: the workshop, and the pulls that are playing out in it.
import ./machines { Place }
import ./workshop { Figure, Guess, Setup, Workshop }
import ./work { Height, full_height, micrometres_per_metre, pull_by_hand }

pub var shop = Workshop()
pub live setup = @shop.setup

// These figures' hands are pulling by themselves.
var hauling: List<Figure> = []

// The student tried to drag this figure's hand before she had guessed.
pub var pulled_too_soon: Figure? = none

// She has tapped the gear that's here, and the next one that she taps trades places with it.
pub var picked_gear: Place? = none

pub fn has_guessed() -> Bool { not @shop.attempts.is_empty() }

pub fn start_over() {
  @shop = Workshop()
  @hauling = []
  @pulled_too_soon = none
  @picked_gear = none
}

pub fn pick_gear(place: Place?) { @picked_gear = place }

pub fn refit(setup: Setup) {
  if setup.gearbox != @setup.gearbox { @picked_gear = none }
  @shop.refit(setup)
  @hauling = @hauling.filter(figure => @shop.can_move(figure))
}

pub fn guess_and_pull(figure: Figure, guess: Guess) {
  @shop.make_guess(figure, guess)
  @pulled_too_soon = none
  pull_from_start(figure)
}

pub fn pull_from_start(figure: Figure) {
  if not @shop.can_move(figure) { return }
  if Window.matches_media("(prefers-reduced-motion: reduce)") {
    @shop.raise_to(figure, full_height)
    return
  }

  @shop.raise_to(figure, 0)
  if not @hauling.has(figure) { @hauling.push(figure) }
}

pub fn hold_at(figure: Figure, height: Height) {
  take_hand(figure)
  @shop.raise_to(figure, height)
}

pub fn take_hand(figure: Figure) {
  @hauling.retain(other => other != figure)
  if @shop.trial(figure).guess is none { @pulled_too_soon = figure }
}

pub fn move_hand(figure: Figure, metres: F64) {
  raise_by(figure, metres * F64(micrometres_per_metre) / @setup.rig(figure).ratio().to_float())
}

task haul {
  run while not @hauling.is_empty()

  var last_frame = await Window.next_frame()
  loop {
    now = await Window.next_frame()

    // A hidden tab gets no frames, so a long gap counts as a short one.
    seconds = min(now - last_frame, 100.0) / 1000.0
    last_frame = now
    for figure in @hauling {
      raise_by(figure, F64(full_height) * seconds / seconds_to_lift(figure))
    }

    @hauling = @hauling.filter(figure => @shop.trial(figure).height < full_height)
  }
}

// A longer pull takes longer, but not in proportion, or the chain would take minutes.
fn seconds_to_lift(figure: Figure) -> F64 {
  metres = pull_by_hand(@setup.rig(figure), full_height).distance.to_float()
  min(1.5 + metres.sqrt(), 14.0)
}

fn raise_by(figure: Figure, micrometres: F64) {
  height = F64(@shop.trial(figure).height) + micrometres
  @shop.raise_to(figure, height.round().to_int_clamped(0, full_height))
}
