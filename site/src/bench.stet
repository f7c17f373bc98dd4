// The page's state.
import ./workshop { Figure, Guess, Workshop }

pub var shop = Workshop()
pub live setup = @shop.setup

pub fn guess_and_pull(figure: Figure, guess: Guess) { @shop.make_guess(figure, guess) }
