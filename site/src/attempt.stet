// A guess about what a rig will do, and whether it was right.
import ./rig { Rig }
import ./setup { Figure }

// The buttons call a full lift "It will rise", or in a job "It will get there".
pub type Guess = full_lift | stops_short | stays

pub data Attempt { figure: Figure, rig: Rig, guess: Guess }

pub fn Attempt.was_right(self) -> Bool {
  spec if_lifted = if @rig.stops_short() { Guess.stops_short } else { Guess.full_lift }
  claim result == (@guess == if @rig.lifts() { if_lifted } else { Guess.stays })

  match @guess {
    :full_lift => @rig.makes_full_lift()
    :stops_short => @rig.stops_short()
    :stays => not @rig.lifts()
  }
}
