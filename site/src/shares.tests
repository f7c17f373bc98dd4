import ./machines { Gearbox, Strands, most_strands }
import ./model { model_of }
import ./rig { Friction, most_friction }
import ./setup { Setup }
import ./verdict { rounding_note }

fn chain(strands: Strands, friction: Friction) -> Rig {
  Rig { train: Gearbox().train(), strands, pivot: 3, friction }
}

// The delivered share, and then those of the gears, the pulleys and the lever.
fn split(strands: Strands, friction: Friction) -> List<Int> {
  shares = shares_of(chain(strands, friction))
  [shares.delivered, shares.losses[0], shares.losses[1], shares.losses[2]]
}

test "each share is the nearest percentage, if those add up" {
  expect split(2, Friction { gears: 8, pulleys: 5, lever: 4 }) == [75, 14, 8, 3]
  expect split(2, Friction {}) == [100, 0, 0, 0]

  // These are 27.2%, 28.57%, 43.96% and 0.27%.
  expect split(8, Friction { gears: 20, pulleys: 20, lever: 1 }) == [27, 29, 44, 0]
}

test "the loss that's nearest to a half makes up a missing point, or gives up a spare one" {
  // These are 61.4%, 13.79%, 22.35% and 2.46%.
  expect split(7, Friction { gears: 8, pulleys: 5, lever: 4 }) == [61, 14, 22, 3]

  // These are 91.58%, 0%, 4.76% and 3.66%. The delivered share is nearer still, but stays.
  expect split(1, Friction { pulleys: 5, lever: 4 }) == [92, 0, 5, 3]
}

test "equal losses keep equal shares, even if the delivered share has to move" {
  // These are 64.72%, 16.67%, 16.67% and 1.94%.
  expect split(5, Friction { gears: 10, pulleys: 5, lever: 3 }) == [65, 17, 17, 1]

  // These are 66.67%, 16.67%, 16.67% and 0%.
  expect split(5, Friction { gears: 10, pulleys: 5 }) == [66, 17, 17, 0]
}

test "a smaller amount doesn't overtake a larger one" {
  // These are 47.42%, 0%, 47.37% and 5.22%.
  expect split(5, Friction { pulleys: 18, lever: 11 }) == [47, 0, 47, 6]
}

test "an exact half that went down is explained, and one that went up isn't" {
  // These are 62.5%, 0%, 37.5% and 0%.
  expect split(3, Friction { pulleys: 20 }) == [63, 0, 37, 0]
  expect nudge_of(chain(3, Friction { pulleys: 20 }))
    == Nudge { fate: :lost_in(:pulleys), is_up: false }
}

// The shares depend only on the wheels and the friction, so this is every case.
test "every chain's shares are the model's, add up, and are in the order of their amounts" {
  set_time_limit(120s)
  strands = each(1..=most_strands)
  gears = each(0..=most_friction)
  for pulleys in 0..=most_friction {
    for lever in 0..=most_friction {
      friction = Friction { gears, pulleys, lever }
      model = model_of(Setup { strands, friction }, :chain)
      (percents, amounts) = (split(strands, friction), model.microjoules_out())
      expect percents == model.percents() and percents.sum() == 100
      for one in 0..4 {
        for other in 0..4 {
          if amounts[one] <= amounts[other] { expect percents[one] <= percents[other] }
        }
      }
    }
  }
}

test "in every chain, the sentence about rounding explains each share that needs it, and no other" {
  set_time_limit(120s)
  strands = each(1..=most_strands)
  for gears in 0..=most_friction {
    for pulleys in 0..=most_friction {
      for lever in 0..=most_friction {
        friction = Friction { gears, pulleys, lever }
        notes = [nudge_of(chain(strands, friction))].filter_map(found => found.map(rounding_note))
        expect notes == model_of(Setup { strands, friction }, :chain).rounding_notes()
      }
    }
  }
}
