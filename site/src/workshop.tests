import ./records { best_lift }
import ./rig { Friction }
import ./travel { whole_pull }

fn with_two_pianos_up() -> Workshop {
  var shop = Workshop()
  shop.refit(Setup { pivot: 4, strands: 8 })
  for figure in [Figure.lever, Figure.pulleys] {
    shop.make_guess(figure, :full_lift)
    shop.pull_to(figure, whole_pull)
  }

  shop
}

test "nothing moves before a guess, or with a rig that's too weak" {
  var shop = Workshop()
  shop.refit(Setup { pivot: 4 })
  shop.pull_to(:lever, 100)
  shop.make_guess(:pulleys, :full_lift)
  shop.pull_to(:pulleys, 100)
  expect shop.trial(:lever).progress == 0 and shop.trial(:pulleys).progress == 0
}

test "changing a machine starts its figure and the chain over, and leaves the others" {
  var shop = with_two_pianos_up()
  shop.make_guess(:chain, :stays)
  shop.refit(Setup { ..shop.setup, pivot: 5 })
  expect shop.trial(:lever) == Trial {} and shop.trial(:chain) == Trial {}
  expect shop.trial(:pulleys) == Trial { guess: :full_lift, progress: whole_pull }
}

test "friction and grip belong to the chain alone" {
  var shop = with_two_pianos_up()
  shop.refit(Setup { ..shop.setup, grip: :two_fingers, friction: Friction { lever: 20 } })
  expect shop.trial(:lever).progress == whole_pull
}

test "only the first guess counts" {
  var shop = Workshop()
  shop.make_guess(:bare, :full_lift)
  shop.make_guess(:bare, :stays)
  shop.make_guess(:lever, :stays)
  expect shop.attempts.map(attempt => attempt.was_right()) == [false, true]
}

test "a lift with one finger beats a shorter one with the whole hand" {
  var shop = Workshop()
  for setup in [Setup { grip: :whole_hand }, Setup { pivot: 3, strands: 8 }, Setup {}] {
    shop.refit(setup)
    shop.make_guess(:chain, :full_lift)
  }

  expect best_lift(shop.attempts, :chain) == Setup { pivot: 3, strands: 8 }.rig(:chain)
  expect best_lift(shop.attempts, :lever) is none
}

test "a pull that only ties the record doesn't take it" {
  var shop = Workshop()
  first = Setup { grip: :whole_hand }
  for setup in [first, Setup { ..first, friction: Friction {} }] {
    shop.refit(setup)
    shop.make_guess(:chain, :full_lift)
  }

  expect best_lift(shop.attempts, :chain) == first.rig(:chain)
}

test "switching jobs starts the chain over and no other figure, and keeps her grip and friction" {
  var shop = with_two_pianos_up()
  hers = shop.setup.rig(:chain)
  for job in [some(Job.trolley), some(Job.step), none] {
    shop.make_guess(:chain, :full_lift)
    shop.pull_to(:chain, whole_pull)
    shop.refit(Setup { ..shop.setup, job })
    expect shop.trial(:chain) == Trial {} and shop.trial(:lever).progress == whole_pull
  }

  expect shop.setup.rig(:chain) == hers
}

test "just one of a job's three guesses is right, and none sets the chain's record" {
  (setup, answer) = each(
    (Setup { job: :rusty }, Guess.stays),
    (Setup { job: :rusty, pivot: 3 }, Guess.stops_short),
    (Setup { job: :rusty, pivot: 3, strands: 1 }, Guess.full_lift),
  )
  guess = each(Guess.all)
  var shop = Workshop()
  shop.refit(setup)
  shop.make_guess(:chain, guess)
  expect shop.attempts[0].was_right() == (guess == answer)
  expect best_lift(shop.attempts, :chain) is none
}
