import ./machines { Gearbox, Notch, Place, Strands }
import ./model { Telling, model_of }
import ./rig { Friction, Grip }
import ./setup { Setup }
import ./travel { Progress, height_at, whole_pull }

const rough = Rig {
  grip: :one_finger,
  train: Gearbox().train(),
  strands: 5,
  pivot: 3,
  friction: Friction { gears: 10, pulleys: 5, lever: 4 },
}

test "a lift is told with its price" {
  rig = Rig { pivot: 5 }
  expect comparison(rig)
    == "Your 300 N reaches the piano as 2,220 N, which is 420 N more than its weight."
  expect reason(rig)
    == "Once it’s moving you ease off to ≈243.24 N, but you pull 1.48 m to lift it 0.2 m."
}

test "a shortfall is told with the ratio that's needed" {
  rig = Rig { pivot: 11 }
  expect comparison(rig)
    == "Your 300 N reaches the piano as ≈845.45 N, which is ≈954.55 N short of its weight."
  expect reason(rig) == "Your ratio is 31/11, and it has to be more than 6."
}

test "a tie is told as one" {
  expect comparison(Rig { strands: 6 })
    == "Your 300 N reaches the piano as 1,800 N, which is exactly its weight."
}

test "friction is blamed only if the piano would rise without it" {
  expect reason(rough)
    == "Perfect machines would deliver 2,340 N, but friction takes 840 N of that."
  expect reason(Rig { ..rough, strands: 3 })
    == "Your ratio is 702/5, and it has to be more than 180 even without friction."
}

test "every rig is explained as the model says" (
  grip: Grip,
  strands: Strands,
  pivot: Notch,
  friction: Friction,
  swaps: List<(Place, Place)>,
) {
  job = each([none] + Job.all.map(one => some(one)))
  var gearbox = Gearbox()
  for swap in swaps { gearbox = gearbox.swapped(swap.0, swap.1) }
  setup = Setup { grip, gearbox, strands, pivot, friction, job }
  rig = setup.rig(:chain)
  expect comparison(rig).contains("more than") == rig.lifts()
  expect reason(rig).contains("ease off") == rig.makes_full_lift()

  for figure in Figure.all {
    expect told(setup.rig(figure)) == model_of(setup, figure).telling()
  }

  expect blame(rig, false) == model_of(setup, :chain).blame(false)
  expect blame(rig, rig.makes_full_lift()) == model_of(setup, :chain).blame(true)
  for percent in [1, 37, 100] {
    height = height_at(rig, percent * whole_pull / 100)
    if rig.lifts() {
      books = ledger(rig, height)
      amounts: List<Int> = [
        books.put_in,
        books.delivered,
        books.losses[0],
        books.losses[1],
        books.losses[2],
      ]
      expect amounts.map(tenths => joules(tenths)) == model_of(setup, :chain).account(percent)
      expect (distance_pulled(rig, height), distance_lifted(rig, height))
        == model_of(setup, :chain).distances(percent)
    }
  }

  if job is some(chosen) {
    expect job_advice(rig, chosen) == model_of(setup, :chain).advice()
  }
}

test "at any height off the floor, the cuff has the steady force, and the distance can be printed" (
  rig: Rig,
  drawn: Progress,
) {
  for progress in [1, max(drawn, 1), whole_pull] {
    height = height_at(rig, progress)
    expect hand_force(rig, height) == steady_force(rig)
    expect metres(pull_by_hand(rig, height).distance) != "≈0 m"
  }
}

fn told(rig: Rig) -> Telling {
  Telling { headline: headline(rig.outcome()), comparison: comparison(rig), reason: reason(rig) }
}

test "friction can leave a tie, and isn't blamed where perfect machines would only tie" {
  // 2,808 N over 1.3 × 1.2 is 1,800 N.
  tied = Rig { ..rough, strands: 6, friction: Friction { pulleys: 5, lever: 20 } }
  expect told(tied) == Telling {
    headline: "It only balances.",
    comparison: "Your 10 N reaches the piano as 1,800 N, which is exactly its weight.",
    reason: "A tie leaves nothing over to start it moving.",
  }

  expect reason(Rig { strands: 6, friction: Friction { pulleys: 1 } })
    == "Your ratio is 6, and it has to be more than 6 even without friction."
}

test "once the piano rises, a tie of losses, or having none, is told as a fact" {
  rig = Rig { ..rough, grip: :whole_hand }
  expect blame(rig, true)
    == "The biggest loss is a tie between the gears and the pulleys: 93.6 J each. "
      + "In all, 201.6 J of the 561.6 J put in turns into heat."
  expect blame(Rig { ..rig, friction: Friction {} }, true)
    == "With no friction, every joule that you put in reaches the piano."
}

test advice {
  :bare, :too_weak          => "You need a machine."
  :lever, :rises            => "Move the pivot to guess again."
  :lever, :balances         => "Slide the pivot closer to the piano."
  :lever, :too_weak         => "Slide the pivot closer to the piano."
  :pulleys, :rises          => "Rethread the rope to guess again."
  :pulleys, :balances       => "Thread the rope around more wheels."
  :pulleys, :too_weak       => "Thread the rope around more wheels."
  :gears, :rises            => "Swap two gears to guess again."
  :gears, :balances         => "Let smaller gears drive larger ones."
  :gears, :too_weak         => "Let smaller gears drive larger ones."
  :chain, :rises            => "How short a pull can still lift it?"
  :chain, :balances         => "Raise the ratio of any stage."
  :chain, :too_weak         => "Raise the ratio of any stage."
  :chain, :lost_to_friction => "Turn the friction down, or raise a ratio."
}
