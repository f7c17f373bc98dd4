import ./machines { Gearbox, most_strands }
import ./rig { Friction, most_friction }

const twenty_centimetres = Fraction { top: 1, bottom: 5 }

fn chain(friction: Friction) -> Rig {
  Rig { train: Gearbox().train(), strands: 5, pivot: 3, friction }
}

test "four strands take a quarter of the force, over four times the distance" {
  pull = pull_by_hand(Rig { strands: 4 }, twenty_centimetres)
  expect pull.force.equals(whole(450))
  expect pull.distance.equals(Fraction { top: 8, bottom: 10 })
  expect pull.work.equals(whole(360))
}

test "each stage's friction is a share of all the work that it passes on" {
  // 360 J and 4% is 374.4 J. Another 25% makes 468 J, and another 20% makes 561.6 J.
  rig = chain(Friction { gears: 10, pulleys: 5, lever: 4 })
  books = ledger(rig, twenty_centimetres)
  expect books.put_in == 5616 and books.delivered == 3600 and books.losses == [936, 936, 144]
  expect Machine.all.map(machine => books.reaching(machine)) == [5616, 4680, 3744]
  expect Machine.all.filter(machine => wastes_most(rig, machine)) == [:gears, :pulleys]
}

test "without friction, nothing is lost and no stage is blamed" {
  books = ledger(chain(Friction {}), twenty_centimetres)
  expect books.put_in == 3600 and books.delivered == 3600 and books.losses == [0, 0, 0]
  expect not Machine.all.any(machine => wastes_most(chain(Friction {}), machine))
}

test "a piano that hasn't moved has taken no work" (friction: Friction) {
  expect ledger(chain(friction), whole(0)).put_in == 0
}

// The losses depend only on the wheels and the friction, so this is every case.
test "just the stages that really waste the most are blamed, and no other prints a larger loss" {
  strands = each(1..=most_strands)
  gears = each(0..=most_friction)
  for pulleys in 0..=most_friction {
    for lever in 0..=most_friction {
      // These are in millionths of the work that's delivered.
      exact = [
        (100 + lever) * (100 + strands * pulleys) * 2 * gears,
        (100 + lever) * strands * pulleys * 100,
        lever * 100 * 100,
      ]
      rig = Rig { ..chain(Friction { gears, pulleys, lever }), strands }
      books = ledger(rig, twenty_centimetres)
      for index, loss in exact {
        is_worst = loss > 0 and loss == exact.max()
        expect wastes_most(rig, Machine.all[index]) == is_worst
        if is_worst { expect books.losses[index] == books.losses.max() }
      }
    }
  }
}
