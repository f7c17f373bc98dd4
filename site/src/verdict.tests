import ./machines { Gearbox, Notch, Place, Strands }
import ./rig { Friction, Grip }

const rough = Rig {
  grip: :one_finger,
  gearbox: Gearbox(),
  strands: 5,
  pivot: 3,
  friction: Friction { gears: 10, pulleys: 5, lever: 4 },
}

test "a lift is told with its price" {
  rig = Rig { pivot: 5 }
  expect comparison(rig)
    == "Your 300 N reaches the piano as 2,220 N, which is 420 N more than its weight."
  expect reason(rig)
    == "Once it’s moving you ease off to ≈243.24 N, but you pull 1.48 m to lift it 0.2 m."
}

test "a shortfall is told with the ratio that's needed" {
  rig = Rig { pivot: 11 }
  expect comparison(rig)
    == "Your 300 N reaches the piano as ≈845.45 N, which is ≈954.55 N short of its weight."
  expect reason(rig) == "Your ratio is 31/11, and it has to be more than 6."
}

test "a tie is told as one" {
  expect comparison(Rig { strands: 6 })
    == "Your 300 N reaches the piano as 1,800 N, which is exactly its weight."
}

test "friction is blamed only if the piano would rise without it" {
  expect reason(rough)
    == "Perfect machines would deliver 2,340 N, but friction takes 840 N of that."
  expect reason(Rig { ..rough, strands: 3 })
    == "Your ratio is 702/5, and it has to be more than 180 even without friction."
}

test "every rig can be explained" (
  grip: Grip,
  strands: Strands,
  pivot: Notch,
  friction: Friction,
  swaps: List<(Place, Place)>,
) {
  var gearbox = Gearbox()
  for swap in swaps { gearbox = gearbox.swapped(swap.0, swap.1) }
  rig = Rig { grip, gearbox, strands, pivot, friction }
  expect comparison(rig).contains("more than") == rig.lifts()
  expect reason(rig).contains("ease off") == rig.lifts()
}
