import ./machines { Gearbox }

test "a bare hand is too weak" {
  expect Rig {}.force_at_piano().equals(whole(300))
  expect Rig {}.outcome() == :too_weak
}

test "a force that only equals the weight doesn't lift it" {
  expect Rig { strands: 5 }.outcome() == :too_weak
  expect Rig { strands: 6 }.outcome() == :balances
  expect Rig { strands: 7 }.outcome() == :rises

  expect Rig { pivot: 7 }.outcome() == :too_weak
  expect Rig { pivot: 6 }.outcome() == :balances
  expect Rig { pivot: 5 }.outcome() == :rises
}

test "ratios multiply along a chain, and friction counts at every contact" {
  friction = Friction { gears: 10, pulleys: 5, lever: 4 }
  rig = Rig { grip: :one_finger, train: Gearbox().train(), strands: 5, pivot: 3, friction }

  // The ratio is 18/5 × 5 × 13, and friction divides the force by 1.2 × 1.25 × 1.04.
  expect rig.ratio().equals(whole(234))
  expect rig.force_without_friction().equals(whole(2340))
  expect rig.force_at_piano().equals(whole(1500))
  expect rig.outcome() == :lost_to_friction
  expect Rig { ..rig, friction: Friction {} }.lifts()
}
