import ./fraction { whole }
import ./job { Job }
import ./machines { Notch, Strands, Train }
import ./setup { Setup }
import ./work { ledger, pull_by_hand }

test "a ratio of 72/5 runs out of the trolley's 1.8 m at an eighth of a metre" {
  rig = Setup { job: :trolley }.rig(:chain)
  expect rig.stops_short()
  expect height_at(rig, whole_pull).equals(Fraction { top: 1, bottom: 8 })
  expect height_at(rig, whole_pull / 2).equals(Fraction { top: 1, bottom: 16 })
}

test "each percent of a pull that runs out is exactly that much of the longest" (
  job: Job,
  train: Train,
  strands: Strands,
  pivot: Notch,
) {
  rig = Rig { ..Setup { job, strands, pivot }.rig(:chain), train }
  if not rig.stops_short() { return }
  for percent in 0..=100 {
    pulled = pull_by_hand(rig, height_at(rig, percent * whole_pull / 100)).distance
    expect pulled.equals(Fraction { top: job.longest_pull * percent, bottom: 100_000 })
  }
}

test "the heaviest piano and the largest teeth don't overflow the account" {
  rig = Rig {
    ..Setup { job: :grand, strands: 8, pivot: 3 }.rig(:chain),
    train: Train { crank: 23, second: 40, third: 30, drum: 36 },
  }

  // 16 m over a ratio of 4992/23 is 0.07372 m, and friction adds 10%, 40% and 5%.
  books = ledger(rig, height_at(rig, whole_pull))
  expect books.delivered == 3538 and books.put_in == 5722
}
