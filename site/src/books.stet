// The shape of an account, whether it counts joules or percentages.
import ./fraction { Whole }
import ./machines { Machine }

// The losses are in Machine's order.
pub type Ledger {
  pub readonly put_in: Whole,
  pub readonly delivered: Whole,
  pub readonly losses: [Whole; 3],
}
  claim @put_in == @delivered + @losses[0] + @losses[1] + @losses[2]

// What becomes of a part of the work that's put in.
pub type Fate = delivered | lost_in(Machine)
pub const fates: [Fate; 4] = [:delivered, :lost_in(:gears), :lost_in(:pulleys), :lost_in(:lever)]

// The work put in is the sum of these.
pub fn Ledger.new(delivered: Whole, losses: [Whole; 3]) -> Ledger {
  Ledger { put_in: delivered + losses[0] + losses[1] + losses[2], delivered, losses }
}

pub fn Ledger.lost_in(self, machine: Machine) -> Whole {
  claim result == match machine {
    :gears => @losses[0]
    :pulleys => @losses[1]
    :lever => @losses[2]
  }

  @losses[Int(machine)]
}

pub fn Ledger.amount(self, fate: Fate) -> Whole {
  claim result == if fate is :lost_in(machine) { @lost_in(machine) } else { @delivered }
  claim result <= @put_in

  match fate {
    :delivered => @delivered
    :lost_in(machine) => @lost_in(machine)
  }
}

pub fn Ledger.reaching(self, machine: Machine) -> Whole {
  // All that reaches a stage is delivered, or lost there or later.
  claim result == @delivered + @losses[Int(machine)..].sum()

  @put_in - @losses[..Int(machine)].sum()
}

// Changes one amount, and the work put in with it.
pub fn Ledger.adjust(edit self, fate: Fate, change: Int) {
  proved require 0 <= @amount(fate) + change and @put_in + change <= Int.max_value()

  claim every other: Fate {
    @amount(other) == (old self).amount(other) + (if other == fate { change } else { 0 })
  }

  claim @put_in == old @put_in + change
  claim never panics

  @put_in += change
  match fate {
    :delivered => @delivered += change
    :lost_in(machine) => @losses[Int(machine)] += change
  }
}
