// The words that tell the student what happened to the piano, and why.
import ./amounts { Rounded, in_metres_beside, in_newtons, is_on_same_side, joules, metres, ratio }
import ./books { Fate }
import ./fraction { Fraction, whole }
import ./job { Job }
import ./rig { Outcome, Rig, from_millimetres }
import ./setup { Figure }
import ./shares { Nudge }
import ./travel { Height, full_height, height_at, whole_pull }
import ./work { ledger, most_wasteful, pull_by_hand }

pub table headline(outcome: Outcome) -> Str {
  :rises            => "It rises!"
  :gets_there       => "It gets there!"
  :stops_short      => "It stops short."
  :balances         => "It only balances."
  :too_weak         => "It stays put."
  :lost_to_friction => "Friction holds it down."
}

// Only a lift is announced as one, and no two outcomes share a headline.
claim every outcome: Outcome { (headline(outcome) == "It rises!") == (outcome == :rises) }

claim every one: Outcome {
  every other: Outcome { one == other or headline(one) != headline(other) }
}

fn at_piano(rig: Rig, force: Fraction) -> Rounded {
  claim is_on_same_side(result, force, rig.weight())

  in_newtons(force, rig.weight())
}

// How far the force that reaches the piano is from its weight.
fn margin(rig: Rig) -> Rounded {
  // Only a tie is printed with no margin, and any other is right to a hundredth.
  spec real = rig.force_at_piano()
  spec error = result.count * real.bottom - 100 * (real.top - rig.weight() * real.bottom).abs()
  claim (result.count == 0) == (rig.outcome() == :balances)
  claim result.parts == 100 and -real.bottom < error < real.bottom

  at_piano(rig, rig.force_at_piano()).gap_to(at_piano(rig, whole(rig.weight())))
}

// The force with which the hand would keep the piano moving.
fn steady_force(rig: Rig) -> Rounded {
  spec strength = 100 * rig.grip.strength
  claim result.parts == 100
  claim (result.count < strength) == rig.lifts()
  claim (result.count == strength) == (rig.outcome() == :balances)

  in_newtons(pull_by_hand(rig, full_height(rig)).force, rig.grip.strength)
}

// The hand uses all its strength until the piano leaves the floor, and then eases off.
pub fn hand_force(rig: Rig, height: Height) -> Rounded {
  claim result.parts == 100
  claim if height.top == 0 { result.count == 100 * rig.grip.strength and result.is_exact }

  // Off the floor, it's within a hundredth of the force that does the account's work.
  spec exact = pull_by_hand(rig, height).force
  spec error = result.count * exact.bottom - 100 * exact.top
  claim if height.top > 0 { -exact.bottom < error < exact.bottom }

  force = if height.top == 0 { whole(rig.grip.strength) } else { pull_by_hand(rig, height).force }
  in_newtons(force, rig.grip.strength)
}

// In a job, neither of these distances is rounded onto its limit.
pub fn distance_lifted(rig: Rig, height: Height) -> Text {
  in_metres_beside(height, rig.job?.lift).text()
}

pub fn distance_pulled(rig: Rig, height: Height) -> Text {
  in_metres_beside(pull_by_hand(rig, height).distance, rig.job?.longest_pull).text()
}

pub fn comparison(rig: Rig) -> Text {
  spec surplus = rig.force_at_piano().top - rig.weight() * rig.force_at_piano().bottom
  claim if surplus > 0 { result.ends_with(" more than its weight.") }
  claim if surplus == 0 { result.ends_with("exactly its weight.") }
  claim if surplus < 0 { result.ends_with(" short of its weight.") }

  reaching = at_piano(rig, rig.force_at_piano())
  gap = margin(rig).text()
  ending = match rig.outcome() {
    :rises | :gets_there | :stops_short => "{gap} more than its weight"
    :balances => "exactly its weight"
    :too_weak | :lost_to_friction => "{gap} short of its weight"
  }

  "Your {rig.grip.strength} N reaches the piano as {reaching.text()}, which is {ending}."
}

pub fn reason(rig: Rig) -> Text {
  claim match rig.outcome() {
    :rises | :gets_there => result.starts_with("Once it’s moving")
    :stops_short => result.starts_with("Your pull runs out")
    :balances => result.starts_with("A tie")
    :too_weak => result.starts_with("Your ratio") or result.starts_with("Nothing is multiplying")
    :lost_to_friction => result.starts_with("Perfect machines would deliver")
  }

  match rig.outcome() {
    :rises | :gets_there => price_in_distance(rig)
    :stops_short => end_of_the_pull(rig)
    :balances => "A tie leaves nothing over to start it moving."
    :too_weak if rig == Rig {} => "Nothing is multiplying your force."
    :too_weak => ratio_needed(rig)
    :lost_to_friction => toll_of_friction(rig)
  }
}

fn price_in_distance(rig: Rig) -> Text {
  pulled = distance_pulled(rig, full_height(rig))
  steady = steady_force(rig).text()
  lifted = metres(full_height(rig))
  "Once it’s moving you ease off to {steady}, but you pull {pulled} to lift it {lifted}."
}

fn end_of_the_pull(rig: Rig) -> Text {
  (reached, goal) = (height_at(rig, whole_pull), full_height(rig))
  "Your pull runs out after {distance_pulled(rig, reached)}, and it hangs at {distance_lifted(rig, reached)}. "
    + "A full lift of {metres(goal)} needs a pull of {distance_pulled(rig, goal)}."
}

fn ratio_needed(rig: Rig) -> Text {
  needed = ratio(Fraction { top: rig.weight(), bottom: rig.grip.strength })
  "Your ratio is {ratio(rig.ratio())}, and it has to be more than {needed}"
    + (if rig.has_friction() { " even without friction." } else { "." })
}

fn toll_of_friction(rig: Rig) -> Text {
  ideal = at_piano(rig, rig.force_without_friction())
  taken = ideal.gap_to(at_piano(rig, rig.force_at_piano()))
  "Perfect machines would deliver {ideal.text()}, but friction takes {taken.text()} of that."
}

pub table advice(figure: Figure, outcome: Outcome) -> Str {
  :bare    | _                 => "You need a machine."
  :lever   | :rises            => "Move the pivot to guess again."
  :lever   | _                 => "Slide the pivot closer to the piano."
  :pulleys | :rises            => "Rethread the rope to guess again."
  :pulleys | _                 => "Thread the rope around more wheels."
  :gears   | :rises            => "Swap two gears to guess again."
  :gears   | _                 => "Let smaller gears drive larger ones."
  :chain   | :rises            => "How short a pull can still lift it?"
  :chain   | :lost_to_friction => "Turn the friction down, or raise a ratio."
  :chain   | _                 => "Raise the ratio of any stage."
}

// A job's friction is locked, so the only way to less of it is fewer wheels.
pub fn job_advice(rig: Rig, job: Job) -> Text {
  spec put_in = pull_by_hand(rig, full_height(rig)).work
  spec fits = 1000 * put_in.top < job.grip.strength * job.longest_pull * put_in.bottom
  claim (result == "The job is done.") == rig.makes_full_lift()
  claim if fits and rig.stops_short() { result.starts_with("Lower the ratio") }
  claim if fits and not rig.lifts() { result.starts_with("Raise the ratio") }
  claim if not fits and not rig.makes_full_lift() { result.starts_with("No ratio alone will do") }

  if rig.makes_full_lift() { return "The job is done." }
  work = pull_by_hand(rig, full_height(rig)).work
  if job.box().exceeds(work) {
    if rig.lifts() { return "Lower the ratio of any stage." }
    return "Raise the ratio of any stage."
  }

  (needed, most) = (joules(work.rounded(10)), joules(job.box().rounded(10)))
  wheels = if rig.stage(:pulleys).drag > 0 { " Each wheel rubs, so try fewer wheels." } else { "" }
  "No ratio alone will do: a full lift would take {needed}, and your strength times the longest pull is only {most}.{wheels}"
}

// The answer to "No machine can do this".
pub fn possibility(job: Job) -> Text {
  claim result.starts_with("No machine can") == job.is_impossible()

  if not job.is_impossible() { return "Some chain can do this job." }
  (longest, lift) = (metres(from_millimetres(job.longest_pull)), metres(from_millimetres(job.lift)))
  hers = "{job.grip.strength} N × {longest} is {joules(job.box().rounded(10))}"
  pianos = "{job.weight.with_commas()} N × {lift} is {joules(job.work().rounded(10))}"
  "No machine can, since none adds any work. The box’s {hers}, but the piano’s {pianos}."
}

// `is_lifting` says that she has guessed, and that the piano rises all the way. Otherwise this
// tells what a full lift would lose, in the same words whether or not the rig can make one.
pub fn blame(rig: Rig, is_lifting: Bool) -> Text {
  spec printed = ledger(rig, full_height(rig))
  claim result.starts_with("With no friction") == (printed.put_in == printed.delivered)
  claim if is_lifting and most_wasteful(rig) is [machine] {
    result.starts_with("The biggest loss is in the {machine.name}: ")
  }

  claim if not is_lifting and most_wasteful(rig) is [machine] {
    result.starts_with("In a full lift, the {machine.name} would lose the most: ")
  }

  claim if not is_lifting {
    result.ends_with(" would turn into heat.") or result.ends_with(" would reach the piano.")
  }

  books = ledger(rig, full_height(rig))
  worst = most_wasteful(rig)
  first = worst.first() else {
    if is_lifting {
      return "With no friction, every joule that you put in reaches the piano."
    }

    return "With no friction, every joule of a full lift would reach the piano."
  }

  amount = joules(books.lost_in(first))
  culprits = worst.map(machine => "the {machine.name}").join(" and ")
  finding = match (is_lifting, worst.size) {
    (true, 1) => "The biggest loss is in {culprits}: {amount}."
    (true, _) => "The biggest loss is a tie between {culprits}: {amount} each."
    (false, 1) => "In a full lift, {culprits} would lose the most: {amount}."
    (false, _) => "In a full lift, {culprits} would tie for the biggest loss: {amount} each."
  }

  looks_tied = books.losses.count(loss => loss == books.lost_in(first)) > worst.size
  caveat = if looks_tied { " Rounding makes another look as big." } else { "" }
  fate = if is_lifting { "turns into heat" } else { "would turn into heat" }
  "{finding}{caveat} In all, {joules(books.losses.sum())} of the {joules(books.put_in)} put in {fate}."
}

table share_name(fate: Fate) -> Str {
  :delivered         => "The delivered share"
  :lost_in(:gears)   => "The gears’ share"
  :lost_in(:pulleys) => "The pulleys’ share"
  :lost_in(:lever)   => "The lever’s share"
}

pub fn rounding_note(nudge: Nudge) -> Text {
  direction = if nudge.is_up { "up" } else { "down" }
  "{share_name(nudge.fate)} was rounded {direction} so that the shares add up to 100%."
}
