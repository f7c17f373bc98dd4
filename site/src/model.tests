// A plain model of what the page should say, written from README.md. It shares no arithmetic,
// rounding or printing with the page's code, and has to stay that way.
import ./rig { Friction, Grip }
import ./setup { Figure, Setup }

// A stage's input goes `far` for each `near` that its output does, and friction makes its load
// `burden` percent of what it would be.
data Gearing { far: Int = 1, near: Int = 1, burden: Int = 100 }

// The height and the longest pull are in centimetres.
data Terms {
  weight: Int = 1800,
  height: Int = 20,
  grip: Grip = :whole_hand,
  longest: Int? = none,
  friction: Friction = Friction {},
}

fn terms_in(setup: Setup) -> Terms {
  job = setup.job else return Terms { grip: setup.grip, friction: setup.friction }
  (weight, height, grip, longest, gears, pulleys, lever) = match job {
    :trolley => (2400, 15, Grip.whole_hand, 180, 0, 0, 0)
    :grand => (4800, 10, Grip.two_fingers, 1600, 5, 5, 5)
    :rusty => (1800, 20, Grip.two_fingers, 1100, 2, 20, 2)
    :step => (3000, 20, Grip.two_fingers, 1150, 0, 0, 0)
    :show => (2000, 12, Grip.one_finger, 4000, 8, 5, 4)
  }

  Terms { weight, height, grip, longest, friction: Friction { gears, pulleys, lever } }
}

// The stages run from the hand to the piano.
pub type Model { terms: Terms = Terms {}, stages: List<Gearing> }

pub fn model_of(setup: Setup, figure: Figure) -> Model {
  terms = terms_in(setup)
  teeth = setup.gearbox.gears
  gears = Gearing { far: teeth[1] * teeth[3], near: teeth[0] * teeth[2] }
  pulleys = Gearing { far: setup.strands }
  lever = Gearing { far: 42 - setup.pivot, near: setup.pivot }
  match figure {
    :bare => Model { stages: [] }
    :lever => Model { stages: [lever] }
    :pulleys => Model { stages: [pulleys] }
    :gears => Model { stages: [gears] }
    :chain => Model {
      terms,
      stages: [
        Gearing { ..gears, burden: 100 + 2 * terms.friction.gears },
        Gearing { ..pulleys, burden: 100 + setup.strands * terms.friction.pulleys },
        Gearing { ..lever, burden: 100 + terms.friction.lever },
      ],
    }
  }
}

table strength_of(grip: Grip) -> Int {
  :whole_hand  => 300
  :two_fingers => 50
  :one_finger  => 10
}

data Exact { top: Int, bottom: Int = 1 }

fn Exact.nearest(self, parts: Int) -> Int {
  below = @top * parts / @bottom
  if 2 * (@top * parts % @bottom) < @bottom { below } else { below + 1 }
}

fn Exact.is_rounded(self, parts: Int) -> Bool { @top * parts % @bottom != 0 }

fn Exact.hundredths_beside(self, limit: Int) -> Int {
  if @top > limit * @bottom { return max(@nearest(100), 100 * limit + 1) }
  if @top < limit * @bottom { return min(@nearest(100), 100 * limit - 1) }
  100 * limit
}

// Under a metre, four digits follow the zeros that come after the point. `limit` is in centimetres.
fn Exact.in_metres(self, limit: Int? = none) -> Text {
  if @top == 0 { return "0 m" }
  var zeros = 0
  while @top * 10.pow(zeros + 1) / @bottom == 0 { zeros += 1 }
  places = if @top < @bottom { zeros + 4 } else { 3 }
  var count = @nearest(10.pow(places))
  if limit is some(length) and 100 * count == length * 10.pow(places) {
    if 100 * @top > length * @bottom { count += 1 }
    if 100 * @top < length * @bottom { count -= 1 }
  }

  "{number(count, places, @is_rounded(10.pow(places)))} m"
}

fn Exact.in_newtons(self, limit: Int) -> Text {
  force_text(@hundredths_beside(limit), @is_rounded(100))
}

fn Exact.as_ratio(self) -> Text {
  var divisor = @bottom
  while @top % divisor != 0 or @bottom % divisor != 0 { divisor -= 1 }
  if divisor == @bottom { "{@top / divisor}" } else { "{@top / divisor}/{@bottom / divisor}" }
}

fn number(count: Int, places: Size, is_rounded: Bool) -> Text {
  var decimals = ".{(count % 10.pow(places)).zero_pad(places)}"
  while decimals.ends_with("0") or decimals == "." { decimals.truncate(decimals.size - 1) }
  "{if is_rounded { "≈" } else { "" }}{(count / 10.pow(places)).with_commas()}{decimals}"
}

fn force_text(hundredths: Int, is_rounded: Bool) -> Text { "{number(hundredths, 2, is_rounded)} N" }

// Multiplies a number by one factor for each stage.
fn scaled(start: Exact, stages: [Gearing], factor: fn(Gearing) -> (Int, Int)) -> Exact {
  var product = start
  for stage in stages {
    (top, bottom) = factor(stage)
    product = Exact { top: product.top * top, bottom: product.bottom * bottom }
  }

  product
}

fn Model.force_into(self, stages: [Gearing]) -> Exact {
  scaled(
    Exact { top: @terms.weight },
    stages,
    stage => (stage.near * stage.burden, stage.far * 100),
  )
}

fn Model.distance_into(self, stages: [Gearing]) -> Exact {
  scaled(@full_height(), stages, stage => (stage.far, stage.near))
}

fn Model.full_height(self) -> Exact { Exact { top: @terms.height, bottom: 100 } }

fn Model.ratio_times(self, top: Int) -> Exact {
  scaled(Exact { top }, @stages, stage => (stage.far, stage.near))
}

fn Model.reaching(self) -> Exact {
  scaled(
    Exact { top: strength_of(@terms.grip) },
    @stages,
    stage => (stage.far * 100, stage.near * stage.burden),
  )
}

pub fn Model.rises(self) -> Bool { @reaching().top > @terms.weight * @reaching().bottom }
pub fn Model.rubs(self) -> Bool { @stages.any(stage => stage.burden > 100) }

// How much of a full lift the longest pull allows.
fn Model.share(self) -> Exact {
  needed = @distance_into(@stages)
  if @terms.longest is some(longest) and 100 * needed.top > longest * needed.bottom {
    return Exact { top: longest * needed.bottom, bottom: 100 * needed.top }
  }

  Exact { top: 1 }
}

pub fn Model.stops_short(self) -> Bool { @rises() and @share().top < @share().bottom }

// How far the hand and the piano have gone, `percent` of the way through the pull.
pub fn Model.distances(self, percent: Int) -> (Text, Text) {
  whole = if @terms.longest is some(longest) and @stops_short() {
    Exact { top: longest, bottom: 100 }
  } else {
    @distance_into(@stages)
  }

  pulled = Exact { top: whole.top * percent, bottom: whole.bottom * 100 }
  lifted = scaled(pulled, @stages, stage => (stage.near, stage.far))
  goal = @terms.longest.map(_ => @terms.height)
  (pulled.in_metres(limit: @terms.longest), lifted.in_metres(limit: goal))
}

pub data Telling { headline: Text, comparison: Text, reason: Text }

pub fn Model.telling(self) -> Telling {
  strength = strength_of(@terms.grip)
  (real, ideal) = (@reaching(), @ratio_times(strength))
  gap = force_text(
    (real.hundredths_beside(@terms.weight) - 100 * @terms.weight).abs(),
    real.is_rounded(100),
  )
  opening = "Your {strength} N reaches the piano as {real.in_newtons(@terms.weight)}, which is"
  pulled = @distance_into(@stages).in_metres(limit: @terms.longest)
  goal = @full_height().in_metres()
  if @stops_short() {
    (longest, reached) = @distances(100)
    return Telling {
      headline: "It stops short.",
      comparison: "{opening} {gap} more than its weight.",
      reason: "Your pull runs out after {longest}, and it hangs at {reached}. "
        + "A full lift of {goal} needs a pull of {pulled}.",
    }
  }

  if @rises() {
    steady = @force_into(@stages).in_newtons(strength)
    return Telling {
      headline: if @terms.longest is none { "It rises!" } else { "It gets there!" },
      comparison: "{opening} {gap} more than its weight.",
      reason: "Once it’s moving you ease off to {steady}, but you pull {pulled} to lift it {goal}.",
    }
  }

  if real.top == @terms.weight * real.bottom {
    return Telling {
      headline: "It only balances.",
      comparison: "{opening} exactly its weight.",
      reason: "A tie leaves nothing over to start it moving.",
    }
  }

  comparison = "{opening} {gap} short of its weight."
  if ideal.top > @terms.weight * ideal.bottom {
    taken = force_text(
      ideal.hundredths_beside(@terms.weight) - real.hundredths_beside(@terms.weight),
      ideal.is_rounded(100) or real.is_rounded(100),
    )
    return Telling {
      headline: "Friction holds it down.",
      comparison,
      reason: "Perfect machines would deliver {ideal.in_newtons(@terms.weight)}, but friction takes {taken} of that.",
    }
  }

  reason = if @stages.is_empty() {
    "Nothing is multiplying your force."
  } else {
    "Your ratio is {@ratio_times(1).as_ratio()}, and it has to be more than {@terms.weight / strength}"
      + (if @rubs() { " even without friction." } else { "." })
  }

  Telling { headline: "It stays put.", comparison, reason }
}

fn work_text(tenths: Int) -> Text { "{number(tenths, 1, false)} J" }

fn Model.joules(self) -> Int { @terms.weight * @terms.height / 100 }

// The work that has gone into these stages, after this share of a full lift.
fn Model.tenths_into(self, stages: [Gearing], share: Exact = Exact { top: 1 }) -> Int {
  microjoules = Int(i128(@microjoules_into(stages)) * share.top / share.bottom)
  (microjoules + 50_000) / 100_000
}

fn Model.losses(self, share: Exact = Exact { top: 1 }) -> List<Int> {
  List.filled_by(@stages.size, index => {
    @tenths_into(@stages[index..], share: share) - @tenths_into(@stages[index + 1..], share: share)
  })
}

// The work put in, the work delivered and each loss, `percent` of the way through the pull.
pub fn Model.account(self, percent: Int) -> List<Text> {
  share = Exact { top: @share().top * percent, bottom: @share().bottom * 100 }
  ends: List<Int> = [@tenths_into(@stages, share: share), @tenths_into([], share: share)]
  (ends + @losses(share: share)).map(tenths => work_text(tenths))
}

// The work that a full lift delivers, and then each loss.
pub fn Model.microjoules_out(self) -> List<Int> {
  [@microjoules_into([])] + List.filled_by(@stages.size, index => {
    @microjoules_into(@stages[index..]) - @microjoules_into(@stages[index + 1..])
  })
}

// The shares of those amounts. If the nearest don't make 100, this tries giving each in turn what
// the others leave, and prefers a loss, and then the smallest error.
pub fn Model.percents(self) -> List<Int> {
  (amounts, put_in) = (@microjoules_out(), @microjoules_put_in())
  nearest = amounts.map(amount => Exact { top: amount, bottom: put_in }.nearest(100))
  if nearest.sum() == 100 { return nearest }

  var choices = List<(Bool, Int, List<Int>)>()
  for moved, amount in amounts {
    var percents = copy nearest
    percents[moved] = 100 - (nearest.sum() - nearest[moved])
    error = (percents[moved] * put_in - 100 * amount).abs()
    if error < put_in and is_in_order(percents, amounts) {
      choices.push((moved == 0, error, percents))
    }
  }

  (choices.min() else panic("no share can move")).2
}

// The shares as they're printed, starting with that of the work put in.
pub fn Model.shares(self) -> List<Text> { ([100] + @percents()).map(percent => "{percent}%") }

// A sentence for each share that differs from what she gets by dividing and rounding.
pub fn Model.rounding_notes(self) -> List<Text> {
  (amounts, percents) = (@microjoules_out(), @percents())
  var notes = List<Text>()
  for index, whose in ["delivered", "gears’", "pulleys’", "lever’s"] {
    hers = Exact { top: amounts[index], bottom: @microjoules_put_in() }.nearest(100)
    if percents[index] == hers { continue }
    way = if percents[index] < hers { "down" } else { "up" }
    notes.push("The {whose} share was rounded {way} so that the shares add up to 100%.")
  }

  notes
}

fn is_in_order(percents: [Int], amounts: [Int]) -> Bool {
  for one, amount in amounts {
    for other in 0..amounts.size {
      if amount <= amounts[other] and percents[one] > percents[other] { return false }
    }
  }

  true
}

// This is only for a job.
pub fn Model.advice(self) -> Text {
  if @rises() and not @stops_short() { return "The job is done." }
  box = strength_of(@terms.grip) * (@terms.longest else panic("this isn't a job")) / 100
  if @microjoules_into(@stages) < box * 1_000_000 {
    return "{if @rises() { "Lower" } else { "Raise" }} the ratio of any stage."
  }

  "No ratio alone will do: a full lift would take {work_text(@tenths_into(@stages))}, "
    + "and your strength times the longest pull is only {box} J."
    + (if @terms.friction.pulleys > 0 { " Each wheel rubs, so try fewer wheels." } else { "" })
}

// The force, distance and work of the pull on a stage, in a full lift.
pub fn Model.pull_on(self, stage: Int) -> (Text, Text, Text) {
  rest = @stages[stage..]
  (
    @force_into(rest).in_newtons(strength_of(@terms.grip)),
    @distance_into(rest).in_metres(limit: @terms.longest),
    "{number(@tenths_into(rest), 1, @microjoules_into(rest) % 100_000 != 0)} J",
  )
}

pub fn Model.cuff(self, percent: Int) -> Text {
  if percent == 0 { "{strength_of(@terms.grip)} N" } else { @pull_on(0).0 }
}

pub fn Model.question(self) -> Text {
  forces =
    "You can pull with {strength_of(@terms.grip)} N, and it weighs {@terms.weight.with_commas()} N."
  longest = Exact { top: @terms.longest else return "Will the piano rise? | {forces}", bottom: 100 }
  "Will the piano get there? | {forces} "
    + "It has to rise {@full_height().in_metres()} in a pull of at most {longest.in_metres()}."
}

pub fn Model.centimetres_up(self, percent: Int) -> F64 {
  F64(@terms.height * @share().top * percent) / F64(@share().bottom * 100)
}

pub fn Model.efficiency(self) -> Text {
  percent = Exact { top: 100 * @microjoules_into([]), bottom: @microjoules_put_in() }
  "{number(percent.nearest(10), 1, percent.is_rounded(10))}%"
}

pub fn Model.microjoules_put_in(self) -> Int { @microjoules_into(@stages) }

// A full lift's work is a whole number of microjoules, so this doesn't round.
fn Model.microjoules_into(self, stages: [Gearing]) -> Int {
  scaled(Exact { top: @joules() }, stages, stage => (stage.burden, 100)).nearest(1_000_000)
}

// This is only for the chain.
pub fn Model.blame(self, has_guessed: Bool) -> Text {
  is_real = has_guessed and @rises() and not @stops_short()
  if not @rubs() {
    if is_real {
      return "With no friction, every joule that you put in reaches the piano."
    }

    return "With no friction, every joule of a full lift would reach the piano."
  }

  losses = @losses()
  exact = List.filled_by(3, index => {
    @microjoules_into(@stages[index..]) - @microjoules_into(@stages[index + 1..])
  })

  most = losses.max() else panic("a chain has three stages")
  var names = List<Text>()
  for index, name in ["the gears", "the pulleys", "the lever"] {
    if exact[index] == exact.max() { names.push(name) }
  }

  (culprits, amount) = (names.join(" and "), work_text(most))
  var finding = match (is_real, names.size) {
    (true, 1) => "The biggest loss is in {culprits}: {amount}"
    (true, _) => "The biggest loss is a tie between {culprits}: {amount} each"
    (false, 1) => "In a full lift, {culprits} would lose the most: {amount}"
    (false, _) => "In a full lift, {culprits} would tie for the biggest loss: {amount} each"
  }

  if losses.count(loss => loss == most) > names.size {
    finding.add(". Rounding makes another look as big")
  }

  put_in = @tenths_into(@stages)
  "{finding}. In all, {work_text(put_in - 10 * @joules())} of the {work_text(put_in)} put in "
    + (if is_real { "turns into heat." } else { "would turn into heat." })
}

// A better lift ranks lower. No two pulls differ by less than a nanometre.
pub fn Model.rank(self) -> (Int, Int) {
  (strength_of(@terms.grip), @distance_into(@stages).nearest(1_000_000_000))
}

pub fn Model.record(self) -> Text {
  (force, distance, work) = @pull_on(0)
  "{distance} × {force} = {work} {@terms.grip.title}"
}
