// A plain model of what the page should say, written from README.md. It shares no arithmetic,
// rounding or printing with the page's code, and has to stay that way.
import ./rig { Grip }
import ./workshop { Figure, Setup }

// A stage's input goes `far` for each `near` that its output does, and friction makes its load
// `burden` percent of what it would be.
data Gearing { far: Int = 1, near: Int = 1, burden: Int = 100 }

// The stages run from the hand to the piano.
pub type Model { grip: Grip = :whole_hand, stages: List<Gearing> }

pub fn model_of(setup: Setup, figure: Figure) -> Model {
  teeth = setup.gearbox.gears
  gears = Gearing { far: teeth[1] * teeth[3], near: teeth[0] * teeth[2] }
  pulleys = Gearing { far: setup.strands }
  lever = Gearing { far: 42 - setup.pivot, near: setup.pivot }
  match figure {
    :bare => Model { stages: [] }
    :lever => Model { stages: [lever] }
    :pulleys => Model { stages: [pulleys] }
    :gears => Model { stages: [gears] }
    :chain => Model {
      grip: setup.grip,
      stages: [
        Gearing { ..gears, burden: 100 + 2 * setup.friction.gears },
        Gearing { ..pulleys, burden: 100 + setup.strands * setup.friction.pulleys },
        Gearing { ..lever, burden: 100 + setup.friction.lever },
      ],
    }
  }
}

table strength_of(grip: Grip) -> Int {
  :whole_hand  => 300
  :two_fingers => 50
  :one_finger  => 10
}

data Exact { top: Int, bottom: Int = 1 }

fn Exact.nearest(self, parts: Int) -> Int {
  below = @top * parts / @bottom
  if 2 * (@top * parts % @bottom) < @bottom { below } else { below + 1 }
}

fn Exact.is_rounded(self, parts: Int) -> Bool { @top * parts % @bottom != 0 }

fn Exact.hundredths_beside(self, limit: Int) -> Int {
  if @top > limit * @bottom { return max(@nearest(100), 100 * limit + 1) }
  if @top < limit * @bottom { return min(@nearest(100), 100 * limit - 1) }
  100 * limit
}

// Under a metre, four digits follow the zeros that come after the point.
fn Exact.in_metres(self) -> Text {
  var zeros = 0
  while @top * 10.pow(zeros + 1) / @bottom == 0 { zeros += 1 }
  places = if @top < @bottom { zeros + 4 } else { 3 }
  "{number(@nearest(10.pow(places)), places, @is_rounded(10.pow(places)))} m"
}

fn Exact.in_newtons(self, limit: Int) -> Text {
  force_text(@hundredths_beside(limit), @is_rounded(100))
}

fn Exact.as_ratio(self) -> Text {
  var divisor = @bottom
  while @top % divisor != 0 or @bottom % divisor != 0 { divisor -= 1 }
  if divisor == @bottom { "{@top / divisor}" } else { "{@top / divisor}/{@bottom / divisor}" }
}

fn number(count: Int, places: Size, is_rounded: Bool) -> Text {
  var decimals = ".{(count % 10.pow(places)).zero_pad(places)}"
  while decimals.ends_with("0") or decimals == "." { decimals.truncate(decimals.size - 1) }
  "{if is_rounded { "≈" } else { "" }}{(count / 10.pow(places)).with_commas()}{decimals}"
}

fn force_text(hundredths: Int, is_rounded: Bool) -> Text { "{number(hundredths, 2, is_rounded)} N" }

// Multiplies a number by one factor for each stage.
fn scaled(start: Exact, stages: [Gearing], factor: fn(Gearing) -> (Int, Int)) -> Exact {
  var product = start
  for stage in stages {
    (top, bottom) = factor(stage)
    product = Exact { top: product.top * top, bottom: product.bottom * bottom }
  }

  product
}

fn force_into(stages: [Gearing]) -> Exact {
  scaled(Exact { top: 1800 }, stages, stage => (stage.near * stage.burden, stage.far * 100))
}

fn distance_into(stages: [Gearing]) -> Exact {
  scaled(Exact { top: 1, bottom: 5 }, stages, stage => (stage.far, stage.near))
}

fn Model.ratio_times(self, top: Int) -> Exact {
  scaled(Exact { top }, @stages, stage => (stage.far, stage.near))
}

fn Model.reaching(self) -> Exact {
  scaled(
    Exact { top: strength_of(@grip) },
    @stages,
    stage => (stage.far * 100, stage.near * stage.burden),
  )
}

pub fn Model.rises(self) -> Bool { @reaching().top > 1800 * @reaching().bottom }
pub fn Model.rubs(self) -> Bool { @stages.any(stage => stage.burden > 100) }

pub data Telling { headline: Text, comparison: Text, reason: Text }

pub fn Model.telling(self) -> Telling {
  strength = strength_of(@grip)
  (real, ideal) = (@reaching(), @ratio_times(strength))
  gap = force_text((real.hundredths_beside(1800) - 180_000).abs(), real.is_rounded(100))
  opening = "Your {strength} N reaches the piano as {real.in_newtons(1800)}, which is"
  if @rises() {
    steady = force_into(@stages).in_newtons(strength)
    pulled = distance_into(@stages).in_metres()
    return Telling {
      headline: "It rises!",
      comparison: "{opening} {gap} more than its weight.",
      reason: "Once it’s moving you ease off to {steady}, but you pull {pulled} to lift it 0.2 m.",
    }
  }

  if real.top == 1800 * real.bottom {
    return Telling {
      headline: "It only balances.",
      comparison: "{opening} exactly its weight.",
      reason: "A tie leaves nothing over to start it moving.",
    }
  }

  comparison = "{opening} {gap} short of its weight."
  if ideal.top > 1800 * ideal.bottom {
    taken = force_text(
      ideal.hundredths_beside(1800) - real.hundredths_beside(1800),
      ideal.is_rounded(100) or real.is_rounded(100),
    )
    return Telling {
      headline: "Friction holds it down.",
      comparison,
      reason: "Perfect machines would deliver {ideal.in_newtons(1800)}, but friction takes {taken} of that.",
    }
  }

  reason = if @stages.is_empty() {
    "Nothing is multiplying your force."
  } else {
    "Your ratio is {@ratio_times(1).as_ratio()}, and it has to be more than {1800 / strength}"
      + (if @rubs() { " even without friction." } else { "." })
  }

  Telling { headline: "It stays put.", comparison, reason }
}

fn work_text(tenths: Int) -> Text { "{number(tenths, 1, false)} J" }

// The work that has gone into these stages, `percent` of the way through a lift.
fn tenths_into(stages: [Gearing], percent: Int = 100) -> Int {
  scaled(Exact { top: 360 * percent, bottom: 100 }, stages, stage => (stage.burden, 100))
    .nearest(10)
}

fn Model.losses(self, percent: Int = 100) -> List<Int> {
  List.filled_by(@stages.size, index => {
    tenths_into(@stages[index..], percent: percent)
      - tenths_into(@stages[index + 1..], percent: percent)
  })
}

// The work put in, the work delivered and each loss.
pub fn Model.account(self, percent: Int) -> List<Text> {
  ends: List<Int> = [tenths_into(@stages, percent: percent), 36 * percent]
  (ends + @losses(percent: percent)).map(tenths => work_text(tenths))
}

// The force, distance and work of the pull on a stage, in a full lift.
pub fn Model.pull_on(self, stage: Int) -> (Text, Text, Text) {
  rest = @stages[stage..]
  (
    force_into(rest).in_newtons(strength_of(@grip)),
    distance_into(rest).in_metres(),
    "{number(tenths_into(rest), 1, microjoules_into(rest) % 100_000 != 0)} J",
  )
}

pub fn Model.cuff(self, percent: Int) -> Text {
  if percent == 0 { "{strength_of(@grip)} N" } else { @pull_on(0).0 }
}

pub fn Model.question(self) -> Text {
  "You can pull with {strength_of(@grip)} N, and it weighs 1,800 N."
}

// A full lift's work is a whole number of microjoules, so this doesn't round.
fn microjoules_into(stages: [Gearing]) -> Int {
  scaled(Exact { top: 360 }, stages, stage => (stage.burden, 100)).nearest(1_000_000)
}

// This is only for the chain.
pub fn Model.blame(self, has_guessed: Bool) -> Text {
  is_real = has_guessed and @rises()
  if not @rubs() {
    if is_real {
      return "With no friction, every joule that you put in reaches the piano."
    }

    return "With no friction, every joule of a full lift would reach the piano."
  }

  losses = @losses()
  exact = List.filled_by(3, index => {
    microjoules_into(@stages[index..]) - microjoules_into(@stages[index + 1..])
  })

  most = losses.max() else panic("a chain has three stages")
  var names = List<Text>()
  for index, name in ["the gears", "the pulleys", "the lever"] {
    if exact[index] == exact.max() { names.push(name) }
  }

  (culprits, amount) = (names.join(" and "), work_text(most))
  var finding = match (is_real, names.size) {
    (true, 1) => "The biggest loss is in {culprits}: {amount}"
    (true, _) => "The biggest loss is a tie between {culprits}: {amount} each"
    (false, 1) => "In a full lift, {culprits} would lose the most: {amount}"
    (false, _) => "In a full lift, {culprits} would tie for the biggest loss: {amount} each"
  }

  if losses.count(loss => loss == most) > names.size {
    finding.add(". Rounding makes another look as big")
  }

  put_in = tenths_into(@stages)
  "{finding}. In all, {work_text(put_in - 3600)} of the {work_text(put_in)} put in "
    + (if is_real { "turns into heat." } else { "would turn into heat." })
}

// A better lift ranks lower. No two pulls differ by less than a nanometre.
pub fn Model.rank(self) -> (Int, Int) {
  (strength_of(@grip), distance_into(@stages).nearest(1_000_000_000))
}

pub fn Model.record(self) -> Text {
  (force, distance, work) = @pull_on(0)
  "{distance} × {force} = {work} {@grip.title}"
}
