// Plays random sessions on the page and on the model, and compares all that the page says.
import random
import test_tabs { BrowserTab, css, open_tab }
import ./helpers { guess, lifted, part, set_controls, words_in }
import ./job { Job }
import ./machines { Mount, Notch, Place, Strands }
import ./model { Model, model_of }
import ./rig { Friction, Grip }
import ./workshop { Figure, Setup }

with test_tabs

type Progress = Int where 0 <= it <= 100

type Step =
  | slide(Notch)
  | thread(Strands)
  | mount(Mount, Place)
  | roughen(Friction)
  | hold(Grip)
  | pull(Figure, expects_rise: Bool, percent: Progress)
  | start_over

data Answered { was_right: Bool, percent: Progress = 0 }

data Session {
  setup: Setup = Setup {},
  answers: Map<Figure, Answered> = Map(),
  marks: List<Bool> = [],
  lifts: List<(Figure, Model)> = [],
}

fn Session.play(edit self, tab: BrowserTab, step: Step) {
  before = @setup
  match step {
    :slide(pivot) => {
      set_controls(tab, :chain, [("pivot", 42 - pivot)])
      @setup.pivot = pivot
    }
    :thread(strands) => {
      set_controls(tab, :chain, [("strands", strands)])
      @setup.strands = strands
    }
    :mount(mount, place) => {
      set_controls(tab, :chain, [(mount.name, @setup.gearbox.gears[place])])
      @setup.gearbox = @setup.gearbox.swapped(Int(mount), place)
    }
    :roughen(friction) => {
      set_controls(tab, :chain, [
        ("friction-gears", friction.gears),
        ("friction-pulleys", friction.pulleys),
        ("friction-lever", friction.lever),
      ])
      @setup.friction = friction
    }
    :hold(grip) => {
      tab.type(part(:chain, "[name=grip]"), "{grip.title}, {grip.strength} N")
      @setup.grip = grip
    }
    :pull(figure, expects_rise, percent) => @pull(tab, figure, expects_rise, percent)
    :start_over => {
      tab.click("Start over")
      if not @marks.is_empty() { tab.click("Yes, start over") }
      self = Session {}
    }
  }

  if @setup.pivot != before.pivot { _ = @answers.swap_remove(:lever) }
  if @setup.strands != before.strands { _ = @answers.swap_remove(:pulleys) }
  if @setup.gearbox != before.gearbox { _ = @answers.swap_remove(:gears) }
  if @setup != before { _ = @answers.swap_remove(:chain) }
}

fn Session.pull(edit self, tab: BrowserTab, figure: Figure, expects_rise: Bool, percent: Progress) {
  model = model_of(@setup, figure)
  if not @answers.has(figure) {
    guess(tab, figure, if expects_rise { "It will rise" } else { "It will stay" })
    was_right = expects_rise == model.rises()
    @answers[figure] = Answered { was_right }
    @marks.push(was_right)
    if model.rises() { @lifts.push((figure, model)) }
  }

  if model.rises() {
    // The slider has to move to stop the pull that's playing, and it starts at 0.
    set_controls(tab, figure, [("pull", 100), ("pull", percent)])
    @answers[figure].percent = percent
  }
}

fn Session.check_question(self, tab: BrowserTab, figure: Figure) {
  model = model_of(@setup, figure)
  answer = @answers.get(figure) else {
    expect words_in(tab, figure, ".question :is(h3, p)")
      == "Will the piano rise? | {model.question()}"
    return
  }

  telling = model.telling()
  badge = if answer.was_right { "You guessed right" } else { "Not what you guessed" }
  expect words_in(tab, figure, ".question :is(h3, .badge)") == "{telling.headline} | {badge}"
  expect words_in(tab, figure, ".explanation").starts_with("{telling.comparison} {telling.reason} ")
  expect tab.is_visible(part(figure, ".legend")) == model.rubs()
}

fn Session.check_lift(self, tab: BrowserTab, figure: Figure) {
  model = model_of(@setup, figure)
  has_guessed = @answers.has(figure)
  percent = @answers.get(figure)?.percent else 0
  expect lifted(tab, figure).is_near(F64(percent) / 5.0, 1e-9)
  expect words_in(tab, figure, ".hand text") == model.cuff(percent)
  expect tab.is_visible(part(figure, ".playback")) == (has_guessed and model.rises())
  expect (tab.count(part(figure, ".straining")) == 1) == (has_guessed and not model.rises())
  if figure != :bare {
    expect tab.texts(part(figure, ".term b")) == model.account(percent)
  }

  if figure is :lever | :pulleys | :gears {
    (force, distance, work) = model.pull_on(0)
    expect words_in(tab, figure, "figcaption .of-hand")
      == "The pull that it takes {if has_guessed { force } else { "? N" }} × {distance} = {work}"
  }
}

fn Session.check_waste(self, tab: BrowserTab) {
  model = model_of(@setup, :chain)
  expect words_in(tab, :chain, ".blame") == model.blame(@answers.has(:chain))
  cells = tab.texts(part(:chain, "td"))
  for stage in 0..4 {
    (force, distance, work) = model.pull_on(stage)
    shown_force: Text = if @answers.has(:chain) { force } else { "? N" }
    expect cells[4 * stage + 1..4 * stage + 4] == [shown_force, distance, work]
  }
}

fn Session.check_ending(self, tab: BrowserTab) {
  records = Figure.all[1..].map(figure => {
    best = @lifts
      .filter(lift => lift.0 == figure)
      .min_by(lift => lift.1.rank())
      .map(lift => lift.1.record())
    "{figure.title} {best else "Not lifted yet"}"
  })

  expect tab.texts(css("#ending li")) == records + Job.all.map(job => "{job.title} Open")

  right = @marks.count(was_right => was_right)
  score: Text = match @marks.size {
    0 => "You haven’t made a guess yet."
    1 => "You’ve guessed right {right} of 1 time."
    else => "You’ve guessed right {right} of {@marks.size} times."
  }

  expect tab.texts(css(".score")) == [score]
}

// Half of the steps are pulls, and half of the pivots are near the piano, where a lever can lift
// it.
fn draw_step(edit dice: random.Rng) -> Step {
  match dice.below(12) {
    0 => :slide(3 + dice.below(26))
    1 => :slide(3 + dice.below(4))
    2 => :thread(1 + dice.below(8))
    3 => :mount(Mount.all[dice.below(4)], dice.below(8))
    4 => :roughen(Friction {
      gears: dice.below(21),
      pulleys: dice.below(21),
      lever: dice.below(21),
    })
    5 => :hold(Grip.all[dice.below(3)])
    6 | 7 => :pull(:chain, dice.below(2) == 0, dice.below(101))
    else => :pull(Figure.all[dice.below(5)], dice.below(2) == 0, dice.below(101))
  }
}

// Reading the whole page is slow, and records take many steps to build up. So this plays a few long
// sessions, where a generated list of steps would give hundreds of short ones.
test "the page agrees with the model after every step" {
  set_time_limit(240s)
  var dice = random.new(each(1, 2, 3)), session = Session {}
  tab = open_tab("/")
  for count in 1..=70 {
    session.play(tab, if count == 60 { :start_over } else { draw_step(edit dice) })
    for figure in Figure.all {
      session.check_question(tab, figure)
      session.check_lift(tab, figure)
    }

    session.check_waste(tab)
    session.check_ending(tab)
  }
}
