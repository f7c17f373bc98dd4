// Plays random sessions on the page and on the model, and compares all that the page says.
import random
import test_tabs { BrowserTab, css, open_tab }
import ./attempt { Guess }
import ./helpers {
  account_amounts, account_shares, choose, diagram_shares, guess, lifted, part, set_controls,
  set_friction, set_grip, words_in,
}
import ./job { Job }
import ./machines { Mount, Notch, Place, Strands }
import ./model { Model, model_of }
import ./rig { Friction, Grip }
import ./setup { Figure, Setup }

with test_tabs

type Progress = Int where 0 <= it <= 100

type Step =
  | slide(Notch)
  | thread(Strands)
  | mount(Mount, Place)
  | roughen(Friction)
  | hold(Grip)
  | pull(Figure, expected: Guess, percent: Progress)
  | switch_to(Job?)
  | call_impossible
  | start_over

data Answered { was_right: Bool, percent: Progress = 0 }

data Session {
  setup: Setup = Setup {},
  answers: Map<Figure, Answered> = Map(),
  marks: List<Bool> = [],
  lifts: List<(Figure, Model)> = [],
  jobs_done: List<(Job, Model)> = [],
  called: List<Job> = [],
}

fn Session.play(edit self, tab: BrowserTab, step: Step) {
  before = @setup
  match step {
    :slide(pivot) => {
      set_controls(tab, :chain, [("pivot", 42 - pivot)])
      @setup.pivot = pivot
    }
    :thread(strands) => {
      set_controls(tab, :chain, [("strands", strands)])
      @setup.strands = strands
    }
    :mount(mount, place) => {
      set_controls(tab, :chain, [(mount.name, @setup.gearbox.gears[place])])
      @setup.gearbox = @setup.gearbox.swapped(Int(mount), place)
    }
    :roughen(_) | :hold(_) if @setup.job is not none => return
    :roughen(friction) => {
      set_friction(tab, friction.gears, friction.pulleys, friction.lever)
      @setup.friction = friction
    }
    :hold(grip) => {
      set_grip(tab, grip)
      @setup.grip = grip
    }
    :pull(figure, expected, percent) => @pull(tab, figure, expected, percent)
    :switch_to(job) => {
      choose(tab, job?.title else "Free play")
      @setup.job = job
    }
    :call_impossible => {
      job = @job_to_doubt() else return
      tab.click("No machine can do this")
      @called.push(job)
      @marks.push(job == :step)
    }
    :start_over => {
      tab.click("Start over")
      if not @marks.is_empty() { tab.click("Yes, start over") }
      self = Session {}
    }
  }

  if @setup.pivot != before.pivot { _ = @answers.swap_remove(:lever) }
  if @setup.strands != before.strands { _ = @answers.swap_remove(:pulleys) }
  if @setup.gearbox != before.gearbox { _ = @answers.swap_remove(:gears) }
  if @setup != before { _ = @answers.swap_remove(:chain) }
}

fn Session.job_to_doubt(self) -> Job? {
  job = try @setup.job
  if @called.has(job) or @jobs_done.any(done => done.0 == job) { none } else { job }
}

fn Session.pull(edit self, tab: BrowserTab, figure: Figure, expected: Guess, percent: Progress) {
  model = model_of(@setup, figure)
  if not @answers.has(figure) {
    job = if figure == :chain { @setup.job } else { none }
    gets_there = model.rises() and not model.stops_short()
    (words, was_right) = match expected {
      :stays => ("It will stay", not model.rises())
      :stops_short => ("It will stop short", model.stops_short())
      :full_lift => (if job is none { "It will rise" } else { "It will get there" }, gets_there)
    }

    guess(tab, figure, words)
    @answers[figure] = Answered { was_right }
    @marks.push(was_right)
    if gets_there and job is none { @lifts.push((figure, model)) }
    if gets_there and job is some(done) { @jobs_done.push((done, model)) }
  }

  if model.rises() {
    // The slider has to move to stop the pull that's playing, and it starts at 0.
    set_controls(tab, figure, [("pull", 100), ("pull", percent)])
    @answers[figure].percent = percent
  }
}

fn Session.check_question(self, tab: BrowserTab, figure: Figure) {
  model = model_of(@setup, figure)
  answer = @answers.get(figure) else {
    expect words_in(tab, figure, ".question :is(h3, p)") == model.question()
    return
  }

  telling = model.telling()
  badge = if answer.was_right { "You guessed right" } else { "Not what you guessed" }
  expect words_in(tab, figure, ".question :is(h3, .badge)") == "{telling.headline} | {badge}"
  expect words_in(tab, figure, ".explanation").starts_with("{telling.comparison} {telling.reason} ")
  expect tab.is_visible(part(figure, ".legend")) == model.rubs()
  if figure == :chain {
    expect words_in(tab, figure, ".efficiency b") == model.efficiency()
    if @setup.job is not none {
      expect words_in(tab, figure, ".explanation strong") == model.advice()
    }
  }
}

fn Session.check_lift(self, tab: BrowserTab, figure: Figure) {
  model = model_of(@setup, figure)
  has_guessed = @answers.has(figure)
  percent = @answers.get(figure)?.percent else 0

  // The piano is drawn to a hundredth, which only rounds the height of one that stops short.
  slack = if model.stops_short() { 0.005 } else { 0.0 }
  expect lifted(tab, figure).is_near(model.centimetres_up(percent), slack + 1e-9)
  if percent > 0 {
    (pulled, raised) = model.distances(percent)
    expect words_in(tab, figure, ".floor-note") == "Lifted {raised} | Pulled {pulled}"
  }

  expect words_in(tab, figure, ".hand text") == model.cuff(percent)
  expect tab.is_visible(part(figure, ".playback")) == (has_guessed and model.rises())
  expect (tab.count(part(figure, ".straining")) == 1) == (has_guessed and not model.rises())
  if figure != :bare {
    expect account_amounts(tab, figure) == model.account(percent).join(" | ")
    shares: List<Text> = if figure == :chain and percent > 0 { model.shares() } else { [] }
    expect account_shares(tab, figure) == shares.join(" | ")
  }

  if figure is :lever | :pulleys | :gears {
    (force, distance, work) = model.pull_on(0)
    expect words_in(tab, figure, "figcaption .of-hand")
      == "The pull that it takes {if has_guessed { force } else { "? N" }} × {distance} = {work}"
  }
}

fn Session.check_waste(self, tab: BrowserTab) {
  model = model_of(@setup, :chain)
  expect words_in(tab, :chain, ".blame") == model.blame(@answers.has(:chain))
  expect diagram_shares(tab) == model.shares().join(" | ")
  expect tab.texts(part(:chain, ".rounding")) == model.rounding_notes()
  cells = tab.texts(part(:chain, "td"))
  for stage in 0..4 {
    (force, distance, work) = model.pull_on(stage)
    shown_force: Text = if @answers.has(:chain) { force } else { "? N" }
    shown_distance: Text = if @answers.has(:chain) or @setup.job is none { distance } else { "? m" }
    expect cells[4 * stage + 1..4 * stage + 4] == [shown_force, shown_distance, work]
  }
}

fn Session.standing(self, job: Job) -> Text {
  chains = @jobs_done.filter(done => done.0 == job)
  if chains.min_by(done => done.1.microjoules_put_in()) is some(best) {
    return "Done, with an efficiency of {best.1.efficiency()}"
  }

  if job == :step and @called.has(job) { "Rightly called impossible" } else { "Open" }
}

fn Session.check_ending(self, tab: BrowserTab) {
  records = Figure.all[1..].map(figure => {
    best = @lifts
      .filter(lift => lift.0 == figure)
      .min_by(lift => lift.1.rank())
      .map(lift => lift.1.record())
    "{figure.title} {best else "Not lifted yet"}"
  })

  standings = Job.all.map(job => "{job.title} {@standing(job)}")
  expect tab.texts(css("#ending li")) == records + standings
  expect tab.is_visible(css(".doubt button")) == (@job_to_doubt() is not none)

  right = @marks.count(was_right => was_right)
  score: Text = match @marks.size {
    0 => "You haven’t made a guess yet."
    1 => "You’ve guessed right {right} of 1 time."
    else => "You’ve guessed right {right} of {@marks.size} times."
  }

  expect tab.texts(css(".score")) == [score]
}

// Half of the steps are pulls, and half of the pivots are near the piano, where a lever can lift
// it.
fn draw_step(edit dice: random.Rng) -> Step {
  match dice.below(12) {
    0 => :slide(3 + dice.below(26))
    1 => :slide(3 + dice.below(4))
    2 => :thread(1 + dice.below(8))
    3 => :mount(Mount.all[dice.below(4)], dice.below(8))
    4 => :roughen(Friction {
      gears: dice.below(21),
      pulleys: dice.below(21),
      lever: dice.below(21),
    })
    5 => :hold(Grip.all[dice.below(3)])
    6 | 7 => :pull(:chain, [Guess.full_lift, Guess.stays][dice.below(2)], dice.below(101))
    else => :pull(
      Figure.all[dice.below(5)],
      [Guess.full_lift, Guess.stays][dice.below(2)],
      dice.below(101),
    )
  }
}

// Few chains do a job, so this keeps to few wheels and a long lever, where some do.
fn draw_job_step(edit dice: random.Rng, setup: Setup) -> Step {
  if setup.job is none { return :switch_to(Job.all[dice.below(5)]) }
  match dice.below(14) {
    0 | 1 => :switch_to(Job.all.get(dice.below(6)))
    2 => :call_impossible
    3 | 4 => :slide(3 + dice.below(if setup.job == :trolley { 26 } else { 2 }))
    5 | 6 => :thread(1 + dice.below(4))
    7 | 8 => draw_step(edit dice)
    else => :pull(:chain, Guess.all[dice.below(3)], dice.below(101))
  }
}

fn play_and_compare(seed: u64, has_jobs: Bool) {
  var dice = random.new(seed), session = Session {}
  tab = open_tab("/")
  for count in 1..=70 {
    step: Step = if count == 60 {
      :start_over
    } else if has_jobs {
      draw_job_step(edit dice, session.setup)
    } else {
      draw_step(edit dice)
    }

    session.play(tab, step)
    for figure in Figure.all {
      session.check_question(tab, figure)
      session.check_lift(tab, figure)
    }

    session.check_waste(tab)
    session.check_ending(tab)
    if has_jobs and count == 59 { expect not session.jobs_done.is_empty() }
  }
}

// Reading the whole page is slow, and records take many steps to build up. So these play a few long
// sessions, where a generated list of steps would give hundreds of short ones.
test "the page agrees with the model after every step" {
  set_time_limit(240s)
  play_and_compare(each(1, 2, 3), false)
}

// Each of these seeds gets a job done.
test "the page agrees with the model after every step through the jobs" {
  set_time_limit(240s)
  play_and_compare(each(2, 11, 23), true)
}
