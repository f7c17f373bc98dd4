// Asks whether the piano will rise, and then gives the answer.
import icons { Icon }
import ./amounts { metres, percentage, with_units_attached }
import ./attempt { Attempt }
import ./bench
import ./product { Product, by_hand, on_piano }
import ./rig { Rig, from_millimetres }
import ./setup { Figure }
import ./verdict
import ./work { efficiency }

pub view Question(figure: Figure) {
  live rig = bench.setup.rig(figure)
  live guess = bench.shop.trial(figure).guess

  // The tabindex keeps the focus here when the button that had it goes away.
  <div class="question" tabindex="-1">
    if @guess is none {
      <h3>
        if bench.pulled_too_soon == figure { <span class="of-hand">"Guess first! "</span> }
        if @rig.job is none { "Will the piano rise?" } else { "Will the piano get there?" }
      </h3>
      <p>
        "You can pull with {@rig.grip.strength} N, and it weighs {@rig.weight().with_commas()} N."
        if @rig.job is some(job) {
          (goal, longest) = (from_millimetres(job.lift), from_millimetres(job.longest_pull))
          terms = "It has to rise {metres(goal)} in a pull of at most {metres(longest)}."
          " {with_units_attached(terms)}"
        }
      </p>
      <div class="guesses" class.three={@rig.job is not none}>
        <button on.click={bench.guess_and_pull(figure, :full_lift)}>
          <Icon name={icons.arrow_up_from_line}/>
          if @rig.job is none { "It will rise" } else { "It will get there" }
        </button>
        if @rig.job is not none {
          <button on.click={bench.guess_and_pull(figure, :stops_short)}>
            <Icon name={icons.pause}/>"It will stop short"
          </button>
        }
        <button on.click={bench.guess_and_pull(figure, :stays)}>
          <Icon name={icons.anchor}/>"It will stay"
        </button>
      </div>
    }
    <div role="status">
      if @guess is some(guess) { <Answer attempt={Attempt { figure, rig: @rig, guess }}/> }
    </div>
  </div>
}

view Answer(attempt: Attempt) {
  live outcome = attempt.rig.outcome()
  live advice: Text = if attempt.rig.job is some(job) {
    verdict.job_advice(attempt.rig, job)
  } else {
    verdict.advice(attempt.figure, @outcome)
  }

  <header>
    <h3>{verdict.headline(@outcome)}</h3>
    <Mark is_right={attempt.was_right()}/>
  </header>
  <Gauge rig={attempt.rig}/>
  if attempt.rig.has_friction() {
    <small class="legend of-heat" aria-hidden="true">
      "The stripes are the force that friction takes."
    </small>
  }
  <p class="explanation">
    {with_units_attached("{verdict.comparison(attempt.rig)} {verdict.reason(attempt.rig)}")} " "
    <strong>{with_units_attached(@advice)}</strong>
  </p>
  if attempt.figure == :chain { <Efficiency rig={attempt.rig}/> }
}

pub view Mark(is_right: Bool) {
  if is_right {
    <span class="badge success">"You guessed right"</span>
  } else {
    <span class="badge warning">"Not what you guessed"</span>
  }
}

view Efficiency(rig: Rig) {
  live verb = if rig.makes_full_lift() { "delivers" } else { "would deliver" }
  live share = "{Product(rig, on_piano).work()} of {Product(rig, by_hand).work()}."

  <p class="efficiency">
    "This chain’s " <i>"efficiency"</i> " is " <b>{percentage(efficiency(rig))}</b>
    ". That’s the share of the work put in that a full lift {@verb}: {with_units_attached(@share)}"
  </p>
}

// A bar for the force that reaches the piano, which has to pass the mark for its weight.
view Gauge(rig: Rig) {
  live ideal = rig.force_without_friction().to_float()
  live percent_per_newton = 100.0 / max(@ideal, F64(rig.weight()) * 1.25)

  <div class="gauge" aria-hidden="true">
    <div class="ideal" style.width="{(@ideal * @percent_per_newton).round_to(2)}%"></div>
    <div
      class="reaching"
      style.width="{(rig.force_at_piano().to_float() * @percent_per_newton).round_to(2)}%"
    ></div>
    <div class="weight-mark" style.left="{(F64(rig.weight()) * @percent_per_newton).round_to(2)}%">
      "weight"
    </div>
  </div>
}
