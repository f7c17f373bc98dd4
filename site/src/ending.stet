// The moral of the page, and how the student has done.
import widgets/dialog
import ./amounts { percentage }
import ./bench
import ./job { Job }
import ./product { Product, by_hand }
import ./records { best_chain, best_lift }
import ./setup { Figure }
import ./work { efficiency }

pub view Ending() {
  live score = bench.score

  <section id="ending">
    <h2>"No machine saves you any work"</h2>
    <p class="lead">
      "Lifting 1,800 newtons by 20 centimetres takes 360 joules, however you do it. A machine only lets you pay in smaller coins, and friction charges a fee on top."
    </p>
    <h3>"Your shortest pulls, with the weakest grip that lifted it"</h3>
    <ul>
      for figure in Figure.all {
        if figure != :bare { <Record figure={figure}/> }
      }
    </ul>
    <h3>"Your jobs"</h3>
    <ul class="jobs">
      for job in Job.all { <Standing job={job}/> }
    </ul>
    <p class="score">
      if @score.guesses == 0 {
        "You haven’t made a guess yet."
      } else {
        "You’ve guessed right {@score.right} of {@score.guesses.with_noun("time", "times")}."
      }
    </p>
    <button on.click={start_over()}>"Start over"</button>
  </section>
}

action start_over() {
  skip if running

  if bench.has_guessed() {
    agrees = await dialog.confirm(
      "Start over?",
      detail: "This resets your machines, and clears your score, your records and your jobs.",
      accept: "Yes, start over",
      decline: "No, keep my work",
      is_destructive: true,
    )
    if not agrees { return }
  }

  bench.start_over()
  Window.focus("title")
}

view Record(figure: Figure) {
  live best = best_lift(bench.shop.attempts, figure)

  <li class.lifted={@best is not none}>
    <a href="#{figure.name}">{figure.title}</a>
    if @best is some(rig) {
      pull = Product(rig, by_hand)
      <b class="of-hand">{pull.distance()}</b>
      <span>"× {pull.force()} = {pull.work()}"</span>
      <small>{rig.grip.title}</small>
    } else {
      <small>"Not lifted yet"</small>
    }
  </li>
}

view Standing(job: Job) {
  live best = best_chain(bench.shop.attempts, job)
  live is_ruled_out = bench.shop.called_impossible.has(job) and job.is_impossible()

  <li class.settled={@best is not none or @is_ruled_out}>
    <strong>{job.title}</strong>
    if @best is some(rig) {
      <span>"Done, with an efficiency of"</span>
      <b class="of-piano">{percentage(efficiency(rig))}</b>
    } else if @is_ruled_out {
      <span>"Rightly called impossible"</span>
    } else {
      <small>"Open"</small>
    }
  </li>
}
