// The running total of a figure's work, and a slider that plays the pull back and forth.
import icons { Icon }
import ./amounts { joules }
import ./bench
import ./fraction { Whole }
import ./machines { Machine }
import ./setup { Figure }
import ./shares { shares_at }
import ./slider { Slider }
import ./travel { whole_pull }
import ./work { ledger }

pub view Account(figure: Figure) {
  live progress = bench.shop.trial(figure).progress
  live books = ledger(bench.setup.rig(figure), bench.shop.height(figure))
  live shares = if figure == :chain {
    shares_at(bench.setup.rig(figure), bench.shop.height(figure))
  } else {
    none
  }

  live can_move = bench.shop.can_move(figure)

  <div class="account">
    if @can_move {
      <Playback figure={figure} percent={@progress * 100 / whole_pull}/>
    } else {
      <p class="idle">"However hard you pull, no work is done until something moves."</p>
    }
    <p class="equation" class.awaits-shares={figure == :chain and @shares is none}>
      <Term class="of-hand" tenths={@books.put_in} share={@shares?.put_in} label="put in"/>
      <span>"="</span>
      <Term
        class="of-piano"
        tenths={@books.delivered}
        share={@shares?.delivered}
        label="delivered"
      />
      if figure == :chain {
        for machine in Machine.all {
          <span>"+"</span>
          <Term
            class="of-heat"
            tenths={@books.lost_in(machine)}
            share={@shares?.lost_in(machine)}
            label="lost in {machine.name}"
          />
        }
      } else {
        <span>"+"</span>
        <Term class="of-heat" tenths={@books.losses.sum()} label="lost to friction"/>
      }
    </p>
  </div>
}

view Term(tenths: Whole, label: Str, share: Whole? = none, ...span) {
  <span class="term" ...>
    <b>{joules(tenths)}</b>
    if share is some(percent) { <span class="share">"{percent}%"</span> }
    <small>{label}</small>
  </span>
}

view Playback(figure: Figure, percent: Int) {
  <div class="playback">
    <button on.click={bench.pull_from_start(figure)}>
      <Icon name={icons.rotate_ccw}/>"Pull again"
    </button>
    <label>
      <small>"Drag the hand, or this slider"</small>
      <Slider
        name="pull"
        aria-valuetext="{percent}% of the pull"
        lowest={0}
        highest={100}
        setting={percent}
        on.slide={bench.hold_at(figure, value * whole_pull / 100)}
      />
    </label>
  </div>
}
