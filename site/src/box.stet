// A job's chart. Its box is as wide as her strength and as tall as the longest pull, and the
// rectangle of a full lift has to fit inside it.
import ./amounts { joules, metres }
import ./bench
import ./chart { Rectangle }
import ./geometry { Point, point }
import ./job { Job }
import ./product { Product, by_hand }
import ./rig { Rig, from_millimetres }
import ./travel { full_height }
import ./work { efficiency, ledger, pull_by_hand }

const origin = point(62.0, 262.0)
const box_size = point(145.0, 110.0)
const plot_size = box_size * 2.0

// Where to draw a point that's this far right of the origin, and this far above it.
fn on_chart(right: F64, up: F64) -> Point {
  point((origin.x + right).round_to(2), (origin.y - up).round_to(2))
}

pub view Chart(job: Job) {
  live rig = bench.setup.rig(:chain)
  live has_guessed = bench.shop.trial(:chain).guess is not none
  live longest = metres(from_millimetres(job.longest_pull))
  live work = joules(job.box().rounded(10))
  live corner = on_chart(box_size.x, box_size.y)

  <figure class="box-chart">
    <svg
      viewBox="0 0 400 296"
      role="img"
      aria-label="A box of {@work}{if @has_guessed { fit(@rig) } else { "" }}."
    >
      if @has_guessed { <FullLift rig={@rig} job={job}/> }
      <path class="axis" d="M {origin.x} {origin.y - plot_size.y} V {origin.y} h {plot_size.x}"/>
      <Rectangle class="box" top_left={on_chart(0.0, box_size.y)} size={box_size}/>
      <text class="joules" x={@corner.x + 6.0} y={@corner.y - 6.0}>"{@work} box"</text>
      <text x={origin.x - 6.0} y={@corner.y + 5.0} text-anchor="end">{@longest}</text>
      <text x={@corner.x} y={origin.y + 22.0} text-anchor="middle">"{job.grip.strength} N"</text>
      <text x={origin.x + plot_size.x} y={origin.y + 22.0} text-anchor="end">"force"</text>
      <text
        transform="translate({origin.x - 10.0} {origin.y - plot_size.y}) rotate(-90)"
        text-anchor="end"
      >
        "distance"
      </text>
    </svg>
    <figcaption>
      <p>
        <small>"Your box: your strength × the longest pull"</small>
        "{job.grip.strength} N × {@longest} = {@work}"
      </p>
      if @has_guessed { <Sums rig={@rig}/> }
      <small>
        "To do the job, the rectangle of your pull has to be narrower than the box, and no taller."
      </small>
    </figcaption>
  </figure>
}

fn fit(rig: Rig) -> Str {
  if rig.makes_full_lift() { return ", with the rectangle of a full lift inside it" }
  if rig.lifts() {
    return ", which is too short for the rectangle of a full lift"
  }

  ", which is too narrow for the rectangle of a full lift"
}

view Sums(rig: Rig) {
  live fate = if rig.makes_full_lift() { "turns" } else { "would turn" }

  <p class="of-hand">
    <small>"The pull that a full lift takes"</small>
    {Product(rig, by_hand).written_out()}
  </p>
  if rig.has_friction() {
    <p class="of-heat">
      <small>"The stripes are the share that {@fate} into heat"</small>
      {joules(ledger(rig, full_height(rig)).losses.sum())}
    </p>
  }
}

view FullLift(rig: Rig, job: Job) {
  live pull = pull_by_hand(rig, full_height(rig))
  live size = point(
    box_size.x * @pull.force.to_float() / F64(job.grip.strength),
    box_size.y * @pull.distance.to_float() / from_millimetres(job.longest_pull).to_float(),
  )
  live shown = point(min(@size.x, plot_size.x), min(@size.y, plot_size.y))
  live is_too_wide = @size.x.round_to(2) > plot_size.x
  live is_too_tall = @size.y.round_to(2) > plot_size.y

  // Friction adds to the force, so the heat is on the right, unless that side is cut off.
  live heat_from = efficiency(rig).to_float()
    * if @is_too_wide { point(0.0, @shown.y) } else { point(@shown.x, 0.0) }

  <pattern
    id="heat-stripes"
    width="6"
    height="6"
    patternUnits="userSpaceOnUse"
    patternTransform="rotate(30)"
  >
    <path class="stripe" d="M 3 0 V 6"/>
  </pattern>
  <Rectangle class="full-lift" top_left={on_chart(0.0, @shown.y)} size={@shown}/>
  if rig.has_friction() {
    <Rectangle
      class="heat"
      top_left={on_chart(@heat_from.x, @shown.y)}
      size={@shown - @heat_from}
      fill="url(#heat-stripes)"
    />
  }
  if @is_too_tall {
    top = origin + point(0.0, -plot_size.y)
    <g class="cut-off">
      <path class="tear" d="M {top.svg()} h {@shown.x}"/>
      <path d="M {(top + point(@shown.x / 2.0, -18.0)).svg()} l -8 13 h 16 Z"/>
      <text x={top.x + @shown.x / 2.0 + 13.0} y={top.y - 7.0}>"cut off"</text>
    </g>
  }
  if @is_too_wide {
    end = origin + point(plot_size.x, 0.0)
    <g class="cut-off">
      <path class="tear" d="M {end.svg()} v {-@shown.y}"/>
      <path d="M {(end + point(18.0, -@shown.y / 2.0)).svg()} l -13 -8 v 16 Z"/>
      <text x={end.x + 18.0} y={end.y - @shown.y - 12.0} text-anchor="end">"cut off"</text>
    </g>
  }
}
