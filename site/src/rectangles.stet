// Work as an area. Each rectangle is as wide as a force, and as tall as the distance that it acts
// over.
import ./bench
import ./chart { Rectangle }
import ./geometry { Point, point }
import ./product { Product, by_hand, on_piano }
import ./rig { Rig, usual_weight }
import ./setup { Figure }
import ./travel { full_height }
import ./work { Pull, pull_by_hand, pull_on_piano }

const origin = point(52.0, 352.0)
const plot_width = 378.0
const plot_height = 324.0
const height_per_metre = 120.0

// The forces' axis ends at `most_newtons`, which grows if a machine makes the pull harder.
data Plot { most_newtons: F64 }

fn Plot.at(self, force: F64, distance: F64) -> Point {
  origin + point(force / @most_newtons * plot_width, -distance * height_per_metre)
}

fn Plot.corner(self, pull: Pull) -> Point { @at(pull.force.to_float(), pull.distance.to_float()) }

// The curve through the corners of all the rectangles that have this much work in them.
fn Plot.curve(self, work: F64) -> Text {
  steps = 48
  least_newtons = work * height_per_metre / plot_height
  corners = List.filled_by(steps + 1, step => {
    force = least_newtons * (@most_newtons / least_newtons).pow(F64(step) / F64(steps))
    @at(force, work / force).svg()
  })

  "M {corners.join(" L ")}"
}

pub view Rectangles(figure: Figure) {
  live rig = bench.setup.rig(figure)
  live height = bench.shop.height(figure)
  live has_guessed = bench.shop.trial(figure).guess is not none
  live needed = pull_by_hand(@rig, full_height(@rig))
  live lift = pull_on_piano(@rig, full_height(@rig))
  live plot = Plot { most_newtons: max(@needed.force.to_float(), F64(usual_weight)) }
  live attempts = bench.shop.attempts.filter(attempt => attempt.figure == figure)

  // The force would give the answer away.
  live pull_sum = Product(@rig, by_hand).written_out(shows_force: @has_guessed)

  <figure class="rectangles">
    <figcaption>
      <p class="of-hand"><small>"The pull that it takes"</small>{@pull_sum}</p>
      <p class="of-piano">
        <small>"The lift"</small>{Product(@rig, on_piano).written_out()}
      </p>
      <small>
        "Force × distance is "
        <i>"work"</i>
        ", in joules (J). Both rectangles have the same area, so a narrower one has to be taller."
        if not @attempts.is_empty() { " The marks are your tries." }
      </small>
    </figcaption>
    <svg
      viewBox="0 0 464 392"
      role="img"
      aria-label="The pull and the lift, as two rectangles of equal area."
    >
      <path class="curve" d={@plot.curve(@lift.work.to_float())}/>
      <Area
        class="of-piano"
        whole={@plot.corner(@lift)}
        done={@plot.corner(pull_on_piano(@rig, @height))}
      />
      <Area
        class="of-hand"
        whole={@plot.corner(@needed)}
        done={@plot.corner(pull_by_hand(@rig, @height))}
      />
      <Axes plot={@plot}/>
      if @has_guessed { <Limit plot={@plot} strength={@rig.grip.strength}/> }
      for index, attempt in @attempts key index { <Try plot={@plot} rig={attempt.rig}/> }
    </svg>
  </figure>
}

// A try that's past the end of the axis gets an arrow. Stretching the axis to reach it would leave
// every later rectangle too narrow to see.
view Try(plot: Plot, rig: Rig) {
  live at = plot.corner(pull_by_hand(rig, full_height(rig)))

  if @at.x <= origin.x + plot_width {
    <circle class="tried" class.rose={rig.lifts()} cx={@at.x} cy={@at.y} r="4.5"/>
  } else {
    <path class="tried" d="M {point(origin.x + plot_width + 28.0, @at.y).svg()} l -10 -5 v 10 Z"/>
  }
}

fn size_to(corner: Point) -> Point { point(corner.x - origin.x, origin.y - corner.y) }

// A rectangle for a whole pull, which fills up as the work is done.
view Area(whole: Point, done: Point, ...g) {
  <g ...>
    <Rectangle class="whole" top_left={point(origin.x, whole.y)} size={size_to(whole)}/>
    <Rectangle class="done" top_left={point(origin.x, done.y)} size={size_to(done)}/>
  </g>
}

view Axes(plot: Plot) {
  <path class="axis" d="M {origin.x} {origin.y - plot_height} V {origin.y} h {plot_width + 12.0}"/>
  <text x={origin.x - 8.0} y="18" text-anchor="middle">"distance"</text>
  <text x={origin.x + plot_width / 2.0} y={origin.y + 34.0} text-anchor="middle">"force"</text>
  for distance in 1..=2 {
    at = plot.at(0.0, F64(distance))
    <path class="axis" d="M {at.svg()} h -5"/>
    <text x={at.x - 9.0} y={at.y + 4.0} text-anchor="end">"{distance} m"</text>
  }

  weight = plot.at(F64(usual_weight), 0.0)

  <path class="axis" d="M {weight.svg()} v 5"/>
  <text x={weight.x} y={weight.y + 19.0} text-anchor="middle">
    "{usual_weight.with_commas()} N"
  </text>
}

view Limit(plot: Plot, strength: Int) {
  live foot = plot.at(F64(strength), 0.0)

  <g class="limit">
    <path d="M {@foot.svg()} v {-plot_height}"/>
    <text x={max(@foot.x - 30.0, 80.0)} y="18">"your limit, {strength} N"</text>
  </g>
}
