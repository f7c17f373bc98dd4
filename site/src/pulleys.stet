// The pulleys: their drawing, their figure and their controls.
import ./bench
import ./formula { Formula, Stacked }
import ./fraction { whole }
import ./geometry { Point, centimetres, point, resting_ring_y }
import ./machines { Strands, most_strands }
import ./props { Rope }
import ./scene { Scene }
import ./setup { Setup }
import ./slider { Slider }
import ./tackle { Tackle }

// `closed_by` is how far the two blocks have been drawn together.
pub view Blocks(tackle: Tackle, strands: Strands, closed_by: F64) {
  live size = tackle.radius / 20.0

  for first in 1..=2 {
    start = tackle.mount(first) - point(F64(first - 1) * tackle.radius, 0.0)
    <path
      class="bar"
      d="M {start.svg()} h {F64(2 * most_strands - first) * tackle.radius}"
      stroke-width={3.0 + 4.0 * @size}
    />
  }
  for wheel in 1..=most_strands {
    <g
      class="wheel"
      class.unused={wheel > strands}
      transform="translate({tackle.axle(wheel).svg()}) scale({@size})"
    >
      <g transform="rotate({tackle.degrees_turned(wheel, strands, closed_by)})">
        <circle class="brass" r="20"/>
        <path class="holes" d="M 11 0 h 0 M -11 0 h 0 M 0 11 h 0 M 0 -11 h 0"/>
      </g>
      <path class="ironwork" d="M 0 0 V {-30.0 * tackle.facing(wheel)}"/>
      <circle class="iron" r="4.5"/>
    </g>
  }
}

fn thread(strands: Strands) { bench.refit(Setup { ..bench.setup, strands }) }

const left = 196.0
const radius = 20.0

pub view Picture() {
  var loose_end: Point? = none

  live strands = bench.setup.strands
  live lifted = centimetres(bench.shop.height(:pulleys))
  live ring = point(left + F64(most_strands + 1) * radius, resting_ring_y - @lifted)
  live tackle = Tackle { fixed: point(left, 47.0), moving: point(left, @ring.y - 35.0), radius }
  live hand = point(left, 128.0 + F64(@strands) * @lifted)

  fn is_on_knot(at: Point) -> Bool { (at - @tackle.knot(@strands)).length() <= 18.0 }

  fn take_rope(at: Point) {
    if not is_on_knot(at) and @tackle.wheel_at(at) is none { return }
    @loose_end = at
    lead_rope(at)
  }

  fn lead_rope(at: Point) {
    if @loose_end is none { return }
    @loose_end = at

    // The next wheel's reach overlaps the place where the rope is tied.
    if not is_on_knot(at) and @tackle.wheel_at(at) is some(wheel) { thread(wheel) }
  }

  <Scene
    figure={:pulleys}
    label="A rope around {@strands.with_noun("wheel", "wheels")}, with the piano hanging from {@strands.with_noun("strand", "strands")}."
    hand={@hand}
    ring={@ring}
    can_drag={aim => is_on_knot(aim.at)}
    on.press={take_rope(value.at)}
    on.drag={lead_rope(value.at)}
    on.release={@loose_end = none}
  >
    <g class="threadable"><Blocks tackle={@tackle} strands={@strands} closed_by={@lifted}/></g>
    <Rope path={@tackle.rope(@strands, @hand + point(0.0, 34.0), @loose_end)}/>
    for strand in 1..=@strands {
      if strand < @strands or @loose_end is none {
        <StrandNumber number={strand} at={point(left + F64(2 * strand) * radius, 122.0)}/>
      }
    }
    if @strands < most_strands {
      next = @tackle.axle(@strands + 1)
      <circle class="target" cx={next.x} cy={next.y} r={radius + 5.0}/>
    }
    end = @loose_end else @tackle.knot(@strands)
    <circle class="knot" cx={end.x} cy={end.y} r="10"/>
  </Scene>
}

view StrandNumber(number: Int, at: Point) {
  <circle class="tag" cx={at.x} cy={at.y} r="11"/>
  <text class="caption strand" x={at.x} y={at.y + 5.0}>"{number}"</text>
}

pub view Control(shows_value: Bool = false) {
  <label>
    <span>
      "Wheels threaded" if shows_value { ": " <b>"{bench.setup.strands}"</b> }
    </span>
    <Slider
      name="strands"
      lowest={1}
      highest={most_strands}
      setting={bench.setup.strands}
      on.slide={thread(value)}
    />
  </label>
}

pub view Sum() {
  live strands = bench.setup.strands

  <Formula ratio={whole(@strands)}>
    <Stacked
      top="{@strands.with_noun("strand", "strands")} holding the piano"
      bottom="1 strand in your hand"
    />
  </Formula>
}
