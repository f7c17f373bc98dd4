// The lever: its drawing, its figure and its controls.
import ./amounts { metres }
import ./bench
import ./formula { Formula, Stacked }
import ./fraction { Fraction, Whole }
import ./geometry { Point, centimetres, point, resting_ring_y }
import ./machines { Notch, beam_notches, farthest_notch, lever_ratio, nearest_notch }
import ./rig { usual_lift }
import ./scene { Scene }
import ./setup { Setup }
import ./slider { Slider }

const notch_spacing = 10.0
const beam_length = F64(beam_notches) * notch_spacing
const pivot_y = 176.0

pub data Pose { pivot: Point, pulled_end: Point, loaded_end: Point, ring: Point, degrees: F64 }

// The beam is level halfway through the usual lift, when the piano is this many centimetres up.
const level_at = F64(usual_lift) / 10.0 / 2.0

// `end_x` is where the piano's end is when the beam is level.
pub fn pose(notch: Notch, lifted: F64, end_x: F64) -> Pose {
  short_arm = F64(notch) * notch_spacing
  pivot = point(end_x - short_arm, pivot_y)
  tilt = ((level_at - lifted) / short_arm).asin()
  along = point(tilt.cos(), tilt.sin())
  loaded_end = pivot + along * short_arm
  Pose {
    pivot,
    pulled_end: loaded_end - along * beam_length,
    loaded_end,
    ring: point(loaded_end.x, resting_ring_y - lifted),
    degrees: tilt.to_degrees(),
  }
}

fn arm(notches: Whole) -> Text { metres(Fraction { top: notches, bottom: 10 }) }

// The pivot hangs from a carriage on the ceiling, which leaves room for the piano beneath it.
pub view Lever(pose: Pose) {
  <path class="rope" d="M {pose.loaded_end.svg()} L {pose.ring.svg()}"/>
  <g class="pivot" transform="translate({pose.pivot.svg()})">
    <path class="ironwork" d="M 0 {14.0 - pivot_y} V -46 L -20 -24 V 33 H 20 V -24 L 0 -46"/>
    <rect class="iron" x="-22" y={12.0 - pivot_y} width="44" height="9" rx="4"/>
    <path class="brass" d="M 0 5 L 16 31 H -16 Z"/>
  </g>
  <g transform="translate({pose.loaded_end.svg()}) rotate({pose.degrees})">
    <rect class="wood" x={-beam_length - 7.0} y="-6" width={beam_length + 14.0} height="12" rx="4"/>
    <path class="notches" d="M 0.5 3.5 h {-beam_length}"/>
    <circle class="iron" r="3"/>
    <circle class="iron" cx={-beam_length} r="3"/>
  </g>
}

fn move_pivot(pivot: Notch) { bench.refit(Setup { ..bench.setup, pivot }) }

const figure_end_x = 546.0

// The pivot can be picked up from this far away.
const reach = 44.0

pub view Picture() {
  // How far to the right of the pivot the pointer took hold, so that the pivot doesn't jump to it.
  var held_at: F64? = none

  live notch = bench.setup.pivot
  live now = pose(@notch, centimetres(bench.shop.height(:lever)), figure_end_x)

  fn is_on_pivot(at: Point) -> Bool {
    offset = at - @now.pivot
    offset.x.abs() <= reach and offset.y <= reach
  }

  fn take_hold(at: Point) {
    @held_at = if is_on_pivot(at) { at.x - @now.pivot.x } else { none }
  }

  fn slide_to(at: Point) {
    offset = @held_at else return
    notches = ((figure_end_x - at.x + offset) / notch_spacing).round()
    move_pivot(notches.to_int_clamped(nearest_notch, farthest_notch))
  }

  <Scene
    figure={:lever}
    label="A lever with its pivot {arm(beam_notches - @notch)} from the hand and {arm(@notch)} from the piano."
    hand={@now.pulled_end + point(0.0, 42.0)}
    ring={@now.ring}
    can_drag={aim => is_on_pivot(aim.at)}
    on.press={take_hold(value.at)}
    on.drag={slide_to(value.at)}
    on.release={@held_at = none}
  >
    <path class="rope" d="M {@now.pulled_end.svg()} v 70"/>
    <Lever pose={@now}/>
    <ArmLabel
      at={(@now.pulled_end + @now.pivot) / 2.0 + point(0.0, -22.0)}
      notches={beam_notches - @notch}
    />
    <ArmLabel
      at={point(
        max((@now.pivot.x + figure_end_x) / 2.0, @now.pivot.x + 48.0),
        @now.loaded_end.y - 22.0,
      )}
      notches={@notch}
    />
    <g class="slider-hint" transform="translate({@now.pivot.svg()})">
      <rect x={-reach} y={-pivot_y} width={2.0 * reach} height={pivot_y + reach}/>
      <path d="M -12 -100 l -9 9 l 9 9 M 12 -100 l 9 9 l -9 9"/>
    </g>
  </Scene>
}

view ArmLabel(at: Point, notches: Whole) {
  <text class="caption arm" x={at.x} y={at.y}>{arm(notches)}</text>
}

// The slider is the length of the hand's arm, so that it moves the same way as the pivot.
pub view Control(shows_value: Bool = false) {
  live long_arm = beam_notches - bench.setup.pivot

  <label>
    <span>
      "Pivot"
      if shows_value {
        ": " <b>{arm(@long_arm)}</b> " on your side, "
        <b>{arm(bench.setup.pivot)}</b> " on the piano’s"
      }
    </span>
    <Slider
      name="pivot"
      lowest={beam_notches - farthest_notch}
      highest={beam_notches - nearest_notch}
      aria-valuetext="{arm(bench.setup.pivot)} from the piano"
      setting={@long_arm}
      on.slide={move_pivot(beam_notches - value)}
    />
  </label>
}

pub view Sum() {
  live notch = bench.setup.pivot

  <Formula ratio={lever_ratio(@notch)}>
    <Stacked top="{arm(beam_notches - @notch)} on your side" bottom="{arm(@notch)} on the piano’s"/>
  </Formula>
}
