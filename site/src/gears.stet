// The gears: their drawing, their figure and their controls.
import browser
import ./aim { Aim }
import ./bench
import ./formula { Formula, Stacked }
import ./geometry { Point, centimetres, floor_y, point, resting_ring_y }
import ./machines { Mount, Place, Teeth, gear_set }
import ./props { Rope }
import ./scene { Scene }
import ./setup { Setup }
import ./winch { Winch, drum_radius, gear_outline, gear_radius }

// The spares are drawn smaller, so that they fit on their rack.
const spare_scale = 0.5

// `count_y` is how far below the center the gear's tooth count is written.
data Spot { center: Point, scale: F64 = 1.0, degrees: F64 = 0.0, metal: Literal, count_y: F64 }

fn loose_spot(teeth: Teeth, center: Point, metal: Literal) -> Spot {
  Spot { center, scale: spare_scale, metal, count_y: -gear_radius(teeth) * spare_scale - 8.0 }
}

fn mounted_spot(winch: Winch, mount: Mount) -> Spot {
  rim = gear_radius(winch.gearbox.teeth(mount)) + 8.0
  Spot {
    center: winch.axle(mount),
    degrees: winch.degrees(mount),
    metal: if mount is :crank | :second { "first-pair" } else { "second-pair" },
    count_y: match mount {
      :crank | :second => -rim
      :third => rim
      :drum => max(rim, drum_radius + 13.0)
    },
  }
}

fn spot(winch: Winch, place: Place) -> Spot {
  if Mount.all.get(place) is some(mount) { return mounted_spot(winch, mount) }
  peg = point(80.0 + F64(place - Mount.all.size) * 100.0, floor_y - 66.0)
  loose_spot(winch.gearbox.gears[place], peg, "spare")
}

fn Spot.is_near(self, at: Point, teeth: Teeth) -> Bool {
  is_on_count = (at - @center - point(0.0, @count_y)).length() <= 14.0
  is_on_count or (at - @center).length() <= max(gear_radius(teeth) * @scale + 4.0, 26.0)
}

// The gear that's drawn in front at this point of the figure. Asking the browser gives the very one
// that it outlines under the mouse, down to the gaps between the teeth.
fn teeth_drawn_at(aim: Aim) -> Teeth? {
  gear = try aim.front_most(".swappable .gear")
  Teeth.of(try (try gear.get_attribute("data-teeth")).to_int())
}

// Where no gear is drawn, this finds the smallest that's near, which is the hardest to hit.
fn place_at(winch: Winch, aim: Aim) -> Place? {
  if teeth_drawn_at(aim) is some(teeth) { return winch.gearbox.place_of(teeth) }
  for teeth in gear_set {
    place = winch.gearbox.place_of(teeth)
    if spot(winch, place).is_near(aim.at, teeth) { return place }
  }

  none
}

// The pair with the smaller gear on the middle axle goes in front, so that neither mesh is hidden.
fn back_to_front(winch: Winch) -> List<Place> {
  is_second_pair_in_front = winch.gearbox.teeth(:third) < winch.gearbox.teeth(:second)
  if is_second_pair_in_front { [0, 1, 2, 3, 4, 5, 6, 7] } else { [2, 3, 0, 1, 4, 5, 6, 7] }
}

// The axles are held by posts that reach to `fixed_y`.
pub view Gears(winch: Winch, fixed_y: F64, has_spares: Bool = false, picked: Place? = none) {
  live places = back_to_front(winch).filter(place => has_spares or place < Mount.all.size)

  for mount in [Mount.crank, Mount.second, Mount.drum] {
    <path class="post" d="M {winch.axle(mount).svg()} V {fixed_y} m -14 0 h 28"/>
  }
  for place in @places key (place, winch.gearbox.gears[place]) {
    <Gear teeth={winch.gearbox.gears[place]} spot={spot(winch, place)} is_picked={picked == place}/>
  }
  <g class="drum" transform="translate({winch.drum.svg()}) rotate({winch.degrees(:drum)})">
    <path d="M {-drum_radius} 0 H {drum_radius} M 0 {-drum_radius} V {drum_radius}"/>
    <circle r={drum_radius - 3.0}/>
    <Rope path="M {drum_radius} 0 a {drum_radius} {drum_radius} 0 1 1 0 -0.1"/>
  </g>
  <path class="crank" d="M {winch.axle(:crank).svg()} L {winch.handle().svg()}"/>
}

view Gear(teeth: Teeth, spot: Spot, is_picked: Bool = false) {
  live outline = gear_outline(teeth)
  live radius = gear_radius(teeth)

  <g
    class="gear {spot.metal}"
    class.picked={is_picked}
    data-teeth="{teeth}"
    style.translate="{spot.center.x}px {spot.center.y}px"
  >
    <g transform="rotate({spot.degrees.round_to(2)}) scale({spot.scale})">
      <path class="teeth" d={@outline}/>
      for hole in 0..5 {
        <circle
          class="hole"
          cx={@radius * 0.52}
          r={@radius * 0.26 - 3.0}
          transform="rotate({hole * 72})"
        />
      }
      <circle class="iron" r="5"/>
    </g>
    <g transform="translate(0 {spot.count_y})">
      <rect class="count" x="-15" y="-10" width="30" height="20" rx="10"/>
      <text y="5">"{teeth}"</text>
    </g>
  </g>
}

fn swap(one: Place, other: Place) {
  bench.refit(Setup { ..bench.setup, gearbox: bench.setup.gearbox.swapped(one, other) })
}

// A click that slips less than this hasn't carried its gear onto the one behind.
const click_slack = 4.0

// Two gears are swapped by dragging one onto the other, or by tapping each in turn.
pub view Picture() {
  var held: Place? = none
  var taken_at = point(0.0, 0.0)
  var carried_to: Point? = none

  live lifted = centimetres(bench.shop.height(:gears))
  live winch = Winch { gearbox: bench.setup.gearbox, drum: point(506.0, 124.0), wound: @lifted }
  live ring = point(@winch.drum.x + drum_radius, resting_ring_y - @lifted)
  live counts = bench.setup.gearbox.gears

  fn take_gear(aim: Aim) {
    @held = place_at(@winch, aim)
    @taken_at = aim.at
  }

  fn has_left_gear(aim: Aim) -> Bool {
    (aim.at - @taken_at).length() > click_slack and place_at(@winch, aim) != @held
  }

  fn carry(aim: Aim) {
    if @held is not none and (@carried_to is not none or has_left_gear(aim)) {
      @carried_to = aim.at
    }
  }

  fn put_down(aim: Aim?) {
    was_carried = @carried_to.take() is not none
    earlier = bench.picked_gear
    bench.pick_gear(none)
    place = @held.take() else return
    end = aim else return
    if was_carried {
      swap(place, place_at(@winch, end) else return)
    } else if earlier is some(other) {
      swap(place, other)
    } else {
      bench.pick_gear(place)
    }
  }

  <Scene
    figure={:gears}
    label="A winch, in which {@counts[0]} teeth drive {@counts[1]}, and then {@counts[2]} drive {@counts[3]}."
    hand={@winch.handle()}
    ring={@ring}
    track={@winch.track()}
    can_drag={aim => place_at(@winch, aim) is not none}
    on.press={take_gear(value)}
    on.drag={carry(value)}
    on.release={put_down(value)}
  >
    <rect class="rack" x="24" y={floor_y - 152.0} width="412" height="142" rx="10"/>
    <text class="rack-title" x="38" y={floor_y - 133.0}>
      if bench.picked_gear is none { "Spare gears" } else { "Now pick the gear to swap it with" }
    </text>
    <g class="swappable">
      <Gears winch={@winch} fixed_y={14.0} has_spares={true} picked={@held else bench.picked_gear}/>
    </g>
    <Rope path="M {@ring.svg()} V {@winch.drum.y}"/>
    if @carried_to is some(center) and @held is some(place) {
      <Gear teeth={@counts[place]} spot={loose_spot(@counts[place], center, "carried")}/>
    }
  </Scene>
}

pub view Control() {
  <div class="mounts">
    for mount in Mount.all {
      <label>
        {mount.title}
        <select
          name={mount.name}
          value={bench.setup.gearbox.teeth(mount)}
          on.change={swap(Int(mount), bench.setup.gearbox.place_of(value))}
        >
          for teeth in gear_set { <option value="{teeth}">"{teeth}"</option> }
        </select>
      </label>
    }
  </div>
}

pub view Sum() {
  live gearbox = bench.setup.gearbox

  <Formula ratio={@gearbox.train().ratio()}>
    <Stacked top="{@gearbox.teeth(:second)}" bottom="{@gearbox.teeth(:crank)}"/>
    <span>"×"</span>
    <Stacked top="{@gearbox.teeth(:drum)}" bottom="{@gearbox.teeth(:third)}"/>
  </Formula>
}
