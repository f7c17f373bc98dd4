// The frame of a figure's picture: the room, with a machine between the hand and the piano.
import ./bench
import ./finger { one_finger }
import ./geometry { Point, floor_y, point, room_height, room_width }
import ./props { Hand, Notes, Piano, Room }
import ./track { Track }
import ./travel { full_height }
import ./verdict { distance_lifted, distance_pulled, hand_force }
import ./work { Pull, pull_by_hand, pull_on_piano }
import ./workshop { Figure }

fn nowhere(_: Point) -> Bool { false }

// Where a finger was lifted without having dragged anything.
data Tap { at: Point, is_on_hand: Bool }

// `top` crops the room, for a closer view. The handlers follow one pointer, in the room's units.
// `on.release` is given none if the gesture was interrupted.
//
// A finger or a pen may only be scrolling or zooming, so the handlers hear nothing of it until it
// has tapped, or has begun a drag from a point where `can_drag`. From anywhere else, it scrolls.
pub view Scene(
  figure: Figure,
  label: Str,
  hand: Point,
  ring: Point,
  track: Track = :down,
  width: F64 = room_width,
  top: F64 = 0.0,
  can_drag: later nonblocking fn(Point) -> Bool = nowhere,
  children: view(),
  on.press: Point,
  on.drag: Point,
  on.release: Point?,
) {
  var pointer: Int? = none
  var pointer_at = point(0.0, 0.0)
  var is_on_hand = false
  var is_on_part = false
  var is_holding = false
  var tap: Tap? = none

  live finger = one_finger()
  live rig = bench.setup.rig(figure)
  live height = bench.shop.height(figure)
  live is_straining = bench.shop.trial(figure).guess is not none and not @rig.lifts()

  fn locate(event: PointerEvent) -> Point {
    point(event.x, event.y) * (width / max(event.width, 1.0)) + point(0.0, top)
  }

  fn is_ignored(event: PointerEvent) -> Bool {
    event.button != 0 or (@pointer is some(id) and id != event.id)
  }

  fn take_hold(at: Point, is_hand: Bool) {
    if is_hand { bench.take_hand(figure) } else { on.press(at) }
  }

  fn press(event: PointerEvent) {
    if is_ignored(event) { return }
    @pointer = event.id
    @pointer_at = locate(event)
    @tap = none
    @is_holding = not (event.touch or event.pen)
    if @is_holding {
      take_hold(@pointer_at, @is_on_hand)
    } else {
      @finger.land(event)
      @is_on_part = @is_on_hand or can_drag(@pointer_at)
    }
  }

  fn follow(event: PointerEvent) {
    if @pointer != event.id { return }
    if @finger.follow(event) and @finger.may_drag and @is_on_part {
      @finger.begin_drag()
      @is_holding = true
      take_hold(@pointer_at, @is_on_hand)
    }

    if not @is_holding { return }
    at = locate(event)
    if @is_on_hand {
      bench.move_hand(figure, track.travel(@pointer_at, at) / 100.0)
    } else {
      on.drag(at)
    }

    @pointer_at = at
  }

  fn let_go(event: PointerEvent, at: Point?) {
    if @pointer != event.id { return }
    if @is_holding and not @is_on_hand { on.release(at) }
    if @finger.may_tap and at is not none {
      @tap = Tap { at: @pointer_at, is_on_hand: @is_on_hand }
    }

    @finger.lift(event)
    @pointer = none
    @is_on_hand = false
  }

  fn finish_tap() {
    tapped = @tap.take() else return
    take_hold(tapped.at, tapped.is_on_hand)
    if not tapped.is_on_hand { on.release(tapped.at) }
  }

  <div role="presentation" on.click={finish_tap()}>
    <svg
      class="scene"
      viewBox="0 {top} {width} {room_height - top}"
      role="img"
      aria-label={label}
      on.pointerdown={press(event)}
      on.pointermove={follow(event)}
      on.pointerup={let_go(event, locate(event))}
      on.pointercancel={let_go(event, none)}
      on.touchmove={if @finger.is_undecided and @is_on_part { event.prevent_default() }}
    >
      <Room width={width}/>
      children()
      if @height.top > 0 {
        lift = pull_on_piano(@rig, @height)
        <Trail
          class="of-piano"
          pull={lift}
          weight={@rig.weight()}
          track={:down}
          end={point(ring.x, floor_y)}
        />
        <text class="caption floor-note ranged-right" x={ring.x + 60.0} y={floor_y + 19.0}>
          "Lifted {distance_lifted(@rig, @height)}"
        </text>

        pull = pull_by_hand(@rig, @height)
        <Trail class="of-hand" pull={pull} weight={@rig.weight()} track={track} end={hand}/>
        <text class="caption floor-note" x="126" y={floor_y + 19.0}>
          "Pulled {distance_pulled(@rig, @height)}"
        </text>
      }
      <Piano ring={ring} weight={@rig.weight()}/>
      if @height.equals(full_height(@rig)) { <Notes ring={ring}/> }
      <Hand
        at={hand}
        grip={@rig.grip}
        force={hand_force(@rig, @height).text()}
        is_straining={@is_straining}
        on.pointerdown={if not is_ignored(event) { @is_on_hand = true }}
      />
    </svg>
  </div>
}

// The strip that a pull has swept out. It's as wide as the force, so its area is the work.
view Trail(pull: Pull, weight: Int, track: Track, end: Point, ...path) {
  // At this scale, the strip under the piano is as wide as the piano.
  live width_per_newton = 130.0 / F64(weight)

  <path
    class="trail"
    d={track.trail(end, pull.distance.to_float() * 100.0)}
    stroke-width={(pull.force.to_float() * @width_per_newton).round_to(2)}
    ...
  />
}
