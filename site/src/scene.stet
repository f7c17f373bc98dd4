// The frame of a figure's picture: the room, with a machine between the hand and the piano.
import ./aim { Aim }
import ./bench
import ./geometry { Point, floor_y, point, room_height, room_width }
import ./gesture { gestures }
import ./props { Hand, Notes, Piano, Room }
import ./setup { Figure }
import ./track { Track }
import ./travel { full_height }
import ./verdict { distance_lifted, distance_pulled, hand_force }
import ./work { Pull, pull_by_hand, pull_on_piano }

fn nowhere(_: Aim) -> Bool { false }

// `top` crops the room, for a closer view. The handlers follow one pointer, unless it's on the
// hand. `on.release` is given none if the gesture was interrupted.
//
// A finger or a pen may only be scrolling or zooming, so the handlers hear nothing of it until it
// has tapped, or has begun a drag from a point where `can_drag`. From anywhere else, it scrolls.
pub view Scene(
  figure: Figure,
  label: Str,
  hand: Point,
  ring: Point,
  track: Track = :down,
  width: F64 = room_width,
  top: F64 = 0.0,
  can_drag: later nonblocking fn(Aim) -> Bool = nowhere,
  children: view(),
  on.press: Aim,
  on.drag: Aim,
  on.release: Aim?,
) {
  live gesture = gestures(
    figure,
    track,
    width,
    top,
    can_drag,
    on.press: on.press(value),
    on.drag: on.drag(value),
    on.release: on.release(value),
  )

  live rig = bench.setup.rig(figure)
  live height = bench.shop.height(figure)
  live is_straining = bench.shop.trial(figure).guess is not none and not @rig.lifts()

  <div role="presentation" on.click={@gesture.click()}>
    <svg
      class="scene"
      viewBox="0 {top} {width} {room_height - top}"
      role="img"
      aria-label={label}
      on.pointerdown={@gesture.press(event)}
      on.pointermove={@gesture.move(event)}
      on.pointerup={@gesture.lift(event)}
      on.pointercancel={@gesture.cancel(event)}
      on.touchmove={if @gesture.may_become_drag { event.prevent_default() }}
    >
      <Room width={width}/>
      children()
      if @height.top > 0 {
        lift = pull_on_piano(@rig, @height)
        <Trail
          class="of-piano"
          pull={lift}
          weight={@rig.weight()}
          track={:down}
          end={point(ring.x, floor_y)}
        />
        <text class="caption floor-note ranged-right" x={ring.x + 60.0} y={floor_y + 19.0}>
          "Lifted {distance_lifted(@rig, @height)}"
        </text>

        pull = pull_by_hand(@rig, @height)
        <Trail class="of-hand" pull={pull} weight={@rig.weight()} track={track} end={hand}/>
        <text class="caption floor-note" x="126" y={floor_y + 19.0}>
          "Pulled {distance_pulled(@rig, @height)}"
        </text>
      }
      <Piano ring={ring} weight={@rig.weight()}/>
      if @height.equals(full_height(@rig)) { <Notes ring={ring}/> }
      <Hand
        at={hand}
        grip={@rig.grip}
        force={hand_force(@rig, @height).text()}
        is_straining={@is_straining}
      />
    </svg>
  </div>
}

// The strip that a pull has swept out. It's as wide as the force, so its area is the work.
view Trail(pull: Pull, weight: Int, track: Track, end: Point, ...path) {
  // At this scale, the strip under the piano is as wide as the piano.
  live width_per_newton = 130.0 / F64(weight)

  <path
    class="trail"
    d={track.trail(end, pull.distance.to_float() * 100.0)}
    stroke-width={(pull.force.to_float() * @width_per_newton).round_to(2)}
    ...
  />
}
