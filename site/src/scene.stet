// The frame of a figure's picture: the room, with a machine between the hand and the piano.
import ./bench
import ./geometry { Point, point, room_height, room_width }
import ./props { Hand, Piano, Room }
import ./workshop { Figure }

// `top` crops the room, for a closer view. The handlers follow one pointer, in the room's units.
// `on.release` is given none if the gesture was interrupted. `is_holding` says that the pointer has
// hold of a part of the machine, and otherwise a finger scrolls the page.
pub view Scene(
  figure: Figure,
  label: Str,
  hand: Point,
  ring: Point,
  width: F64 = room_width,
  top: F64 = 0.0,
  is_holding: Bool = false,
  children: view(),
  on.press: Point,
  on.drag: Point,
  on.release: Point?,
) {
  var pointer: Int? = none

  live rig = bench.setup.rig(figure)
  live trial = bench.shop.trial(figure)
  live is_straining = @trial.guess is not none and not @rig.lifts()

  fn locate(event: PointerEvent) -> Point {
    point(event.x, event.y) * (width / max(event.width, 1.0)) + point(0.0, top)
  }

  fn press(event: PointerEvent) {
    if event.button != 0 or (@pointer is some(id) and id != event.id) { return }
    @pointer = event.id
    on.press(locate(event))
  }

  fn follow(event: PointerEvent) {
    if @pointer == event.id { on.drag(locate(event)) }
  }

  fn let_go(event: PointerEvent, at: Point?) {
    if @pointer != event.id { return }
    @pointer = none
    on.release(at)
  }

  <svg
    class="scene"
    viewBox="0 {top} {width} {room_height - top}"
    role="img"
    aria-label={label}
    on.pointerdown={press(event)}
    on.pointermove={follow(event)}
    on.pointerup={let_go(event, locate(event))}
    on.pointercancel={let_go(event, none)}
    on.touchmove={if is_holding { event.prevent_default() }}
  >
    <Room width={width}/>
    children()
    <Piano ring={ring}/>
    <Hand at={hand} grip={@rig.grip} is_straining={@is_straining}/>
  </svg>
}
