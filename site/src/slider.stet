// A slider that a finger can scroll or zoom the page from.
//
// The browser's own slider is set as soon as a finger lands on it, so slider.css keeps pointers
// away from its track and thumb. The browser still sets it for the mouse, the keys and a tap.
import ./pointer { is_finger, one_pointer }

// The thumb's middle stops half of this short of each end.
const thumb_width = 16.0

pub view Slider(
  setting: Int,
  lowest: Int,
  highest: Int,
  is_locked: Bool = false,
  on.slide: Int,
  ...input,
) {
  var under_finger = 0

  // The mouse has taken the thumb and not moved yet, so the thumb mustn't jump to it.
  var is_resting_on_thumb = false

  live finger = one_pointer()

  fn pixels_per_step(event: PointerEvent) -> F64 {
    (event.width - thumb_width) / F64(highest - lowest)
  }

  // The setting that would put the thumb's middle under the pointer, before it's rounded.
  fn locate(event: PointerEvent) -> F64 {
    F64(lowest) + (event.x - thumb_width / 2.0) / pixels_per_step(event)
  }

  fn press(event: PointerEvent) {
    if is_locked { return }
    if is_finger(event) and not @finger.is_dragging { @finger.land(event) }
    from_thumb = (locate(event) - F64(setting)) * pixels_per_step(event)
    @is_resting_on_thumb = not event.touch and from_thumb.abs() <= thumb_width / 2.0
  }

  fn follow(event: PointerEvent) {
    @is_resting_on_thumb = false
    if not @finger.is_following(event) { return }
    @finger.move(event)
    @under_finger = locate(event).round().to_int_clamped(lowest, highest)
  }

  fn let_go(event: PointerEvent) {
    @is_resting_on_thumb = false
    if @finger.is_following(event) { @finger.forget() }
  }

  // This waits for a touchmove, which is when the browser decides whether to scroll.
  fn drag() {
    if @finger.may_drag {
      is_sideways = @finger.travel.x.abs() > @finger.travel.y.abs()
      if is_sideways { @finger.begin_drag() } else { @finger.leave_to_page() }
    }

    if @finger.is_dragging { on.slide(@under_finger) }
  }

  <input
    type="range"
    min={lowest}
    max={highest}
    disabled={is_locked}
    value={setting}
    on.input={if not @is_resting_on_thumb { on.slide(value) }}
    on.pointerdown={press(event)}
    on.pointermove={follow(event)}
    on.pointerup={let_go(event)}
    on.pointercancel={let_go(event)}
    on.touchmove={drag()}
    ...
  />
}
