// Follows a finger or a pen, which may have landed on a control only to scroll or zoom the page.
import browser
import ./geometry { Point, point }

// A finger that's within this many pixels of where it landed hasn't begun to drag.
const drag_slack = 8.0

// A tap may stray this many pixels, unless the browser is stricter.
const tap_slack = 16.0

// A finger that's `braking` landed on a page that was still coasting.
type Phase = away | undecided | braking | dragging

fn on_screen(event: PointerEvent) -> Point { point(event.client_x, event.client_y) }

// The control needs an `on.touchmove`, or the browser won't wait to hear whether it may scroll.
pub helper one_finger() {
  var phase = Phase.away
  var id = 0
  var landed_at = point(0.0, 0.0)
  pub var travel = point(0.0, 0.0)

  pub live is_undecided = @phase == :undecided
  pub live is_dragging = @phase == :dragging
  pub live may_drag = @is_undecided and @travel.length() > drag_slack

  // Only the browser's click, once the finger has lifted, says that it really was a tap.
  pub live may_tap = @phase is :undecided | :braking and @travel.length() <= tap_slack

  pub fn land(event: PointerEvent) {
    if @is_dragging { return }
    @phase = :undecided
    @id = event.id
    @landed_at = on_screen(event)
    @travel = point(0.0, 0.0)
  }

  // Returns false if it's another pointer that has moved.
  pub fn follow(event: PointerEvent) -> Bool {
    if event.id != @id { return false }
    @travel = on_screen(event) - @landed_at
    true
  }

  pub fn begin_drag() { @phase = :dragging }
  pub fn leave_to_page() { @phase = :away }

  pub fn lift(event: PointerEvent) {
    if event.id == @id { @phase = :away }
  }

  fn hear_touch(event: TouchEvent) {
    if @is_dragging { return }
    if event.touches.size > 1 {
      leave_to_page()
    } else if not event.cancelable {
      // The browser won't let a page hold on to a touch that began during a scroll.
      @phase = :braking
    }
  }

  // A finger's own touchstart comes just after its pointerdown, and a second's can be anywhere.
  task listen {
    run while @phase != :away

    document.on_touchstart(event => hear_touch(event))
    document.on_touchmove(event => if @is_dragging { event.prevent_default() }, passive: false)
  }
}
