// Follows one pointer on a control. A finger or a pen may have landed there only to scroll or zoom
// the page, so this tells a tap or a drag from those.
import browser
import ./geometry { Point, point }

// A finger that's within this many pixels of where it landed hasn't begun to drag.
const drag_slack = 8.0

// A tap may stray this many pixels, unless the browser is stricter.
const tap_slack = 16.0

// A pen goes through the same phases as a finger.
type Phase =
  | away
  // A mouse never scrolls the page, so it drags from the moment that it's pressed.
  | mouse_dragging
  // Every finger starts here, and can go on to any of the phases below.
  | undecided
  // It landed on a page that was still coasting, so it can't go on to drag.
  | braking
  // It's scrolling or pinching, and does nothing more to the control.
  | left_to_page
  | finger_dragging
  // It has lifted near where it landed. Only the browser's click says that it really was a tap.
  | awaiting_click

pub fn is_finger(event: PointerEvent) -> Bool { event.touch or event.pen }

fn on_screen(event: PointerEvent) -> Point { point(event.client_x, event.client_y) }

// The control needs an `on.touchmove`, or the browser won't wait to hear whether it may scroll.
pub helper one_pointer() {
  var phase = Phase.away

  // These three are about the pointer that landed last.
  var id = 0
  var landed_at = point(0.0, 0.0)
  pub var travel = point(0.0, 0.0)

  pub live is_down = @phase is not :away | :awaiting_click
  pub live is_undecided = @phase == :undecided
  pub live is_dragging = @phase is :mouse_dragging | :finger_dragging
  pub live may_drag = @is_undecided and @travel.length() > drag_slack

  pub fn is_following(event: PointerEvent) -> Bool { @is_down and event.id == @id }

  pub fn land(event: PointerEvent) {
    @phase = if is_finger(event) { :undecided } else { :mouse_dragging }
    @id = event.id
    @landed_at = on_screen(event)
    @travel = point(0.0, 0.0)
  }

  pub fn move(event: PointerEvent) { @travel = on_screen(event) - @landed_at }
  pub fn begin_drag() { @phase = :finger_dragging }
  pub fn leave_to_page() { @phase = :left_to_page }
  pub fn forget() { @phase = :away }

  pub fn lift() {
    may_tap = @phase is :undecided | :braking and @travel.length() <= tap_slack
    @phase = if may_tap { :awaiting_click } else { :away }
  }

  // Returns whether the click completes a finger's tap.
  pub fn hear_click() -> Bool {
    if @phase != :awaiting_click { return false }
    forget()
    true
  }

  fn hear_touch(event: TouchEvent) {
    if @is_dragging { return }
    if event.touches.size > 1 {
      leave_to_page()
    } else if not event.cancelable {
      // The browser won't let a page hold on to a touch that began during a scroll.
      @phase = :braking
    }
  }

  // A finger's own touchstart comes just after its pointerdown, and a second's can be anywhere.
  task listen {
    run while @phase is :undecided | :braking | :finger_dragging

    document.on_touchstart(event => hear_touch(event))
    document.on_touchmove(event => if @is_dragging { event.prevent_default() }, passive: false)
  }
}
