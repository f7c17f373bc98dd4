// Follows a finger or a pen, which may have landed on a control only to scroll the page.
import ./geometry { Point, point }

// A finger that's within this many pixels of where it landed hasn't begun to drag.
const drag_slack = 8.0

type Phase = away | undecided | dragging

pub fn on_screen(event: PointerEvent) -> Point { point(event.client_x, event.client_y) }

pub helper one_finger() {
  var phase = Phase.away
  var id = 0
  var landed_at = point(0.0, 0.0)
  pub var travel = point(0.0, 0.0)

  pub live is_dragging = @phase == :dragging
  pub live may_drag = @phase == :undecided and @travel.length() > drag_slack

  pub fn land(event: PointerEvent) {
    if @is_dragging { return }
    @phase = :undecided
    @id = event.id
    @landed_at = on_screen(event)
    @travel = point(0.0, 0.0)
  }

  // Returns false if it's another pointer that has moved.
  pub fn follow(event: PointerEvent) -> Bool {
    if event.id != @id { return false }
    @travel = on_screen(event) - @landed_at
    true
  }

  pub fn begin_drag() { @phase = :dragging }
  pub fn leave_to_page() { @phase = :away }

  pub fn lift(event: PointerEvent) {
    if event.id == @id { @phase = :away }
  }
}
