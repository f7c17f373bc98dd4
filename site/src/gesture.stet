// Turns the pointer's events in a figure's picture into moves of its hand, or of its machine.
//
// Every gesture takes hold, may drag, and lets go. Only the timing differs:
// - A mouse takes hold in `press`, drags in `move`, and lets go in `lift`.
// - A finger that drags takes hold in `move`, once it has gone far enough, and lets go in `lift`.
// - A finger that taps is only noted in `press` and `lift`. It takes hold and lets go in `click`.
import browser
import ./aim { Aim }
import ./bench
import ./pointer { is_finger, one_pointer }
import ./setup { Figure }
import ./track { Track }

// All of the picture but the hand is its machine's. A finger can drag only some of that, and
// scrolls the page from the rest.
type Target = hand | draggable | only_tappable

// What the pointer landed on. The aim is where it landed, and follows it once it drags.
data Grasp { target: Target, aim: Aim }

fn is_on_hand(event: PointerEvent) -> Bool {
  browser.event_of(event.handle)?.target?.as<Element>()?.closest(".hand") is not none
}

// The picture shows `width` of the room's units, from `top` down. The handlers are the machine's.
pub helper gestures(
  figure: Figure,
  track: Track,
  width: F64,
  top: F64,
  can_drag: later nonblocking fn(Aim) -> Bool,
  on.press: Aim,
  on.drag: Aim,
  on.release: Aim?,
) {
  var grasp = Grasp { target: :only_tappable, aim: Aim.nowhere() }

  live pointer = one_pointer()
  live is_draggable = @grasp.target != :only_tappable

  pub fn press(event: PointerEvent) {
    if event.button != 0 or (@pointer.is_down and not @pointer.is_following(event)) { return }
    @pointer.land(event)
    aim = locate(event)
    @grasp = Grasp { target: target_of(event, aim), aim }
    if @pointer.is_dragging { take_hold() }
  }

  pub fn move(event: PointerEvent) {
    if not @pointer.is_following(event) { return }
    @pointer.move(event)
    if @pointer.may_drag and @is_draggable {
      @pointer.begin_drag()
      take_hold()
    }

    if @pointer.is_dragging { drag_to(locate(event)) }
  }

  pub fn lift(event: PointerEvent) {
    if not @pointer.is_following(event) { return }
    if @pointer.is_dragging { let_go(locate(event)) }
    @pointer.lift()
  }

  pub fn cancel(event: PointerEvent) {
    if not @pointer.is_following(event) { return }
    if @pointer.is_dragging { let_go(none) }
    @pointer.forget()
  }

  pub fn click() {
    if not @pointer.hear_click() { return }
    take_hold()
    let_go(@grasp.aim)
  }

  // While this is true, the page mustn't scroll from under the finger.
  pub live may_become_drag = @pointer.is_undecided and @is_draggable

  fn locate(event: PointerEvent) -> Aim { Aim.of_event(event, width, top) }

  fn target_of(event: PointerEvent, aim: Aim) -> Target {
    if is_on_hand(event) { return :hand }
    if is_finger(event) and not can_drag(aim) { :only_tappable } else { :draggable }
  }

  fn take_hold() {
    if @grasp.target == :hand { bench.take_hand(figure) } else { on.press(@grasp.aim) }
  }

  fn drag_to(aim: Aim) {
    if @grasp.target == :hand {
      bench.move_hand(figure, track.travel(@grasp.aim.at, aim.at) / 100.0)
    } else {
      on.drag(aim)
    }

    @grasp.aim = aim
  }

  fn let_go(aim: Aim?) {
    if @grasp.target != :hand { on.release(aim) }
  }
}
