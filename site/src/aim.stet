// Where a pointer is in a figure's picture, and what's drawn there.
import browser
import ./geometry { Point, point }

// `at` is in the room's units. The pixels are from the picture's corner, so they scroll with it.
pub type Aim { pub readonly at: Point, pixels: Point, picture: Element? }

// No pointer has landed yet.
pub fn Aim.nowhere() -> Aim { Aim { at: point(0.0, 0.0), pixels: point(0.0, 0.0), picture: none } }

// The event's handler is on the picture, which shows `width` of the room's units, from `top` down.
pub fn Aim.of_event(event: PointerEvent, width: F64, top: F64) -> Aim {
  pixels = point(event.x, event.y)
  Aim {
    at: pixels * (width / max(event.width, 1.0)) + point(0.0, top),
    pixels,
    picture: browser.event_of(event.handle)?.current_target?.as<Element>(),
  }
}

// The part that's drawn in front here, of those that match the selector.
pub fn Aim.front_most(self, selector: Str) -> Element? {
  picture = try @picture
  frame = picture.get_bounding_client_rect()
  for shape in document.elements_from_point(frame.x + @pixels.x, frame.y + @pixels.y) {
    if shape.closest(selector) is some(part) { return part }
  }

  none
}
