// Steps and questions that the page tests share. Each is about one figure.
import test_tabs { BoundingBox, BrowserTab, css, open_blank_tab, open_tab, role }
import ./geometry { Point, point, resting_ring_y }
import ./machines { Mount }
import ./rig { Grip }
import ./setup { Figure }

pub fn open_on_phone() -> BrowserTab {
  tab = open_blank_tab()
  tab.add_touch_screen()
  tab.resize(375, 740)
  tab.visit("/")
  tab
}

// This lever's ratio is 13, so the whole pull is 260 cm.
pub fn open_with_long_lever() -> BrowserTab {
  tab = open_tab("/")
  set_controls(tab, :lever, [("pivot", 39)])
  tab
}

pub fn part(figure: Figure, selector: Str) -> Text { css("#{figure.name} {selector}") }

pub fn guess(tab: BrowserTab, figure: Figure, words: Str) {
  tab.click(css("#{figure.name} button", text: words))
}

pub fn words_in(tab: BrowserTab, figure: Figure, selector: Str) -> Text {
  tab.texts(part(figure, selector)).join(" | ")
}

// These four read the work put in, the work delivered, and then each loss.
pub fn account_amounts(tab: BrowserTab, figure: Figure) -> Text { words_in(tab, figure, ".term b") }

pub fn account_shares(tab: BrowserTab, figure: Figure) -> Text {
  words_in(tab, figure, ".term .share")
}

pub fn diagram_amounts(tab: BrowserTab) -> Text {
  words_in(tab, :chain, ".diagram :is(.inside, .captions span:first-child)")
}

pub fn diagram_shares(tab: BrowserTab) -> Text { words_in(tab, :chain, ".diagram .share") }

// Reads where something is drawn from its transform, which begins "translate(X Y)".
pub fn position(tab: BrowserTab, figure: Figure, selector: Str) -> Point {
  numbers = numbers_in(tab, figure, selector, "transform")
  point(numbers[0], numbers[1])
}

pub fn numbers_in(tab: BrowserTab, figure: Figure, selector: Str, attribute: Str) -> List<F64> {
  text = tab.attribute(part(figure, selector), attribute) else panic("the attribute is missing")
  text.replace("(", " ").replace(")", " ").words().list().filter_map(word => word.to_float())
}

// How many centimetres above the floor the piano is drawn.
pub fn lifted(tab: BrowserTab, figure: Figure) -> F64 {
  resting_ring_y - position(tab, figure, ".piano").y
}

pub fn is_within(inner: BoundingBox, outer: BoundingBox) -> Bool {
  outer.x <= inner.x
    and inner.x + inner.width <= outer.x + outer.width
    and outer.y <= inner.y
    and inner.y + inner.height <= outer.y + outer.height
}

// How many of the room's units one of the screen's pixels spans.
pub fn one_pixel(tab: BrowserTab, figure: Figure) -> F64 {
  numbers_in(tab, figure, ".scene", "viewBox")[2] / tab.bounding_box(part(figure, ".scene")).width
}

pub fn tap_at(tab: BrowserTab, figure: Figure, at: Point) {
  tab.finger_down(part(figure, ".scene"), at.x, at.y)
  tab.finger_up()
}

pub fn point_to(tab: BrowserTab, figure: Figure, at: Point) {
  tab.point_at(part(figure, ".scene"), at.x, at.y)
}

// Presses at the first place, and lets go at the last.
pub fn drag_along(tab: BrowserTab, figure: Figure, places: [Point]) {
  point_to(tab, figure, places[0])
  tab.pointer_down()
  for place in places[1..] { point_to(tab, figure, place) }
  tab.pointer_up()
}

// Sets the figure's sliders and gear menus, each by its name.
pub fn set_controls(tab: BrowserTab, figure: Figure, values: [(Str, Int)]) {
  for (name, value) in values { tab.type(part(figure, "[name={name}]"), "{value}") }
}

pub fn set_grip(tab: BrowserTab, grip: Grip) {
  tab.type(part(:chain, "[name=grip]"), "{grip.title}, {grip.strength} N")
}

// The percentages are for each mesh, wheel and pivot.
pub fn set_friction(tab: BrowserTab, gears: Int, pulleys: Int, lever: Int) {
  set_controls(tab, :chain, [
    ("friction-gears", gears),
    ("friction-pulleys", pulleys),
    ("friction-lever", lever),
  ])
}

pub fn choose(tab: BrowserTab, title: Str) { tab.click(role(:tab, title)) }

// `long_arm` is the decimetres of the lever that are on her side.
pub fn build_chain(tab: BrowserTab, gears: [Int; 4], wheels: Int, long_arm: Int) {
  for mount in Mount.all { set_controls(tab, :chain, [(mount.name, gears[Int(mount)])]) }
  set_controls(tab, :chain, [("strands", wheels), ("pivot", long_arm)])
}

// This chain's ratio is 18/5 × 4 × 13, and friction adds 20%, 40% and 5% at its three stages.
pub fn build_rough_chain(tab: BrowserTab) {
  build_chain(tab, [20, 30, 15, 36], 4, 39)
  set_friction(tab, 10, 10, 5)
}

// This chain's ratio is 12 × 8 × 13, with all the friction that the sliders allow.
pub fn build_largest_chain(tab: BrowserTab) {
  build_chain(tab, [10, 40, 12, 36], 8, 39)
  set_friction(tab, 20, 20, 20)
}

// Guesses in the chain, and takes the pull straight to its end.
pub fn guess_and_finish(tab: BrowserTab, words: Str) {
  guess(tab, :chain, words)
  set_controls(tab, :chain, [("pull", 100)])
}

// With every piano halfway up, any change to a machine, a pull or an answer shows on the screen.
pub fn half_lift_every_piano(tab: BrowserTab) {
  build_chain(tab, [10, 30, 15, 36], 8, 39)
  for figure in Figure.all[1..] {
    guess(tab, figure, "It will rise")
    set_controls(tab, figure, [("pull", 50)])
  }
}

// The rope's path has one arc for each wheel that it goes around.
pub fn wheels_wrapped(tab: BrowserTab, figure: Figure) -> Int {
  path = tab.attribute(part(figure, ".scene > .twist"), "d") else panic("the rope has no path")
  path.bytes.count(letter => letter == 'A')
}
