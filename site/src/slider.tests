import test_tabs { BrowserTab, css, open_tab, wait }
import ./geometry { point }
import ./helpers {
  account_amounts, choose, guess, half_lift_every_piano, lifted, open_on_phone, part, set_controls,
  wheels_wrapped, words_in,
}
import ./setup { Figure }

with test_tabs

// A slider is 24 pixels tall.
const middle_y = 12.0

fn swipe_up_from(tab: BrowserTab, slider: Str) {
  tab.finger_down(slider, 50.0, middle_y)
  top = tab.bounding_box(slider).y
  tab.finger_move(slider, 50.0, middle_y - 150.0)
  tab.finger_up()
  expect tab.bounding_box(slider).y < top - 100.0
}

test "a swipe from the wheels' slider keeps her lift, a tap sets it, and it follows a drag" {
  tab = open_on_phone()
  slider = part(:pulleys, "[name=strands]")
  set_controls(tab, :pulleys, [("strands", 8)])
  guess(tab, :pulleys, "It will rise")
  wait(4s)

  swipe_up_from(tab, slider)
  expect wheels_wrapped(tab, :pulleys) == 8 and tab.value(slider) == "8"
  expect lifted(tab, :pulleys) == 20.0
  expect account_amounts(tab, :pulleys) == "360 J | 360 J | 0 J"
  expect words_in(tab, :pulleys, ".question h3") == "It rises!"

  tab.finger_down(slider, 50.0, middle_y)
  tab.finger_up()
  expect wheels_wrapped(tab, :pulleys) == 2
  expect words_in(tab, :pulleys, ".question h3") == "Will the piano rise?"

  tab.finger_down(slider, 50.0, middle_y)
  tab.finger_move(slider, tab.bounding_box(slider).width, middle_y)
  expect wheels_wrapped(tab, :pulleys) == 8 and tab.value(slider) == "8"
  tab.finger_up()
  expect wheels_wrapped(tab, :pulleys) == 8
}

test "a swipe leaves the sliders for the pivot, the pull and the friction as they are" {
  tab = open_on_phone()
  set_controls(tab, :lever, [("pivot", 39)])
  guess(tab, :lever, "It will rise")
  wait(4s)
  for name in ["pivot", "pull"] { swipe_up_from(tab, part(:lever, "[name={name}]")) }
  expect words_in(tab, :lever, ".arm") == "3.9 m | 0.3 m"
  expect tab.value(part(:lever, "[name=pull]")) == "100"
  expect words_in(tab, :lever, ".question h3") == "It rises!"

  swipe_up_from(tab, part(:chain, "[name=friction-gears]"))
  expect words_in(tab, :chain, ".frictions b") == "8% friction | 5% friction | 4% friction"
}

// The pulls come first, since the others put a piano down.
fn every_slider(tab: BrowserTab) -> List<Text> {
  var sliders = List<Text>()
  for name in ["pull", "pivot", "strands", "friction-gears", "friction-pulleys", "friction-lever"] {
    sliders.append(
      Figure.all.map(figure => part(figure, "[name={name}]")).filter(one => tab.count(one) == 1)
    )
  }

  expect sliders.size == tab.count(css("[type=range]"))
  sliders
}

// Scrolls the slider to the middle of the screen, so that a finger has room all around it.
fn center(tab: BrowserTab, slider: Str) {
  tab.hover(slider)
  tab.scroll_by(slider, 0.0, tab.bounding_box(slider).y - 360.0)
}

test "no swipe that scrolls, and no interrupted touch, changes anything from any slider" {
  set_time_limit(240s)
  tab = open_on_phone()
  half_lift_every_piano(tab)
  before = tab.screen()
  for slider in every_slider(tab) {
    center(tab, slider)
    width = tab.bounding_box(slider).width

    // Each swipe has a share of the slider's width to start at, a sideways wobble, and a course.
    for (share, wobble, course) in [
      (0.1, 0.0, point(60.0, 80.0)), (0.5, 11.0, point(0.0, -80.0)),
      (0.9, -4.0, point(-60.0, 80.0)),
    ] {
      x = share * width
      tab.finger_down(slider, x, middle_y)
      top = tab.bounding_box(slider).y
      if wobble != 0.0 { tab.finger_move(slider, x + wobble, middle_y) }
      tab.finger_move(slider, x + course.x, middle_y + course.y)
      tab.finger_up()
      expect (tab.bounding_box(slider).y - top).abs() > 40.0
      expect tab.screen() == before
    }

    tab.finger_down(slider, 0.25 * width, middle_y)
    tab.cancel_touch()
    expect tab.screen() == before
  }
}

test "a shaky tap or a sideways drag sets any slider just as the mouse does" {
  set_time_limit(240s)
  tab = open_on_phone()
  half_lift_every_piano(tab)
  for slider in every_slider(tab) {
    center(tab, slider)
    width = tab.bounding_box(slider).width
    (start, end) = ((0.2 * width).round(), (0.8 * width).round())

    // The mouse mustn't land on the thumb, which it would take without moving it.
    tab.press_in(slider, "end")
    tab.point_at(slider, start, middle_y)
    tab.pointer_down()
    at_start = tab.screen()
    tab.point_at(slider, end, middle_y)
    tab.pointer_up()
    at_end = tab.screen()
    expect at_start != at_end

    tab.finger_down(slider, start, middle_y)
    tab.finger_move(slider, start + 3.0, middle_y - 4.0)
    tab.finger_up()
    expect tab.screen() == at_start

    // Once the drag has begun, it may wander off the slider without scrolling.
    tab.finger_down(slider, start, middle_y)
    top = tab.bounding_box(slider).y
    tab.finger_move(slider, 0.6 * width, middle_y + 10.0)
    tab.finger_move(slider, end, middle_y - 60.0)
    expect tab.screen() == at_end and tab.bounding_box(slider).y == top
    tab.finger_up()
    expect tab.screen() == at_end
  }
}

test "a finger can't move a friction that a job has locked" {
  tab = open_on_phone()
  slider = part(:chain, "[name=friction-gears]")
  choose(tab, "Rusty wheels")

  // A test can't aim at a disabled control, so this aims at the part of its label that it fills.
  label = part(:chain, ".frictions label:first-child")
  y = tab.bounding_box(slider).y - tab.bounding_box(label).y + middle_y
  tab.finger_down(label, 10.0, y)
  tab.finger_move(label, 90.0, y)
  tab.finger_up()
  expect tab.value(slider) == "2"
  choose(tab, "Free play")
  expect tab.value(slider) == "8"
}

test "the mouse takes a thumb by its edge without moving it, and the keys step it" {
  tab = open_tab("/")
  slider = part(:lever, "[name=pull]")
  set_controls(tab, :lever, [("pivot", 39)])
  guess(tab, :lever, "It will rise")
  set_controls(tab, :lever, [("pull", 50)])
  width = tab.bounding_box(slider).width
  tab.point_at(slider, width / 2.0 + 6.0, middle_y)
  tab.pointer_down()
  tab.pointer_up()
  expect tab.value(slider) == "50" and lifted(tab, :lever) == 10.0
  tab.press("left")
  expect tab.value(slider) == "49"

  tab.pointer_down()
  tab.point_at(slider, width / 2.0 - 6.0, middle_y)
  tab.point_at(slider, width + 50.0, 80.0)
  expect tab.value(slider) == "100" and lifted(tab, :lever) == 20.0
  tab.pointer_up()
}
