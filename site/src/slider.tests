import test_tabs { BrowserTab, wait }
import ./helpers { guess, lifted, open_on_phone, part, set_controls, wheels_wrapped, words_in }

with test_tabs

// A slider is 24 pixels tall.
const middle_y = 12.0

fn swipe_up_from(tab: BrowserTab, slider: Str) {
  tab.finger_down(slider, 50.0, middle_y)
  top = tab.bounding_box(slider).y
  tab.finger_move(slider, 50.0, middle_y - 150.0)
  tab.finger_up()
  expect tab.bounding_box(slider).y < top - 100.0
}

test "a swipe from the wheels' slider keeps her lift, a tap sets it, and it follows a drag" {
  tab = open_on_phone()
  slider = part(:pulleys, "[name=strands]")
  set_controls(tab, :pulleys, [("strands", 8)])
  guess(tab, :pulleys, "It will rise")
  wait(4s)

  swipe_up_from(tab, slider)
  expect wheels_wrapped(tab, :pulleys) == 8 and tab.value(slider) == "8"
  expect lifted(tab, :pulleys) == 20.0
  expect words_in(tab, :pulleys, ".term b") == "360 J | 360 J | 0 J"
  expect words_in(tab, :pulleys, ".question h3") == "It rises!"

  tab.finger_down(slider, 50.0, middle_y)
  tab.finger_up()
  expect wheels_wrapped(tab, :pulleys) == 2
  expect words_in(tab, :pulleys, ".question h3") == "Will the piano rise?"

  tab.finger_down(slider, 50.0, middle_y)
  tab.finger_move(slider, tab.bounding_box(slider).width, middle_y)
  expect wheels_wrapped(tab, :pulleys) == 8 and tab.value(slider) == "8"
  tab.finger_up()
  expect wheels_wrapped(tab, :pulleys) == 8
}

test "a swipe leaves the sliders for the pivot, the pull and the friction as they are" {
  tab = open_on_phone()
  set_controls(tab, :lever, [("pivot", 39)])
  guess(tab, :lever, "It will rise")
  wait(4s)
  for name in ["pivot", "pull"] { swipe_up_from(tab, part(:lever, "[name={name}]")) }
  expect words_in(tab, :lever, ".arm") == "3.9 m | 0.3 m"
  expect tab.value(part(:lever, "[name=pull]")) == "100"
  expect words_in(tab, :lever, ".question h3") == "It rises!"

  swipe_up_from(tab, part(:chain, "[name=friction-gears]"))
  expect words_in(tab, :chain, ".frictions b") == "8% friction | 5% friction | 4% friction"
}
