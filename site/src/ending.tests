import test_tabs { css, open_tab, wait }
import ./helpers { build_chain, choose, guess, lifted, set_controls, words_in }

with test_tabs

test "with no guess made, starting over acts at once" {
  tab = open_tab("/")
  as_opened = tab.screen()
  set_controls(tab, :lever, [("pivot", 39)])
  tab.click("Start over")
  expect tab.screen() == as_opened and tab.is_focused(css("#title"))
}

test "after a lift, starting over asks first, and declining changes nothing" {
  tab = open_tab("/")
  as_opened = tab.screen()
  set_controls(tab, :lever, [("pivot", 39)])
  guess(tab, :lever, "It will rise")
  wait(4s)
  as_lifted = tab.screen()

  tab.click("Start over")
  expect tab.texts(css(".score")) == ["You’ve guessed right 1 of 1 time."]
  tab.click("No, keep my work")
  expect tab.screen() == as_lifted

  tab.click("Start over")
  tab.click("Yes, start over")
  expect tab.screen() == as_opened
}

test "a guess whose machine has since changed still counts, and the keyboard can answer" {
  tab = open_tab("/")
  as_opened = tab.screen()
  guess(tab, :lever, "It will stay")
  set_controls(tab, :lever, [("pivot", 39)])
  as_changed = tab.screen()

  // A second press of Enter declines, so that holding the key down loses nothing.
  for key in ["escape", "enter"] {
    tab.press_in("Start over", "enter")
    expect tab.is_focused("No, keep my work")
    tab.press(key)
    expect tab.screen() == as_changed and tab.is_focused("Start over")
  }

  for key in ["enter", "tab", "enter"] { tab.press(key) }
  expect tab.screen() == as_opened and tab.is_focused(css("#title"))
}

test "a job stays open when it stops short, and is done as of a wrong guess that gets there" {
  tab = open_tab("/")
  choose(tab, "Onto the trolley")
  guess(tab, :chain, "It will stop short")
  wait(4s)
  expect tab.texts(css(".jobs li"))[0] == "Onto the trolley Open"

  build_chain(tab, [20, 30, 15, 40], 3, 21)
  expect tab.texts(css(".jobs li"))[0] == "Onto the trolley Open"
  guess(tab, :chain, "It will stop short")
  expect tab.texts(css(".settled")) == ["Onto the trolley Done, with an efficiency of 100%"]
}

test "a job keeps its best efficiency, and sets no record for the chain" {
  tab = open_tab("/")
  choose(tab, "The concert grand")
  for (wheels, long_arm, pull, share) in [(3, 39, "14.04", "≈75.3%"), (4, 38, "13.68", "≈72.2%")] {
    set_controls(tab, :chain, [("strands", wheels), ("pivot", long_arm)])
    guess(tab, :chain, "It will get there")
    expect tab.texts(css(".explanation"))[0].contains("you pull {pull} m to lift it 0.1 m.")
    expect tab.texts(css(".efficiency b")) == [share]
  }

  expect tab.texts(css(".settled")) == ["The concert grand Done, with an efficiency of ≈75.3%"]
  expect tab.texts(css("#ending li"))[3] == "Chain Not lifted yet"
}

test "after only calling a job impossible, starting over asks, and goes back to free play" {
  tab = open_tab("/")
  as_opened = tab.screen()
  choose(tab, "Rusty wheels")
  tab.click("No machine can do this")
  tab.click("Start over")
  tab.click("Yes, start over")
  expect tab.screen() == as_opened
  choose(tab, "Rusty wheels")
  expect tab.is_visible("No machine can do this")
}

test "a record's link brings its figure to the top of the window, just as she left it" {
  tab = open_tab("/")
  set_controls(tab, :gears, [("crank", 10)])
  guess(tab, :gears, "It will rise")
  set_controls(tab, :gears, [("pull", 50)])
  tab.hover("Start over")
  expect tab.bounding_box(css("#gears")).y < -800.0

  tab.click(css("#ending a", text: "Gears"))
  expect tab.bounding_box(css("#gears")).y.is_near(0.0, 1.0)
  expect lifted(tab, :gears) == 10.0 and words_in(tab, :gears, ".question h3") == "It rises!"
  expect words_in(tab, :gears, ".equation")
    == "180 J put in = 180 J delivered + 0 J lost to friction"
}
