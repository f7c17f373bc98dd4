import test_tabs { css, open_tab, wait }
import ./helpers { guess, set_controls }

with test_tabs

test "with no guess made, starting over acts at once" {
  tab = open_tab("/")
  as_opened = tab.screen()
  set_controls(tab, :lever, [("pivot", 39)])
  tab.click("Start over")
  expect tab.screen() == as_opened and tab.is_focused(css("#title"))
}

test "after a lift, starting over asks first, and declining changes nothing" {
  tab = open_tab("/")
  as_opened = tab.screen()
  set_controls(tab, :lever, [("pivot", 39)])
  guess(tab, :lever, "It will rise")
  wait(4s)
  as_lifted = tab.screen()

  tab.click("Start over")
  expect tab.texts(css(".score")) == ["You’ve guessed right 1 of 1 time."]
  tab.click("No, keep my work")
  expect tab.screen() == as_lifted

  tab.click("Start over")
  tab.click("Yes, start over")
  expect tab.screen() == as_opened
}

test "a guess whose machine has since changed still counts, and the keyboard can answer" {
  tab = open_tab("/")
  as_opened = tab.screen()
  guess(tab, :lever, "It will stay")
  set_controls(tab, :lever, [("pivot", 39)])
  as_changed = tab.screen()

  // A second press of Enter declines, so that holding the key down loses nothing.
  for key in ["escape", "enter"] {
    tab.press_in("Start over", "enter")
    expect tab.is_focused("No, keep my work")
    tab.press(key)
    expect tab.screen() == as_changed and tab.is_focused("Start over")
  }

  for key in ["enter", "tab", "enter"] { tab.press(key) }
  expect tab.screen() == as_opened and tab.is_focused(css("#title"))
}
