import test_tabs { css, open_tab, wait }
import ./geometry { point }
import ./helpers {
  account_amounts, build_chain, build_largest_chain, choose, drag_along, guess, guess_and_finish,
  lifted, part, position, set_controls, set_grip, words_in,
}

with test_tabs

test "the ending keeps the score and each figure's shortest lift, until she starts over" {
  tab = open_tab("/")
  for strands in [8, 7, 6] {
    set_controls(tab, :pulleys, [("strands", strands)])
    guess(tab, :pulleys, "It will rise")
  }

  expect tab.texts(css(".score")) == ["You’ve guessed right 2 of 3 times."]
  expect tab.texts(css(".lifted")) == ["Pulleys 1.4 m × ≈257.14 N = 360 J Whole hand"]

  set_controls(tab, :lever, [("pivot", 39)])
  guess(tab, :lever, "It will rise")
  tab.click("Start over")
  tab.click("Yes, start over")
  wait(1s)
  expect tab.texts(css(".score")) == ["You haven’t made a guess yet."]
  expect tab.count(css(".lifted")) == 0 and lifted(tab, :lever) == 0.0
  expect tab.value(part(:pulleys, "[name=strands]")) == "2"
}

test "a pull that's only a little shorter takes the record" {
  tab = open_tab("/")
  set_controls(tab, :gears, [("crank", 10)])
  guess(tab, :gears, "It will rise")
  expect tab.texts(css(".lifted")) == ["Gears 1.44 m × 250 N = 360 J Whole hand"]

  // The ratio goes from 36/5 to 20/3, and both are nearest to 7.
  set_controls(tab, :gears, [("second", 20), ("third", 12), ("drum", 40)])
  guess(tab, :gears, "It will stay")
  expect tab.texts(css(".lifted")) == ["Gears ≈1.333 m × 270 N = 360 J Whole hand"]
}

test "a chain's record that isn't her shortest pull says why" {
  tab = open_tab("/")
  set_grip(tab, :whole_hand)
  guess(tab, :chain, "It will rise")
  expect tab.texts(css(".lifted b")) == ["2.88 m"]

  set_grip(tab, :one_finger)
  build_largest_chain(tab)
  guess(tab, :chain, "It will rise")
  expect tab.texts(css(".lifted :is(b, small)")) == ["249.6 m", "One finger"]
  expect tab.texts(css("#ending h3"))
    == ["Your shortest pulls, with the weakest grip that lifted it", "Your jobs"]
}

test "rounded work is marked in a record, but not in the account" {
  tab = open_tab("/")
  build_largest_chain(tab)
  guess_and_finish(tab, "It will rise")
  expect tab.texts(css(".lifted")) == ["Chain 249.6 m × 6.3 N = ≈1,572.5 J One finger"]
  expect account_amounts(tab, :chain) == "1,572.5 J | 360 J | 449.3 J | 691.2 J | 72 J"
}

test "a record's link brings its figure to the top of the window, just as she left it" {
  tab = open_tab("/")
  set_controls(tab, :gears, [("crank", 10)])
  guess(tab, :gears, "It will rise")
  set_controls(tab, :gears, [("pull", 50)])
  tab.hover("Start over")
  expect tab.bounding_box(css("#gears")).y < -800.0

  tab.click(css("#ending a", text: "Gears"))
  expect tab.bounding_box(css("#gears")).y.is_near(0.0, 1.0)
  expect lifted(tab, :gears) == 10.0 and words_in(tab, :gears, ".question h3") == "It rises!"
  expect words_in(tab, :gears, ".equation")
    == "180 J put in = 180 J delivered + 0 J lost to friction"
}

test "a job stays open when it stops short, and is done as of a wrong guess that gets there" {
  tab = open_tab("/")
  choose(tab, "Onto the trolley")
  guess(tab, :chain, "It will stop short")
  wait(4s)
  expect tab.texts(css(".jobs li"))[0] == "Onto the trolley Open"

  build_chain(tab, [20, 30, 15, 40], 3, 21)
  expect tab.texts(css(".jobs li"))[0] == "Onto the trolley Open"
  guess(tab, :chain, "It will stop short")
  expect tab.texts(css(".settled")) == ["Onto the trolley Done, with an efficiency of 100%"]
}

test "a job keeps its best efficiency, and sets no record for the chain" {
  tab = open_tab("/")
  choose(tab, "The concert grand")
  for (wheels, long_arm, pull, share) in [(3, 39, "14.04", "≈75.3%"), (4, 38, "13.68", "≈72.2%")] {
    set_controls(tab, :chain, [("strands", wheels), ("pivot", long_arm)])
    guess(tab, :chain, "It will get there")
    expect tab.texts(css(".explanation"))[0].contains("you pull {pull} m to lift it 0.1 m.")
    expect tab.texts(css(".efficiency b")) == [share]
  }

  expect tab.texts(css(".settled")) == ["The concert grand Done, with an efficiency of ≈75.3%"]
  expect tab.texts(css("#ending li"))[3] == "Chain Not lifted yet"
}

test "with no guess made, starting over acts at once" {
  tab = open_tab("/")
  as_opened = tab.screen()
  set_controls(tab, :lever, [("pivot", 39)])
  tab.click("Start over")
  expect tab.screen() == as_opened and tab.is_focused(css("#title"))
}

test "after a lift, starting over asks first, and declining changes nothing" {
  tab = open_tab("/")
  as_opened = tab.screen()
  set_controls(tab, :lever, [("pivot", 39)])
  guess(tab, :lever, "It will rise")
  wait(4s)
  as_lifted = tab.screen()

  tab.click("Start over")
  expect tab.texts(css(".score")) == ["You’ve guessed right 1 of 1 time."]
  tab.click("No, keep my work")
  expect tab.screen() == as_lifted

  tab.click("Start over")
  tab.click("Yes, start over")
  expect tab.screen() == as_opened
}

test "a guess whose machine has since changed still counts, and the keyboard can answer" {
  tab = open_tab("/")
  as_opened = tab.screen()
  guess(tab, :lever, "It will stay")
  set_controls(tab, :lever, [("pivot", 39)])
  as_changed = tab.screen()

  // A second press of Enter declines, so that holding the key down loses nothing.
  for key in ["escape", "enter"] {
    tab.press_in("Start over", "enter")
    expect tab.is_focused("No, keep my work")
    tab.press(key)
    expect tab.screen() == as_changed and tab.is_focused("Start over")
  }

  for key in ["enter", "tab", "enter"] { tab.press(key) }
  expect tab.screen() == as_opened and tab.is_focused(css("#title"))
}

test "after only calling a job impossible, starting over asks, and goes back to free play" {
  tab = open_tab("/")
  as_opened = tab.screen()
  choose(tab, "Rusty wheels")
  tab.click("No machine can do this")
  tab.click("Start over")
  tab.click("Yes, start over")
  expect tab.screen() == as_opened
  choose(tab, "Rusty wheels")
  expect tab.is_visible("No machine can do this")
}

test "starting over leaves no trace of anything that was tapped, set or guessed" {
  set_time_limit(120s)
  tab = open_tab("/")
  as_opened = (tab.screen(), tab.count(css("main *")))

  // These are all that can be taken hold of: the hands, the pivot, a wheel and a gear.
  var handles = Figure.all.map(figure => (figure, position(tab, figure, ".hand")))
  handles.extend([
    (:lever, point(406.0, 190.0)), (:pulleys, point(336.0, 209.0)), (:gears, point(80.0, 324.0)),
  ])
  for (figure, at) in handles {
    guess(tab, :chain, "It will rise")
    drag_along(tab, figure, [at, at + point(10.0, 0.0)])
    tab.click("Start over")
    tab.click("Yes, start over")
    expect (tab.screen(), tab.count(css("main *"))) == as_opened
  }
}
