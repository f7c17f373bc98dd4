import test_tabs { css, open_tab, wait }
import ./helpers {
  account_amounts, build_largest_chain, drag_along, guess, guess_and_finish, lifted, part, position,
  set_controls, set_grip, words_in,
}
import ./workshop { Figure }

with test_tabs

test "a bare hand can't lift the piano, and the page says by how much" {
  tab = open_tab("/")
  expect words_in(tab, :bare, "h3") == "Will the piano rise?"
  guess(tab, :bare, "It will rise")
  expect words_in(tab, :bare, "h3") == "It stays put."
  expect words_in(tab, :bare, ".badge") == "Not what you guessed"
  expect words_in(tab, :bare, ".explanation")
    == "Your 300 N reaches the piano as 300 N, which is 1,500 N short of its weight. "
      + "Nothing is multiplying your force. You need a machine."
  expect tab.is_focused(part(:bare, ".question"))
}

test "the ending keeps the score and each figure's shortest lift, until she starts over" {
  tab = open_tab("/")
  for strands in [8, 7, 6] {
    set_controls(tab, :pulleys, [("strands", strands)])
    guess(tab, :pulleys, "It will rise")
  }

  expect tab.texts(css(".score")) == ["You’ve guessed right 2 of 3 times."]
  expect tab.texts(css(".lifted")) == ["Pulleys 1.4 m × ≈257.14 N = 360 J Whole hand"]

  set_controls(tab, :lever, [("pivot", 39)])
  guess(tab, :lever, "It will rise")
  tab.click("Start over")
  tab.click("Yes, start over")
  wait(1s)
  expect tab.texts(css(".score")) == ["You haven’t made a guess yet."]
  expect tab.count(css(".lifted")) == 0 and lifted(tab, :lever) == 0.0
  expect tab.value(part(:pulleys, "[name=strands]")) == "2"
}

test "starting over leaves no trace of anything that was tapped, set or guessed" {
  set_time_limit(120s)
  tab = open_tab("/")
  as_opened = (tab.screen(), tab.count(css("main *")))

  // These are all that can be taken hold of: the hands, the pivot, a wheel and a gear.
  var handles = Figure.all.map(figure => (figure, position(tab, figure, ".hand")))
  handles.extend([
    (:lever, point(406.0, 190.0)), (:pulleys, point(336.0, 209.0)), (:gears, point(80.0, 324.0)),
  ])
  for (figure, at) in handles {
    guess(tab, :chain, "It will rise")
    drag_along(tab, figure, [at, at + point(10.0, 0.0)])
    tab.click("Start over")
    tab.click("Yes, start over")
    expect (tab.screen(), tab.count(css("main *"))) == as_opened
  }
}

test "a pull that's only a little shorter takes the record" {
  tab = open_tab("/")
  set_controls(tab, :gears, [("crank", 10)])
  guess(tab, :gears, "It will rise")
  expect tab.texts(css(".lifted")) == ["Gears 1.44 m × 250 N = 360 J Whole hand"]

  // The ratio goes from 36/5 to 20/3, and both are nearest to 7.
  set_controls(tab, :gears, [("second", 20), ("third", 12), ("drum", 40)])
  guess(tab, :gears, "It will stay")
  expect tab.texts(css(".lifted")) == ["Gears ≈1.333 m × 270 N = 360 J Whole hand"]
}

test "a chain's record that isn't her shortest pull says why" {
  tab = open_tab("/")
  set_grip(tab, :whole_hand)
  guess(tab, :chain, "It will rise")
  expect tab.texts(css(".lifted b")) == ["2.88 m"]

  set_grip(tab, :one_finger)
  build_largest_chain(tab)
  guess(tab, :chain, "It will rise")
  expect tab.texts(css(".lifted :is(b, small)")) == ["249.6 m", "One finger"]
  expect tab.texts(css("#ending h3"))
    == ["Your shortest pulls, with the weakest grip that lifted it", "Your jobs"]
}

test "two pianos can be on their way up at once" {
  tab = open_tab("/")
  set_controls(tab, :lever, [("pivot", 39)])
  set_controls(tab, :pulleys, [("strands", 8)])
  guess(tab, :lever, "It will rise")
  wait(1s)
  guess(tab, :pulleys, "It will rise")
  wait(4s)
  expect lifted(tab, :lever) == 20.0 and lifted(tab, :pulleys) == 20.0
}

test "a piano keeps rising while another figure is held or changed" {
  tab = open_tab("/")
  set_controls(tab, :chain, [("pivot", 39), ("strands", 8)])
  guess(tab, :lever, "It will rise")
  guess(tab, :pulleys, "It will rise")
  wait(1s)
  set_controls(tab, :pulleys, [("pull", 10), ("strands", 7)])
  wait(3s)
  expect lifted(tab, :lever) == 20.0 and lifted(tab, :pulleys) == 0.0
}

test "the longest, roughest chain fits on a phone" {
  tab = open_tab("/")
  tab.resize(360, 740)
  build_largest_chain(tab)
  guess_and_finish(tab, "It will rise")
  expect account_amounts(tab, :chain) == "1,572.5 J | 360 J | 449.3 J | 691.2 J | 72 J"
  expect not tab.overflows_horizontally(css("html"))
  expect not tab.overflows_horizontally(part(:chain, ".sheet"))
  table = tab.bounding_box(css("table"))
  expect table.x + table.width < 360.0 - 12.0
}

test "nothing that's clicked or typed breaks the page" {
  set_time_limit(120s)
  tab = open_tab("/")
  tab.run_random_steps(150)
}

test "the shortest pulls have enough digits to multiply out" {
  tab = open_tab("/")
  set_controls(tab, :gears, [("crank", 40), ("second", 10), ("third", 36), ("drum", 12)])
  guess(tab, :gears, "It will stay")
  expect words_in(tab, :gears, "figcaption .of-hand")
    == "The pull that it takes 21,600 N × ≈0.01667 m = 360 J"

  set_controls(tab, :chain, [("strands", 1), ("pivot", 14)])
  guess(tab, :chain, "It will stay")
  expect tab.texts(part(:chain, "td"))[..8] == [
    "Hand on crank", "≈54,722.3 N", "≈0.008333 m", "≈456 J",
    "Gears on pulleys", "3,931.2 N", "0.1 m", "≈393.1 J",
  ]
}

test "rounded work is marked in a record, but not in the account" {
  tab = open_tab("/")
  build_largest_chain(tab)
  guess_and_finish(tab, "It will rise")
  expect tab.texts(css(".lifted")) == ["Chain 249.6 m × 6.3 N = ≈1,572.5 J One finger"]
  expect account_amounts(tab, :chain) == "1,572.5 J | 360 J | 449.3 J | 691.2 J | 72 J"
}
