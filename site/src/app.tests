import test_tabs { css, open_tab, wait }
import ./helpers {
  account_amounts, build_largest_chain, guess, guess_and_finish, lifted, part, set_controls,
  words_in,
}

with test_tabs

test "a bare hand can't lift the piano, and the page says by how much" {
  tab = open_tab("/")
  expect words_in(tab, :bare, "h3") == "Will the piano rise?"
  guess(tab, :bare, "It will rise")
  expect words_in(tab, :bare, "h3") == "It stays put."
  expect words_in(tab, :bare, ".badge") == "Not what you guessed"
  expect words_in(tab, :bare, ".explanation")
    == "Your 300 N reaches the piano as 300 N, which is 1,500 N short of its weight. "
      + "Nothing is multiplying your force. You need a machine."
  expect tab.is_focused(part(:bare, ".question"))
}

test "two pianos can be on their way up at once" {
  tab = open_tab("/")
  set_controls(tab, :lever, [("pivot", 39)])
  set_controls(tab, :pulleys, [("strands", 8)])
  guess(tab, :lever, "It will rise")
  wait(1s)
  guess(tab, :pulleys, "It will rise")
  wait(4s)
  expect lifted(tab, :lever) == 20.0 and lifted(tab, :pulleys) == 20.0
}

test "a piano keeps rising while another figure is held or changed" {
  tab = open_tab("/")
  set_controls(tab, :chain, [("pivot", 39), ("strands", 8)])
  guess(tab, :lever, "It will rise")
  guess(tab, :pulleys, "It will rise")
  wait(1s)
  set_controls(tab, :pulleys, [("pull", 10), ("strands", 7)])
  wait(3s)
  expect lifted(tab, :lever) == 20.0 and lifted(tab, :pulleys) == 0.0
}

test "the longest, roughest chain fits on a phone" {
  tab = open_tab("/")
  tab.resize(360, 740)
  build_largest_chain(tab)
  guess_and_finish(tab, "It will rise")
  expect account_amounts(tab, :chain) == "1,572.5 J | 360 J | 449.3 J | 691.2 J | 72 J"
  expect not tab.overflows_horizontally(css("html"))
  expect not tab.overflows_horizontally(part(:chain, ".sheet"))
  table = tab.bounding_box(css("table"))
  expect table.x + table.width < 360.0 - 12.0
}

test "nothing that's clicked or typed breaks the page" {
  set_time_limit(120s)
  tab = open_tab("/")
  tab.run_random_steps(150)
}

test "the shortest pulls have enough digits to multiply out" {
  tab = open_tab("/")
  set_controls(tab, :gears, [("crank", 40), ("second", 10), ("third", 36), ("drum", 12)])
  guess(tab, :gears, "It will stay")
  expect words_in(tab, :gears, "figcaption .of-hand")
    == "The pull that it takes 21,600 N × ≈0.01667 m = 360 J"

  set_controls(tab, :chain, [("strands", 1), ("pivot", 14)])
  guess(tab, :chain, "It will stay")
  expect tab.texts(part(:chain, "td"))[..8] == [
    "Hand on crank", "≈54,722.3 N", "≈0.008333 m", "≈456 J",
    "Gears on pulleys", "3,931.2 N", "0.1 m", "≈393.1 J",
  ]
}
