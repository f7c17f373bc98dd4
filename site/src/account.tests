import test_tabs { open_tab, wait }
import ./helpers {
  account_amounts, account_shares, choose, guess, guess_and_finish, lifted, numbers_in,
  open_on_phone, open_with_long_lever, part, set_controls, set_friction, set_grip, words_in,
}

with test_tabs

test "the slider takes over from a pull that's playing, and the account follows it" {
  tab = open_with_long_lever()
  guess(tab, :lever, "It will rise")
  set_controls(tab, :lever, [("pull", 25)])
  wait(1s)
  expect lifted(tab, :lever) == 5.0
  expect words_in(tab, :lever, ".equation") == "90 J put in = 90 J delivered + 0 J lost to friction"
  expect words_in(tab, :lever, ".floor-note") == "Lifted 0.05 m | Pulled 0.65 m"
}

test "the strips that the hand and the piano sweep out have the same area" {
  tab = open_with_long_lever()
  guess(tab, :lever, "It will rise")
  set_controls(tab, :lever, [("pull", 50)])
  expect numbers_in(tab, :lever, ".trail.of-piano", "d")[2] == -10.0
  expect numbers_in(tab, :lever, ".trail.of-piano", "stroke-width") == [130.0]
  expect numbers_in(tab, :lever, ".trail.of-hand", "d")[2] == -130.0
  expect numbers_in(tab, :lever, ".trail.of-hand", "stroke-width") == [10.0]
}

test "pulling again starts from the floor, and pressing twice is no faster" {
  tab = open_with_long_lever()
  guess(tab, :lever, "It will rise")
  wait(4s)
  for _ in 0..2 { tab.click(part(:lever, ".playback button")) }
  wait(2s)
  expect 10.0 < lifted(tab, :lever) < 16.0
  wait(2s)
  expect account_amounts(tab, :lever) == "360 J | 360 J | 0 J"
}

test "the slider follows the piano, which only celebrates at the top" {
  tab = open_with_long_lever()
  guess(tab, :lever, "It will rise")
  wait(4s)
  expect tab.value(part(:lever, "[name=pull]")) == "100" and tab.count(part(:lever, ".note")) == 4
  set_controls(tab, :lever, [("pull", 99)])
  expect tab.count(part(:lever, ".note")) == 0
}

test "the chain's account has no shares before a guess, or if the piano stays" {
  tab = open_tab("/")
  expect account_amounts(tab, :chain) == "0 J | 0 J | 0 J | 0 J | 0 J"
  expect account_shares(tab, :chain) == ""
  guess(tab, :chain, "It will stay")
  expect words_in(tab, :chain, ".badge") == "You guessed right"
  expect account_amounts(tab, :chain) == "0 J | 0 J | 0 J | 0 J | 0 J"
  expect account_shares(tab, :chain) == ""
}

test "the shares hold still through a pull, and go when the piano is back on the floor" {
  tab = open_tab("/")
  set_grip(tab, :whole_hand)
  guess_and_finish(tab, "It will rise")
  expect account_amounts(tab, :chain) == "477.7 J | 360 J | 65.9 J | 37.4 J | 14.4 J"
  expect account_shares(tab, :chain) == "100% | 75% | 14% | 8% | 3%"
  expect words_in(tab, :chain, ".efficiency b") == "≈75.4%"

  set_controls(tab, :chain, [("pull", 1)])
  expect account_amounts(tab, :chain) == "4.8 J | 3.6 J | 0.7 J | 0.4 J | 0.1 J"
  expect account_shares(tab, :chain) == "100% | 75% | 14% | 8% | 3%"

  set_controls(tab, :chain, [("pull", 0)])
  expect account_shares(tab, :chain) == ""
}

test "only the chain's account has shares, and a change of machine takes them away" {
  tab = open_tab("/")
  set_grip(tab, :whole_hand)
  set_controls(tab, :chain, [("strands", 5)])
  set_friction(tab, 0, 5, 0)
  guess_and_finish(tab, "It will rise")
  expect account_amounts(tab, :chain) == "450 J | 360 J | 0 J | 90 J | 0 J"
  expect account_shares(tab, :chain) == "100% | 80% | 0% | 20% | 0%"

  set_controls(tab, :lever, [("pivot", 39)])
  guess(tab, :lever, "It will rise")
  set_controls(tab, :lever, [("pull", 100)])
  expect words_in(tab, :lever, ".equation")
    == "360 J put in = 360 J delivered + 0 J lost to friction"
  expect account_shares(tab, :chain) == ""
}

test "a job without friction delivers all of the work, even if it stops short" {
  tab = open_tab("/")
  choose(tab, "Onto the trolley")
  guess_and_finish(tab, "It will stop short")
  expect account_amounts(tab, :chain) == "300 J | 300 J | 0 J | 0 J | 0 J"
  expect account_shares(tab, :chain) == "100% | 100% | 0% | 0% | 0%"
}

test "the account keeps its height when the shares come" {
  tab = open_on_phone()
  tab.resize(each(375, 1280), 740)
  set_grip(tab, :whole_hand)
  guess_and_finish(tab, "It will rise")
  with_shares = tab.bounding_box(part(:chain, ".account")).height
  set_controls(tab, :chain, [("pull", 0)])
  expect tab.bounding_box(part(:chain, ".account")).height.is_near(with_shares, 0.1)
}
