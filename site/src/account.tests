import test_tabs { BrowserTab, open_tab, wait }
import ./geometry { point }
import ./helpers { drag_along, guess, lifted, numbers_in, part, position, words_in }

with test_tabs

// This lever's ratio is 13, so the whole pull is 260 cm.
fn with_long_lever() -> BrowserTab {
  tab = open_tab("/")
  tab.type(part(:lever, "[name=pivot]"), "39")
  tab
}

fn drag_hand_down(tab: BrowserTab, centimetres: F64) {
  hand = position(tab, :lever, ".hand")
  drag_along(tab, :lever, [hand, hand + point(0.0, centimetres)])
}

test "the slider takes over from a pull that's playing, and the account follows it" {
  tab = with_long_lever()
  guess(tab, :lever, "It will rise")
  tab.type(part(:lever, "[name=pull]"), "25")
  wait(1s)
  expect lifted(tab, :lever) == 5.0
  expect words_in(tab, :lever, ".equation") == "90 J put in = 90 J delivered + 0 J lost to friction"
}

test "the strips that the hand and the piano sweep out have the same area" {
  tab = with_long_lever()
  guess(tab, :lever, "It will rise")
  tab.type(part(:lever, "[name=pull]"), "50")
  expect numbers_in(tab, :lever, ".trail.of-piano", "d")[2] == -10.0
  expect numbers_in(tab, :lever, ".trail.of-piano", "stroke-width") == [130.0]
  expect numbers_in(tab, :lever, ".trail.of-hand", "d")[2] == -130.0
  expect numbers_in(tab, :lever, ".trail.of-hand", "stroke-width") == [10.0]
}

test "pulling again starts from the floor, and pressing twice is no faster" {
  tab = with_long_lever()
  guess(tab, :lever, "It will rise")
  wait(4s)
  for _ in 0..2 { tab.click(part(:lever, ".playback button")) }
  wait(2s)
  expect 10.0 < lifted(tab, :lever) < 16.0
  wait(2s)
  expect words_in(tab, :lever, ".term b") == "360 J | 360 J | 0 J"
}

test "the hand can be dragged only after a guess" {
  tab = with_long_lever()
  drag_hand_down(tab, 130.0)
  expect lifted(tab, :lever) == 0.0
  expect words_in(tab, :lever, ".question h3") == "Guess first! Will the piano rise?"

  guess(tab, :lever, "It will rise")
  tab.type(part(:lever, "[name=pull]"), "25")
  drag_hand_down(tab, 130.0)
  expect lifted(tab, :lever).is_near(15.0, 0.1)
}

test "dragging a hand that's too weak does no work" {
  tab = open_tab("/")
  guess(tab, :lever, "It will stay")
  drag_hand_down(tab, 100.0)
  expect lifted(tab, :lever) == 0.0
  expect words_in(tab, :lever, ".term b") == "0 J | 0 J | 0 J"
}
