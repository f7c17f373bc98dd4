import test_tabs { BrowserTab, open_blank_tab, open_tab, wait }
import ./geometry { point }
import ./helpers {
  account_amounts, drag_along, guess, lifted, open_on_phone, open_with_long_lever, part, position,
  set_controls, wheels_wrapped, words_in,
}

with test_tabs

fn drag_hand_down(tab: BrowserTab, centimetres: F64) {
  hand = position(tab, :lever, ".hand")
  drag_along(tab, :lever, [hand, hand + point(0.0, centimetres)])
}

test "the hand can be dragged only after a guess" {
  tab = open_with_long_lever()
  drag_hand_down(tab, 130.0)
  expect lifted(tab, :lever) == 0.0
  expect words_in(tab, :lever, ".question h3") == "Guess first! Will the piano rise?"

  guess(tab, :lever, "It will rise")
  set_controls(tab, :lever, [("pull", 25)])
  drag_hand_down(tab, 130.0)
  expect lifted(tab, :lever).is_near(15.0, 0.1)
}

test "dragging a hand that's too weak does no work" {
  tab = open_tab("/")
  guess(tab, :lever, "It will stay")
  drag_hand_down(tab, 100.0)
  expect lifted(tab, :lever) == 0.0
  expect account_amounts(tab, :lever) == "0 J | 0 J | 0 J"
  expect words_in(tab, :lever, ".idle")
    == "However hard you pull, no work is done until something moves."
}

test "the reminder to guess stays in its figure, until she guesses or starts over" {
  tab = open_with_long_lever()
  drag_hand_down(tab, 50.0)
  expect words_in(tab, :pulleys, ".question h3") == "Will the piano rise?"

  guess(tab, :lever, "It will rise")
  drag_hand_down(tab, 50.0)
  set_controls(tab, :lever, [("pivot", 38)])
  expect words_in(tab, :lever, ".question h3") == "Will the piano rise?"

  drag_hand_down(tab, 50.0)
  expect words_in(tab, :lever, ".question h3") == "Guess first! Will the piano rise?"
  tab.click("Start over")
  tab.click("Yes, start over")
  expect words_in(tab, :lever, ".question h3") == "Will the piano rise?"
}

test "a finger drags the hand and not the page, and can then take the pivot" {
  tab = open_blank_tab()
  tab.add_touch_screen()
  tab.visit("/")
  set_controls(tab, :lever, [("pivot", 39)])
  guess(tab, :lever, "It will rise")
  set_controls(tab, :lever, [("pull", 25)])
  (scene, hand) = (part(:lever, ".scene"), position(tab, :lever, ".hand"))
  tab.finger_down(scene, hand.x, hand.y)
  tab.finger_move(scene, hand.x, hand.y + 130.0)
  tab.finger_up()
  expect lifted(tab, :lever).is_near(15.0, 0.1)

  drag_along(tab, :lever, [point(516.0, 100.0), point(496.0, 100.0)])
  expect words_in(tab, :lever, ".arm") == "3.7 m | 0.5 m"
}

test "a pull plays on through a pinch on its hand, and stops at a tap" {
  tab = open_on_phone()
  scene = part(:lever, ".scene")
  set_controls(tab, :lever, [("pivot", 39)])
  guess(tab, :lever, "It will rise")
  hand = position(tab, :lever, ".hand")
  tab.finger_down(scene, hand.x, hand.y)
  tab.finger_down(scene, hand.x + 100.0, hand.y, finger: 2)
  tab.finger_move(scene, hand.x, hand.y + 150.0)
  for finger in [1, 2] { tab.finger_up(finger: finger) }
  wait(4s)
  expect lifted(tab, :lever) == 20.0

  tab.click(part(:lever, ".playback button"))
  wait(1s)
  tab.tap(part(:lever, ".sleeve"))
  wait(4s)
  expect 0.0 < lifted(tab, :lever) < 20.0
}

fn reminded_to_guess(tab: BrowserTab) -> List<Figure> {
  Figure.all.filter(figure => words_in(tab, figure, ".question h3").starts_with("Guess first!"))
}

test "a tap on a hand reminds her to guess in that figure alone, and threads nothing" {
  tab = open_on_phone()
  for figure in [Figure.bare, Figure.pulleys] {
    tab.tap(part(figure, ".sleeve"))
    expect reminded_to_guess(tab) == [figure]
  }

  expect wheels_wrapped(tab, :pulleys) == 2
}
