import test_tabs { open_tab, wait }
import ./helpers {
  build_chain, drag_along, guess, is_within, open_on_phone, part, position, set_controls, set_grip,
  words_in,
}

with test_tabs

test "the cuff shows the steady force while the piano is up, and the grip's strength when it's down" {
  tab = open_tab("/")
  set_controls(tab, :lever, [("pivot", 39)])
  expect words_in(tab, :lever, ".hand text") == "300 N"
  guess(tab, :lever, "It will rise")
  wait(4s)
  expect words_in(tab, :lever, ".hand text") == "≈138.46 N"

  set_controls(tab, :lever, [("pull", 50)])
  expect words_in(tab, :lever, ".hand text") == "≈138.46 N"
  expect words_in(tab, :lever, ".floor-note") == "Lifted 0.1 m | Pulled 1.3 m"
  expect words_in(tab, :lever, ".term.of-hand") == "180 J put in"

  set_controls(tab, :lever, [("pull", 0)])
  expect words_in(tab, :lever, ".hand text") == "300 N"
}

test "a hand that only balances the piano doesn't ease off" {
  tab = open_tab("/")
  set_controls(tab, :pulleys, [("strands", 6)])
  guess(tab, :pulleys, "It will rise")
  wait(1s)
  expect words_in(tab, :pulleys, ".question h3") == "It only balances."
  expect words_in(tab, :pulleys, ".hand text") == "300 N"

  set_controls(tab, :pulleys, [("strands", 8)])
  guess(tab, :pulleys, "It will rise")
  wait(1s)
  expect words_in(tab, :pulleys, ".hand text") == "225 N"
}

test "the longest forces fit on the sleeve, and in the picture, where the hand is furthest left" {
  tab = open_tab("/")
  set_grip(tab, :whole_hand)
  build_chain(tab, [23, 40, 30, 36], 1, 37)
  for (figure, percent) in [(Figure.lever, 50), (Figure.chain, 1)] {
    guess(tab, figure, "It will rise")
    set_controls(tab, figure, [("pull", percent)])
    expect words_in(tab, figure, ".hand text").char_count() == "≈299.99 N".char_count()
    boxes = [".scene", ".sleeve", ".hand text"].map(name => tab.bounding_box(part(figure, name)))
    expect is_within(boxes[1], boxes[0]) and is_within(boxes[2], boxes[1])
  }
}

test "on a phone, the many digits of a lift that has just begun stay in the picture" {
  tab = open_on_phone()
  set_controls(tab, :lever, [("pivot", 39)])
  guess(tab, :lever, "It will rise")
  set_controls(tab, :lever, [("pull", 1)])
  hand = position(tab, :lever, ".hand")
  drag_along(tab, :lever, [hand, hand + point(0.0, 30.0)])
  expect words_in(tab, :lever, ".floor-note").starts_with("Lifted ≈0.02")
  scene = tab.bounding_box(part(:lever, ".scene"))
  for note in tab.bounding_boxes(part(:lever, ".floor-note")) { expect is_within(note, scene) }
}
