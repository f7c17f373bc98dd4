import math { tau }
import test_tabs { open_tab, wait }
import ./geometry { polar }
import ./helpers {
  drag_along, guess, lifted, numbers_in, open_on_phone, part, point_to, position, set_controls,
  wheels_wrapped, words_in,
}

with test_tabs

test "with seven strands, the hand pulls seven times as much rope as the piano rises" {
  tab = open_tab("/")
  set_controls(tab, :pulleys, [("strands", 7)])
  expect words_in(tab, :pulleys, ".formula")
    == "Ratio = 7 strands holding the piano / 1 strand in your hand = 7"
  start = position(tab, :pulleys, ".hand")
  guess(tab, :pulleys, "It will rise")
  wait(4s)
  expect lifted(tab, :pulleys) == 20.0 and lifted(tab, :lever) == 0.0
  expect position(tab, :pulleys, ".hand") - start == point(0.0, 140.0)
  expect words_in(tab, :pulleys, "figcaption .of-hand")
    == "The pull that it takes ≈257.14 N × 1.4 m = 360 J"
}

test "the knot threads each wheel that it's led to, and is tied off when it's let go" {
  tab = open_tab("/")
  drag_along(tab, :pulleys, [
    point(276.0, 17.0), point(296.0, 47.0), point(336.0, 209.0), point(600.0, 300.0),
  ])
  expect words_in(tab, :pulleys, ".strand") == "1 | 2 | 3 | 4"
  expect wheels_wrapped(tab, :pulleys) == 4
  expect tab.count(part(:pulleys, ".wheel:not(.unused)")) == 4
  expect numbers_in(tab, :pulleys, ".knot", "cx") == [356.0]
  expect numbers_in(tab, :pulleys, ".knot", "cy") == [17.0]
}

test "pressing a wheel makes it the last, but a drag that starts on the wall threads nothing" {
  tab = open_tab("/")
  drag_along(tab, :pulleys, [point(216.0, 47.0)])
  expect words_in(tab, :pulleys, ".strand") == "1"
  drag_along(tab, :pulleys, [point(600.0, 100.0), point(456.0, 47.0)])
  expect words_in(tab, :pulleys, ".strand") == "1"
}

test "a right click on a wheel threads nothing" {
  tab = open_tab("/")
  point_to(tab, :pulleys, point(216.0, 47.0))
  tab.right_click(part(:pulleys, ".scene"))
  expect words_in(tab, :pulleys, ".strand") == "1 | 2"
}

test "a shaky tap on the knot threads nothing" {
  tab = open_tab("/")
  drag_along(tab, :pulleys, [point(280.0, 21.0), point(281.0, 21.0)])
  expect words_in(tab, :pulleys, ".strand") == "1 | 2"
}

test "however the rope is threaded, the pointer can go all around the knot without changing it" {
  set_time_limit(120s)
  strands = each(1..=most_strands)
  tab = open_tab("/")
  set_controls(tab, :pulleys, [("strands", strands)])
  center = ["cx", "cy"].flat_map(name => numbers_in(tab, :pulleys, ".knot", name))
  rim = List.filled_by(9, step => point(center[0], center[1]) + polar(10.0, F64(step) * tau / 8.0))
  drag_along(tab, :pulleys, rim)
  expect wheels_wrapped(tab, :pulleys) == strands
}

test "a swipe from a wheel scrolls the page and keeps her lift, and a shaky tap threads it" {
  tab = open_on_phone()
  scene = part(:pulleys, ".scene")
  set_controls(tab, :pulleys, [("strands", 7)])
  guess(tab, :pulleys, "It will rise")
  set_controls(tab, :pulleys, [("pull", 100)])

  // On this screen, 184 of the room's units are 100 pixels.
  tab.finger_down(scene, 296.0, 47.0)
  top = tab.bounding_box(scene).y
  tab.finger_move(scene, 296.0, 47.0 - 184.0)
  tab.finger_up()
  expect wheels_wrapped(tab, :pulleys) == 7 and lifted(tab, :pulleys) == 20.0
  expect words_in(tab, :pulleys, ".question h3") == "It rises!"
  expect tab.bounding_box(scene).y < top - 50.0

  tab.finger_down(scene, 296.0, 47.0)
  tab.finger_move(scene, 296.0, 51.0)
  tab.finger_up()
  expect wheels_wrapped(tab, :pulleys) == 3
  expect words_in(tab, :pulleys, ".question h3") == "Will the piano rise?"
}

test "a finger threads any wheel by a tap, and never by a swipe or an interrupted touch" {
  set_time_limit(240s)
  tab = open_on_phone()
  scene = part(:pulleys, ".scene")
  for wheel in 1..=most_strands {
    axle = position(tab, :pulleys, ".wheel:nth-of-type({wheel})")
    before = tab.screen()
    for turn in 0..4 {
      end = axle + polar(80.0, F64(turn) * tau / 4.0 + F64(wheel - 1) * tau / 32.0)
      tab.finger_down(scene, axle.x, axle.y)
      tab.finger_move(scene, end.x, end.y)
      tab.finger_up()
      expect tab.screen() == before
    }

    tab.finger_down(scene, axle.x, axle.y)
    tab.cancel_touch()
    expect tab.screen() == before

    shaken = axle + polar(2.0 * F64(wheel - 1), F64(wheel))
    tab.finger_down(scene, axle.x, axle.y)
    tab.finger_move(scene, shaken.x, shaken.y)
    tab.finger_up()
    expect wheels_wrapped(tab, :pulleys) == wheel
  }
}

test "a finger on the knot leads the rope, and doesn't scroll the page" {
  tab = open_on_phone()
  scene = part(:pulleys, ".scene")
  tab.finger_down(scene, 276.0, 17.0)
  top = tab.bounding_box(scene).y
  tab.finger_move(scene, 336.0, 209.0)
  expect wheels_wrapped(tab, :pulleys) == 4
  tab.finger_up()
  expect wheels_wrapped(tab, :pulleys) == 4 and tab.bounding_box(scene).y == top
}
