import test_tabs { open_blank_tab, open_tab, wait }
import ./helpers {
  drag_along, guess, lifted, one_pixel, open_on_phone, part, point_to, position, set_controls,
  words_in,
}

with test_tabs

test "with the pivot half a metre away, the hand goes down 148 cm and the piano up 20" {
  tab = open_tab("/")
  set_controls(tab, :lever, [("pivot", 37)])
  expect words_in(tab, :lever, ".arm") == "3.7 m | 0.5 m"
  expect words_in(tab, :lever, ".formula")
    == "Ratio = 3.7 m on your side / 0.5 m on the piano’s = 37 / 5 or 7.4"
  start = position(tab, :lever, ".hand")
  guess(tab, :lever, "It will rise")
  wait(4s)
  expect words_in(tab, :lever, ".badge") == "You guessed right"
  expect lifted(tab, :lever) == 20.0
  expect position(tab, :lever, ".hand") - start == point(0.0, 148.0)
}

test "a lever that only balances the piano leaves it on the floor" {
  tab = open_tab("/")
  set_controls(tab, :lever, [("pivot", 36)])
  guess(tab, :lever, "It will rise")
  wait(4s)
  expect words_in(tab, :lever, ".question h3") == "It only balances."
  expect lifted(tab, :lever) == 0.0
}

test "moving the pivot during a lift puts the piano down and asks again" {
  tab = open_tab("/")
  set_controls(tab, :lever, [("pivot", 39)])
  guess(tab, :lever, "It will stay")
  wait(1s)
  expect 0.0 < lifted(tab, :lever) < 20.0
  set_controls(tab, :lever, [("pivot", 38)])
  wait(1s)
  expect lifted(tab, :lever) == 0.0
  expect words_in(tab, :lever, ".question h3") == "Will the piano rise?"
}

test "with reduced motion, the piano is up at once" {
  tab = open_tab("/")
  tab.set_reduced_motion(true)
  set_controls(tab, :lever, [("pivot", 39)])
  guess(tab, :lever, "It will rise")
  expect lifted(tab, :lever) == 20.0
}

test "the pivot follows a drag as far as the last notch, and stays where it's let go" {
  tab = open_tab("/")
  drag_along(tab, :lever, [point(426.0, 190.0), point(486.0, 190.0)])
  point_to(tab, :lever, point(300.0, 190.0))
  expect words_in(tab, :lever, ".arm") == "3.4 m | 0.8 m"
  drag_along(tab, :lever, [point(466.0, 100.0), point(630.0, 100.0)])
  expect words_in(tab, :lever, ".arm") == "3.9 m | 0.3 m"
}

test "an interrupted touch lets go of the pivot" {
  tab = open_blank_tab()
  tab.add_touch_screen()
  tab.visit("/")
  scene = part(:lever, ".scene")
  tab.finger_down(scene, 406.0, 190.0)
  tab.finger_move(scene, 446.0, 230.0)
  tab.cancel_touch()
  expect words_in(tab, :lever, ".arm") == "3.2 m | 1 m"
  drag_along(tab, :lever, [point(446.0, 190.0), point(456.0, 190.0)])
  expect words_in(tab, :lever, ".arm") == "3.3 m | 0.9 m"
}

test "a drag that starts beside or below the pivot leaves it alone" {
  tab = open_tab("/")
  drag_along(tab, :lever, [point(300.0, 100.0), point(360.0, 100.0)])
  drag_along(tab, :lever, [point(406.0, 300.0), point(446.0, 300.0)])
  expect words_in(tab, :lever, ".arm") == "2.8 m | 1.4 m"
}

test "a finger that nudges the pivot leaves it, and one that goes further drags it" {
  tab = open_on_phone()
  (scene, pivot) = (part(:lever, ".scene"), position(tab, :lever, ".pivot"))
  for (pixels, arms) in [(6.0, "2.8 m | 1.4 m"), (22.0, "3.2 m | 1 m")] {
    tab.finger_down(scene, pivot.x, pivot.y)
    tab.finger_move(scene, pivot.x + pixels * one_pixel(tab, :lever), pivot.y)
    expect words_in(tab, :lever, ".arm") == arms
    tab.finger_up()
    expect words_in(tab, :lever, ".arm") == arms
  }
}

test "README.md's example runs as it's shown" {
  tab = open_tab("/")
  pivot = position(tab, :lever, ".pivot")
  drag_along(tab, :lever, [pivot, pivot + point(90.0, 0.0)])
  expect words_in(tab, :lever, ".arm") == "3.7 m | 0.5 m"
  guess(tab, :lever, "It will rise")
  wait(4s)
  expect words_in(tab, :lever, ".question :is(h3, .badge)") == "It rises! | You guessed right"
  expect words_in(tab, :lever, ".explanation")
    == "Your 300 N reaches the piano as 2,220 N, which is 420 N more than its weight. "
      + "Once it’s moving you ease off to ≈243.24 N, but you pull 1.48 m to lift it 0.2 m. "
      + "Move the pivot to guess again."
  expect words_in(tab, :lever, ".equation")
    == "360 J put in = 360 J delivered + 0 J lost to friction"
}
