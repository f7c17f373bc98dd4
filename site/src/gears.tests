import math { pi, tau }
import random
import test_tabs { BrowserTab, css, open_tab }
import ./geometry { polar }
import ./helpers {
  build_chain, drag_along, guess, lifted, numbers_in, one_pixel, open_on_phone, part, point_to,
  position, set_controls, tap_at, words_in,
}

with test_tabs

// These are where the gears are when the page opens.
const crank_gear = point(283.8, 124.0)
const second_gear = point(393.8, 70.0)
const third_gear = point(393.8, 124.0)
const drum_gear = point(506.0, 124.0)
const spare_of_10 = point(80.0, 324.0)
const spare_of_40 = point(380.0, 324.0)
const bare_wall = point(60.0, 40.0)
const untouched = "Ratio = 30 / 20 × 36 / 15 = 18 / 5 or 3.6"

fn formula_of(tab: BrowserTab) -> Text { words_in(tab, :gears, ".formula") }

fn tap_each(tab: BrowserTab, places: [Point]) {
  for place in places { drag_along(tab, :gears, [place]) }
}

test "choosing a gear that's in use swaps the two, and the ratio stays an exact fraction" {
  tab = open_tab("/")
  set_controls(tab, :gears, [("crank", 23)])
  expect formula_of(tab) == "Ratio = 30 / 23 × 36 / 15 = 72 / 23 or ≈3.13"
  set_controls(tab, :gears, [("drum", 23)])
  expect formula_of(tab) == "Ratio = 30 / 36 × 23 / 15 = 23 / 18 or ≈1.28"
  expect tab.value(part(:gears, "[name=crank]")) == "36"
  expect words_in(tab, :gears, ".first-pair") == "36 | 30"
  expect words_in(tab, :gears, ".spare") == "10 | 12 | 20 | 40"
  expect tab.name_of(part(:gears, ".scene"))
    == "A winch, in which 36 teeth drive 30, and then 15 drive 23."
}

test "a spare that's dragged onto the crank lifts the piano, and the crank can be wound back" {
  tab = open_tab("/")
  drag_along(tab, :gears, [spare_of_10, crank_gear])
  expect formula_of(tab) == "Ratio = 30 / 10 × 36 / 15 = 36 / 5 or 7.2"
  guess(tab, :gears, "It will rise")
  set_controls(tab, :gears, [("pull", 100)])

  // The hand has gone 144 cm around a circle of radius 40, which is 3.6 radians from its left.
  axle = point(305.8, 124.0)
  hand = position(tab, :gears, ".hand")
  expect (hand - axle - polar(40.0, pi - 3.6)).length() < 0.01
  drag_along(tab, :gears, [hand, axle + polar(70.0, pi - 2.7)])
  expect lifted(tab, :gears).is_near(15.0, 0.1)
}

test "tapping the two gears on the middle axle swaps them" {
  tab = open_tab("/")
  tap_each(tab, [second_gear])
  expect words_in(tab, :gears, ".picked") == "30"
  tap_each(tab, [third_gear])
  expect formula_of(tab) == "Ratio = 15 / 20 × 36 / 30 = 9 / 10 or 0.9"
}

test "a gear can be picked by its tooth count" {
  tab = open_tab("/")
  tap_each(tab, [point(506.0, 216.0)])
  expect words_in(tab, :gears, ".picked") == "36"

  // Each tooth is drawn with six corners, of two numbers each.
  expect numbers_in(tab, :gears, ".picked .teeth", "d").size == 36 * 6 * 2
}

test "a gear is put back by tapping it again, tapping the wall, or dropping it on nothing" {
  tab = open_tab("/")
  tap_each(tab, [spare_of_10, spare_of_10, third_gear, bare_wall])
  drag_along(tab, :gears, [crank_gear, bare_wall])
  expect formula_of(tab) == untouched
  expect tab.count(part(:gears, ":is(.picked, .carried)")) == 0
}

test "an interrupted drag swaps nothing, even with a second finger down" {
  tab = open_tab("/")
  scene = part(:gears, ".scene")
  tab.finger_down(scene, spare_of_10.x, spare_of_10.y)
  tab.finger_move(scene, crank_gear.x, crank_gear.y)
  tab.finger_down(scene, third_gear.x, third_gear.y, finger: 2)
  expect words_in(tab, :gears, ".carried") == "10"
  tab.cancel_touch()
  expect formula_of(tab) == untouched
  expect tab.count(part(:gears, ":is(.picked, .carried)")) == 0
}

test "swapping two spares leaves the piano up, and asks for no new guess" {
  tab = open_tab("/")
  set_controls(tab, :gears, [("crank", 10)])
  guess(tab, :chain, "It will stay")
  guess(tab, :gears, "It will rise")
  set_controls(tab, :gears, [("pull", 100)])
  drag_along(tab, :gears, [point(280.0, 324.0), point(380.0, 324.0)])
  expect words_in(tab, :gears, ".spare") == "20 | 12 | 40 | 23"
  expect lifted(tab, :gears) == 20.0
  expect words_in(tab, :chain, ".question h3") == "It stays put."
}

test "a gear that was picked before starting over isn't swapped by the next tap" {
  tab = open_tab("/")
  tap_each(tab, [spare_of_10])
  tab.click("Start over")
  tap_each(tab, [crank_gear])
  expect formula_of(tab) == untouched
}

test "mounting the picked gear from a menu doesn't pick the one that it replaces" {
  tab = open_tab("/")
  tap_each(tab, [spare_of_10])
  set_controls(tab, :gears, [("crank", 10)])
  expect words_in(tab, :gears, ".picked") == ""
}

test "whichever gear is picked, no menu passes the pick to another" {
  set_time_limit(120s)
  (at, teeth) = each((crank_gear, 20), (second_gear, 30), (third_gear, 15), (spare_of_10, 10))
  tab = open_tab("/")
  for mount in Mount.all {
    tap_each(tab, [at])
    expect words_in(tab, :gears, ".picked") == "{teeth}"
    set_controls(tab, :chain, [(mount.name, 10)])
    expect tab.texts(part(:gears, ".picked")).all(picked => picked == "{teeth}")
    tab.click("Start over")
  }
}

fn outlined(tab: BrowserTab) -> Text { words_in(tab, :gears, ".gear:hover") }

// Clicks to see which gear that picks, and then puts it back.
fn picked_by_click(tab: BrowserTab, at: Point) -> Text {
  tap_each(tab, [at])
  picked = words_in(tab, :gears, ".picked")
  tap_each(tab, [bare_wall])
  picked
}

test "where the 36 lies in front of the 30, it's outlined, picked and replaced" {
  tab = open_tab("/")
  overlap = drum_gear - point(58.0 * one_pixel(tab, :gears), 0.0)
  point_to(tab, :gears, overlap)
  expect outlined(tab) == "36" and picked_by_click(tab, overlap) == "36"
  drag_along(tab, :gears, [spare_of_40, overlap])
  expect formula_of(tab) == "Ratio = 30 / 20 × 40 / 15 = 4"
  expect picked_by_click(tab, drum_gear - point(121.0, 0.0)) == "15"
}

test "a large gear that's in front is picked, and the one behind it can be by its count" {
  tab = open_tab("/")
  build_chain(tab, [10, 36, 12, 40], 2, 28)
  expect picked_by_click(tab, drum_gear - point(58.0 * one_pixel(tab, :gears), 0.0)) == "40"

  // The middle axle is now 123.2 left of the drum's, and the crank's is 114.4 further.
  build_chain(tab, [40, 12, 36, 20], 2, 28)
  expect picked_by_click(tab, point(268.4, 124.0) + point(58.0 * one_pixel(tab, :gears), 0.0))
    == "40"
  expect picked_by_click(tab, point(382.8, 211.2)) == "36"
}

fn mount_at_random(tab: BrowserTab, edit dice: random.Rng) -> Winch {
  var gearbox = machines.Gearbox()
  for mount in Mount.all {
    gearbox = gearbox.swapped(Int(mount), dice.below(8))
    set_controls(tab, :gears, [(mount.name, gearbox.teeth(mount))])
  }

  Winch { gearbox, drum: drum_gear, wound: 0.0 }
}

// The browser knows which gear it has drawn in front, and outlines that one.
test "in any winch, a click, a tap, a drag and a drop all take the gear that's outlined" {
  set_time_limit(240s)
  var dice = random.new(each(1, 2, 3, 4)), tried = 0
  tab = open_tab("/")
  tab.set_reduced_motion(true)
  for _ in 0..10 {
    winch = mount_at_random(tab, edit dice)

    // The gears overlap around the middle axle.
    at = winch.axle(:second) + polar(15.0 + 65.0 * dice.float(), tau * dice.float())
    point_to(tab, :gears, at)
    teeth = outlined(tab).to_int() else continue
    tried += 1
    expect picked_by_click(tab, at) == "{teeth}"

    tap_at(tab, :gears, at)
    expect words_in(tab, :gears, ".picked") == "{teeth}"

    point_to(tab, :gears, at)
    tab.pointer_down()
    point_to(tab, :gears, bare_wall)
    expect words_in(tab, :gears, ".carried") == "{teeth}"
    tab.pointer_up()

    drag_along(tab, :gears, [spare_of_10, at])
    expect tab.texts(part(:gears, ".spare"))[0] == "{teeth}"
  }

  expect tried >= 5
}

test "in any winch, each of the eight gears is picked by its count" {
  set_time_limit(240s)
  var dice = random.new(each(1, 2, 3, 4))
  tab = open_tab("/")
  tab.set_reduced_motion(true)
  _ = mount_at_random(tab, edit dice)
  for teeth in gear_set {
    tab.click(css("#gears .gear text", text: "{teeth}"))
    expect words_in(tab, :gears, ".picked") == "{teeth}"
    tap_each(tab, [bare_wall])
  }
}

test "a near miss of a small gear takes it, where no other is drawn" {
  tab = open_tab("/")
  beside = spare_of_10 + point(24.0, 0.0)
  point_to(tab, :gears, beside)
  expect outlined(tab) == "" and picked_by_click(tab, beside) == "10"

  // On the crank, the 10 is 88 left of the middle axle, and this is between two of its teeth.
  set_controls(tab, :gears, [("crank", 10)])
  expect picked_by_click(tab, third_gear - point(88.0, -25.5)) == "10"
}

test "a gear that's dropped on the chain's winch swaps nothing" {
  tab = open_tab("/")
  tab.resize(1280, 6000)
  point_to(tab, :gears, spare_of_10)
  tab.pointer_down()
  point_to(tab, :chain, point(454.0, 280.0))
  tab.pointer_up()
  expect formula_of(tab) == untouched
}

test "a click that slips off the edge of the gear in front still picks it, and swaps nothing" {
  tab = open_tab("/")

  // The 30 shows through this gap in the 36's teeth, whose bottom is 74.7 from its axle.
  gap = (200.0).to_radians()
  (inside, outside) = (drum_gear + polar(73.5, gap), drum_gear + polar(77.0, gap))
  for (at, teeth) in [(outside, "30"), (inside, "36")] {
    point_to(tab, :gears, at)
    expect outlined(tab) == teeth
  }

  drag_along(tab, :gears, [inside, outside])
  expect words_in(tab, :gears, ".picked") == "36" and formula_of(tab) == untouched
}

test "a gear that a finger has picked stays picked through a scroll, and the next tap swaps it" {
  tab = open_on_phone()
  scene = part(:gears, ".scene")
  tap_at(tab, :gears, spare_of_10)
  expect words_in(tab, :gears, ".picked") == "10"
  expect words_in(tab, :gears, ".rack-title") == "Now pick the gear to swap it with"

  tab.finger_down(scene, bare_wall.x, bare_wall.y)
  top = tab.bounding_box(scene).y
  tab.finger_move(scene, bare_wall.x, bare_wall.y - 100.0 * one_pixel(tab, :gears))
  tab.finger_up()
  expect tab.bounding_box(scene).y < top - 50.0 and words_in(tab, :gears, ".picked") == "10"

  tap_at(tab, :gears, crank_gear)
  expect formula_of(tab) == "Ratio = 30 / 10 × 36 / 15 = 36 / 5 or 7.2"
  expect words_in(tab, :gears, ".picked") == ""
  expect words_in(tab, :gears, ".rack-title") == "Spare gears"
}
