import random
import test_tabs { BrowserTab, css, open_tab }
import ./helpers { guess, is_within, numbers_in, part, set_controls, words_in }
import ./machines { Mount, gear_set }

with test_tabs

fn size(tab: BrowserTab, selector: Str) -> List<F64> {
  ["width", "height"].flat_map(side => numbers_in(tab, :lever, ".rectangles {selector}", side))
}

test "a fifth of the force is a rectangle five times as tall" {
  tab = open_tab("/")
  set_controls(tab, :lever, [("pivot", 35)])
  expect size(tab, ".of-piano .whole") == [378.0, 24.0]
  expect size(tab, ".of-hand .whole") == [75.6, 120.0]
}

test "a lever that makes things worse still fits on the chart" {
  tab = open_tab("/")
  set_controls(tab, :lever, [("pivot", 14)])
  expect size(tab, ".of-piano .whole") == [189.0, 24.0]
  expect size(tab, ".of-hand .whole") == [378.0, 12.0]

  // The axes' marks are on the same scales as the rectangles.
  expect tab.attribute(css("#lever .rectangles text", text: "1,800 N"), "x") == "{52 + 189}"
  expect tab.attribute(css("#lever .rectangles text", text: "2 m"), "y") == "{352 - 240 + 4}"
}

test "every corner on the curve makes a rectangle as large as the piano's" {
  tab = open_tab("/")
  numbers = numbers_in(tab, :lever, ".curve", "d")
  expect numbers.size == 2 * 49
  for corner in numbers.chunks(2) {
    // A corner is drawn to a hundredth, which can change its area by up to 2.
    expect ((corner[0] - 52.0) * (352.0 - corner[1])).is_near(378.0 * 24.0, 2.1)
  }
}

test "the force and the hand's limit are hidden until the guess" {
  tab = open_tab("/")
  expect words_in(tab, :lever, "figcaption .of-hand")
    == "The pull that it takes ? N × 0.4 m = 360 J"
  expect tab.count(part(:lever, ".limit")) == 0
  guess(tab, :lever, "It will stay")
  expect words_in(tab, :lever, "figcaption p")
    == "The pull that it takes 900 N × 0.4 m = 360 J | The lift 1,800 N × 0.2 m = 360 J"
  expect numbers_in(tab, :lever, ".limit path", "d")[0] == 52.0 + 378.0 / 6.0
}

test "the rectangles fill as the work is done, and each attempt leaves a dot" {
  tab = open_tab("/")
  guess(tab, :lever, "It will stay")
  set_controls(tab, :lever, [("pivot", 39)])
  guess(tab, :lever, "It will stay")
  set_controls(tab, :lever, [("pull", 25)])
  expect size(tab, ".of-piano .done") == [378.0, 6.0]
  expect size(tab, ".of-hand .done") == [29.08, 78.0]
  expect numbers_in(tab, :lever, ".tried:not(.rose)", "cy") == [352.0 - 48.0]
  expect numbers_in(tab, :lever, ".tried:not(.rose)", "cx") == [52.0 + 189.0]
  expect numbers_in(tab, :lever, ".tried.rose", "cy") == [352.0 - 312.0]
  expect tab.count(part(:gears, ".tried")) == 0
}

test "a try that was harder than the piano's weight still shows once the pivot has moved on" {
  tab = open_tab("/")
  set_controls(tab, :lever, [("pivot", 14)])
  guess(tab, :lever, "It will stay")
  set_controls(tab, :lever, [("pivot", 39)])
  chart = tab.bounding_box(part(:lever, ".rectangles svg"))
  expect tab.bounding_box(part(:lever, ".tried")).overlaps(chart)
  expect tab.count(part(:lever, "path.tried")) == 1

  set_controls(tab, :lever, [("pivot", 14)])
  expect numbers_in(tab, :lever, ".tried", "cx") == [52.0 + 378.0]
}

fn expect_all_on_chart(tab: BrowserTab, figure: Figure) {
  chart = tab.bounding_box(part(figure, ".rectangles svg"))
  for box in tab.bounding_boxes(part(figure, ".rectangles :is(rect, circle, path, text)")) {
    expect is_within(box, chart)
  }
}

test "whatever she tries, each try has a mark, and nothing is drawn outside the chart" {
  set_time_limit(120s)
  figure = each(Figure.lever, Figure.pulleys, Figure.gears)
  var dice = random.new(1), tries = 0
  tab = open_tab("/")
  tab.set_reduced_motion(true)
  for _ in 0..16 {
    setting: (Str, Int) = match figure {
      :lever => ("pivot", 14 + dice.below(26))
      :pulleys => ("strands", 1 + dice.below(8))
      else => (Mount.all[dice.below(4)].name, gear_set[dice.below(8)])
    }

    set_controls(tab, figure, [setting])
    if tab.is_visible(part(figure, ".guesses")) {
      guess(tab, figure, "It will stay")
      tries += 1
    }

    expect tab.count(part(figure, ".tried")) == tries
    expect_all_on_chart(tab, figure)
  }
}
