import test_tabs { BrowserTab, css, open_tab }
import ./helpers {
  build_chain, choose, guess, is_within, numbers_in, open_on_phone, part, set_controls, words_in,
}

with test_tabs

// The rectangle's left, top, width and height.
fn place(tab: BrowserTab, selector: Str) -> List<F64> {
  ["x", "y", "width", "height"].flat_map(name => numbers_in(tab, :chain, selector, name))
}

test "the box has no rectangle until the guess, and a pull that's too long is taller than it" {
  tab = open_tab("/")
  expect tab.count(css(".box-chart")) == 0
  choose(tab, "Onto the trolley")
  expect words_in(tab, :chain, ".box-chart text") == "540 J box | 1.8 m | 300 N | force | distance"
  expect tab.count(css(".full-lift")) == 0 and words_in(tab, :chain, ".box-chart .of-hand") == ""
  expect tab.name_of(css(".box-chart svg")) == "A box of 540 J."

  // 166.67 N is 5/9 of her strength, and 2.16 m is 6/5 of the longest pull.
  guess(tab, :chain, "It will stop short")
  expect place(tab, ".box") == [62.0, 152.0, 145.0, 110.0]
  expect place(tab, ".full-lift") == [62.0, 130.0, 80.56, 132.0]
  expect tab.count(css(":is(.heat, .cut-off)")) == 0
}

test "a pull that gets there is inside the box, with its heat set apart" {
  tab = open_tab("/")
  choose(tab, "Rusty wheels")
  set_controls(tab, :chain, [("pivot", 39), ("strands", 1)])
  guess(tab, :chain, "It will get there")
  expect tab.texts(css(".box-chart p")) == [
    "Your box: your strength × the longest pull 50 N × 11 m = 550 J",
    "The pull that a full lift takes 48.96 N × 9.36 m = ≈458.3 J",
    "The stripes are the share that turns into heat 98.3 J",
  ]

  // Without friction it would take 38.46 N.
  expect place(tab, ".full-lift") == [62.0, 168.4, 141.98, 93.6]
  expect place(tab, ".heat") == [173.54, 168.4, 30.45, 93.6]
}

test "a rectangle that's cut off at the side still shows its share of heat" {
  tab = open_tab("/")
  choose(tab, "Rusty wheels")
  guess(tab, :chain, "It will stay")

  // It takes 185.64 N over 2.88 m, and 32.67% of that is heat.
  expect place(tab, ".full-lift") == [62.0, 233.2, 290.0, 28.8]
  expect place(tab, ".heat") == [62.0, 233.2, 290.0, 9.41]
  expect words_in(tab, :chain, ".box-chart .of-heat")
    == "The stripes are the share that would turn into heat 174.6 J"
}

test "on a phone, the tallest and widest rectangles are cut off and marked, inside the chart" {
  set_time_limit(120s)
  (gears, wheels, long_arm) = each(([10, 40, 12, 36], 8, 39), ([40, 10, 36, 12], 1, 14))
  tab = open_on_phone()
  tab.set_reduced_motion(true)
  build_chain(tab, gears, wheels, long_arm)
  for job in Job.all {
    choose(tab, job.title)
    guess(tab, :chain, "It will stop short")
    expect words_in(tab, :chain, ".cut-off") == "cut off"
    chart = tab.bounding_box(css(".box-chart svg"))
    for drawn in tab.bounding_boxes(css(".box-chart :is(rect, path, text):not(.stripe)")) {
      expect is_within(drawn, chart)
    }

    expect not tab.overflows_horizontally(css("html"))
    expect not tab.overflows_horizontally(part(:chain, ".sheet"))
  }
}

test "a screen reader is told whether the rectangle is too tall, too wide or inside the box" {
  tab = open_tab("/")
  chart = css(".box-chart svg")
  choose(tab, "Onto the trolley")
  guess(tab, :chain, "It will get there")
  expect tab.name_of(chart)
    == "A box of 540 J, which is too short for the rectangle of a full lift."

  set_controls(tab, :chain, [("strands", 1)])
  guess(tab, :chain, "It will get there")
  expect tab.name_of(chart)
    == "A box of 540 J, which is too narrow for the rectangle of a full lift."

  set_controls(tab, :chain, [("pivot", 30)])
  guess(tab, :chain, "It will get there")
  expect tab.name_of(chart) == "A box of 540 J, with the rectangle of a full lift inside it."
  expect words_in(tab, :chain, ".box-chart .of-hand")
    == "The pull that a full lift takes ≈266.67 N × 1.35 m = 360 J"
  expect words_in(tab, :chain, ".doubt p:not([role])") == "It can’t be, since you’ve done it."
  expect tab.count(css(".doubt button")) == 0
}
