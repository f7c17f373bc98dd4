import test_tabs { BoundingBox, BrowserTab, css, open_tab, wait }
import ./helpers {
  account_amounts, account_shares, build_chain, build_rough_chain, choose, diagram_amounts,
  diagram_shares, guess, guess_and_finish, is_within, numbers_in, open_on_phone, part, set_controls,
  set_friction, set_grip, words_in,
}
import ./machines { Notch, Strands, Train }
import ./rig { Friction, Grip }

with test_tabs

test "the diagram shows each stage's loss to scale, and marks the largest" {
  tab = open_tab("/")
  build_rough_chain(tab)
  expect tab.texts(part(:chain, ".diagram .label")) == [
    "Put in", "635 J", "100%", "Gears", "Pulleys", "Lever", "Delivered", "360 J", "57%",
    "105.8 J of heat", "16%", "151.2 J of heat", "24%", "most wasteful", "18 J of heat", "3%",
  ]
  expect words_in(tab, :chain, ".blame")
    == "In a full lift, the pulleys would lose the most: 151.2 J. "
      + "In all, 275 J of the 635 J put in would turn into heat."

  // The whole 635 J is 130 units deep.
  expect numbers_in(tab, :chain, ".worst .stream", "stroke-width") == [30.95]
  expect numbers_in(tab, :chain, ".worst .kept", "height") == [77.39]
  expect numbers_in(tab, :chain, ".waste .of-piano rect", "height") == [73.7]
}

test "stages that tie share the blame, and without friction there's none" {
  tab = open_tab("/")
  build_rough_chain(tab)
  set_controls(tab, :chain, [("strands", 5)])
  set_friction(tab, 10, 5, 5)
  expect words_in(tab, :chain, ".blame").starts_with(
    "In a full lift, the gears and the pulleys would tie for the biggest loss: 94.5 J each."
  )
  expect tab.count(part(:chain, ".worst")) == 2 and tab.count(part(:chain, ".blamed")) == 2

  set_friction(tab, 0, 0, 0)
  expect words_in(tab, :chain, ".blame").starts_with("With no friction")
  expect tab.count(part(:chain, ":is(.worst, .blamed, .leak)")) == 0
}

test "a stage that's the only one to rub is named and marked" {
  // The page opens with two meshes, two wheels and one pivot.
  (rubbing, (per_mesh, per_wheel, per_pivot), lost, share, put_in) = each(
    (Machine.gears, (10, 0, 0), 72, 17, 432),
    (Machine.pulleys, (0, 10, 0), 72, 17, 432),
    (Machine.lever, (0, 0, 10), 36, 9, 396),
  )
  tab = open_tab("/")
  set_friction(tab, per_mesh, per_wheel, per_pivot)
  expect words_in(tab, :chain, ".blame")
    == "In a full lift, the {rubbing.name} would lose the most: {lost} J. "
      + "In all, {lost} J of the {put_in} J put in would turn into heat."
  expect words_in(tab, :chain, ":is(.worst, .blamed) .label")
    == "{rubbing.title} | {lost} J of heat | {share}% | most wasteful"
}

test "losses that only match once they're rounded aren't called a tie" {
  tab = open_tab("/")

  // The lever loses 43.2 J, and the gears 43.1424 J.
  set_controls(tab, :chain, [("strands", 7)])
  set_friction(tab, 5, 1, 12)
  expect words_in(tab, :chain, ":is(.worst, .blamed) .label")
    == "Lever | 43.2 J of heat | 9% | most wasteful"

  // The pulleys lose 3.636 J, and the lever 3.6 J.
  set_controls(tab, :chain, [("strands", 1)])
  set_friction(tab, 0, 1, 1)
  expect words_in(tab, :chain, ".blame")
    == "In a full lift, the pulleys would lose the most: 3.6 J. Rounding makes another look as big. "
      + "In all, 7.2 J of the 367.2 J put in would turn into heat."
}

test "the table follows the pull from hand to piano, and holds the forces back until the guess" {
  tab = open_tab("/")
  build_rough_chain(tab)
  expect tab.texts(part(:chain, "td"))[..4] == ["Hand on crank", "? N", "37.44 m", "≈635 J"]
  guess(tab, :chain, "It will stay")
  expect tab.texts(part(:chain, "td")).chunks(4).map(row => row.join(", ")) == [
    "Hand on crank, ≈16.96 N, 37.44 m, ≈635 J",
    "Gears on pulleys, ≈50.88 N, 10.4 m, 529.2 J",
    "Pulleys on lever, ≈145.38 N, 2.6 m, 378 J",
    "Lever on piano, 1,800 N, 0.2 m, 360 J",
  ]
}

test "the weakest, roughest chain has the largest numbers, and none of them overflows" {
  tab = open_tab("/")
  build_chain(tab, [40, 10, 36, 12], 8, 14)
  set_friction(tab, 20, 20, 20)
  guess(tab, :chain, "It will stay")

  // The ratio is 1/3, so it takes 5,400 N times 1.4 × 2.6 × 1.2.
  expect tab.texts(part(:chain, "td"))[1..4] == ["23,587.2 N", "≈0.06667 m", "≈1,572.5 J"]
  expect words_in(tab, :chain, ".blame")
    .starts_with("In a full lift, the pulleys would lose the most: 691.2 J.")
}

test "heat that hasn't been made is told as what a full lift would lose" {
  would_lose = "Where the work of a full lift would go | "
    + "In a full lift, the pulleys would lose the most: 151.2 J. "
    + "In all, 275 J of the 635 J put in would turn into heat."
  telling = ".waste > :first-child :is(h3, .blame)"
  tab = open_tab("/")
  build_rough_chain(tab)
  expect words_in(tab, :chain, telling) == would_lose
  guess(tab, :chain, "It will rise")
  expect words_in(tab, :chain, telling) == would_lose

  // Two fingers can lift it, which the words mustn't give away.
  set_grip(tab, :two_fingers)
  expect words_in(tab, :chain, telling) == would_lose
  guess(tab, :chain, "It will rise")
  wait(1s)
  expect words_in(tab, :chain, ".hand text") == "≈16.96 N"
  expect words_in(tab, :chain, telling)
    == "Where the work of a full lift goes | The biggest loss is in the pulleys: 151.2 J. "
      + "In all, 275 J of the 635 J put in turns into heat."
}

fn on_calculator(amount: Str) -> F64 {
  amount.cut(' ').0.replace("≈", "").replace(",", "").to_float() else panic("{amount}")
}

fn expect_rows_multiply_out(rig: Rig) {
  for row in handovers(rig, true) {
    work = on_calculator(row.work)
    expect (on_calculator(row.force) * on_calculator(row.distance)).is_near(work, work / 200.0)
  }
}

test "any chain's printed forces and distances multiply to within half a percent of their work" (
  grip: Grip,
  train: Train,
  strands: Strands,
  pivot: Notch,
  friction: Friction,
) {
  expect_rows_multiply_out(Rig { grip, train, strands, pivot, friction })
}

test "the smallest force of all multiplies out too" {
  rig = Rig { train: Train { crank: 10, second: 40, third: 12, drum: 36 }, strands: 8, pivot: 3 }
  expect handovers(rig, true)[0].force == "≈1.44 N"
  expect_rows_multiply_out(rig)
}

test "the diagram has its shares before the guess, and keeps them if the piano stays" {
  tab = open_tab("/")
  for has_guessed in [false, true] {
    if has_guessed { guess(tab, :chain, "It will stay") }
    expect diagram_amounts(tab) == "477.7 J | 360 J | 65.9 J | 37.4 J | 14.4 J"
    expect diagram_shares(tab) == "100% | 75% | 14% | 8% | 3%"
  }
}

test "a pull that stops short has a full lift's shares, and each job has its own" {
  tab = open_tab("/")
  choose(tab, "Rusty wheels")
  build_chain(tab, [20, 30, 15, 36], 3, 39)
  guess_and_finish(tab, "It will stop short")
  expect words_in(tab, :chain, ".question h3") == "It stops short."
  expect account_amounts(tab, :chain) == "239.4 J | 141 J | 9.2 J | 86.4 J | 2.8 J"
  expect diagram_amounts(tab) == "611 J | 360 J | 23.5 J | 220.3 J | 7.2 J"
  expect account_shares(tab, :chain) == "100% | 59% | 4% | 36% | 1%"
  expect diagram_shares(tab) == "100% | 59% | 4% | 36% | 1%"

  choose(tab, "The concert grand")
  expect account_shares(tab, :chain) == ""
  expect diagram_shares(tab) == "100% | 75% | 9% | 12% | 4%"
}

fn middle_of(box: BoundingBox) -> F64 { box.x + box.width / 2.0 }

fn expect_labels_fit(tab: BrowserTab) {
  diagram = tab.bounding_box(part(:chain, ".diagram"))
  labels = tab.bounding_boxes(part(:chain, ".diagram .label"))
  for index, label in labels {
    expect is_within(label, diagram)
    expect not labels[..index].any(other => other.overlaps(label))
  }

  for end in [".diagram .of-hand", ".diagram .of-piano"] {
    amount = tab.bounding_box(part(:chain, "{end} .inside"))
    expect is_within(amount, tab.bounding_box(part(:chain, "{end} rect")))
  }

  // Each caption is beneath its own stage, and no word runs out of it.
  for index, machine in Machine.all {
    caption = part(:chain, ".captions > :nth-child({index + 1})")
    title = tab.bounding_box(part(:chain, ".stage-{machine.name} text"))
    expect middle_of(tab.bounding_box(caption)).is_near(middle_of(title), 1.0)
    expect not tab.overflows_horizontally(caption)
  }

  expect not tab.overflows_horizontally(css("html"))
}

// A test can't ask for the size of type. But a caption's line is 1.25 times its size, and a label
// in the drawing is about 1.15 times.
fn expect_type_of_12_pixels(tab: BrowserTab) {
  for line in tab.bounding_boxes(part(:chain, ".captions :is(.label, span)")) {
    expect line.height >= 12.0 * 1.25
  }

  for label in tab.bounding_boxes(part(:chain, ".diagram text")) {
    expect label.height >= 12.0 * 1.15
  }
}

test "at 375 pixels, a wasteful chain's diagram can be read" {
  tab = open_on_phone()
  set_grip(tab, :whole_hand)
  set_controls(tab, :chain, [("strands", 6)])
  set_friction(tab, 20, 20, 20)
  guess_and_finish(tab, "It will rise")
  expect account_amounts(tab, :chain) == "1,330.6 J | 360 J | 380.2 J | 518.4 J | 72 J"
  expect account_shares(tab, :chain) == "100% | 27% | 29% | 39% | 5%"
  expect tab.texts(part(:chain, ".diagram .label")) == [
    "Put in", "1,330.6 J", "100%", "Gears", "Pulleys", "Lever", "Delivered", "360 J", "27%",
    "380.2 J of heat", "29%", "518.4 J of heat", "39%", "most wasteful", "72 J of heat", "5%",
  ]
  expect_labels_fit(tab)
  expect_type_of_12_pixels(tab)
}

test "the labels fit at any width, with the thinnest band, with a tie, and with no friction" {
  set_time_limit(120s)
  tab = open_on_phone()
  for (strands, gears, pulleys, lever) in [(8, 20, 20, 20), (5, 10, 5, 20), (1, 0, 0, 0)] {
    set_controls(tab, :chain, [("strands", strands)])
    set_friction(tab, gears, pulleys, lever)
    for width in [320, 375, 481, 740, 900, 1280] {
      tab.resize(width, 740)
      expect_labels_fit(tab)
      if width == 375 { expect_type_of_12_pixels(tab) }
    }
  }
}

fn rounding(tab: BrowserTab) -> Text { words_in(tab, :chain, ".rounding") }

test "a share that isn't the nearest is explained in a job, before the guess and after it" {
  tab = open_tab("/")
  expect diagram_shares(tab) == "100% | 75% | 14% | 8% | 3%" and rounding(tab) == ""
  choose(tab, "Rusty wheels")
  for has_guessed in [false, true] {
    if has_guessed { guess(tab, :chain, "It will stay") }
    expect diagram_shares(tab) == "100% | 67% | 4% | 28% | 1%"
    expect rounding(tab) == "The pulleys’ share was rounded up so that the shares add up to 100%."
  }
}

test "a share that was rounded down is explained, beneath the diagram on a phone" {
  tab = open_on_phone()
  set_controls(tab, :chain, [("strands", 5)])
  set_friction(tab, 10, 5, 3)
  expect diagram_shares(tab) == "100% | 65% | 17% | 17% | 1%"
  expect rounding(tab) == "The lever’s share was rounded down so that the shares add up to 100%."
  set_friction(tab, 10, 5, 0)
  expect diagram_shares(tab) == "100% | 66% | 17% | 17% | 0%"
  expect rounding(tab) == "The delivered share was rounded down so that the shares add up to 100%."

  sentence = tab.bounding_box(part(:chain, ".rounding"))
  expect is_within(sentence, tab.bounding_box(part(:chain, ".waste")))
  expect not sentence.overlaps(tab.bounding_box(part(:chain, ".diagram")))
  expect not tab.overflows_horizontally(part(:chain, ".rounding"))
  expect not tab.overflows_horizontally(css("html"))
}

test "two losses that are printed alike can have different shares, and the page says why" {
  tab = open_tab("/")
  set_controls(tab, :chain, [("strands", 1)])
  set_friction(tab, 14, 1, 1)
  expect diagram_amounts(tab) == "470.1 J | 360 J | 102.9 J | 3.6 J | 3.6 J"
  expect diagram_shares(tab) == "100% | 77% | 22% | 1% | 0%"
  expect rounding(tab) == "The lever’s share was rounded down so that the shares add up to 100%."
}
