import math { pi }
import test_tabs { BrowserTab, css, open_tab, wait }
import ./helpers {
  account_amounts, account_shares, build_chain, build_largest_chain, build_rough_chain, guess,
  guess_and_finish, lifted, numbers_in, open_on_phone, part, position, set_controls, set_friction,
  set_grip, wheels_wrapped, words_in,
}

with test_tabs

test "the chain is made of the machines from the other figures" {
  tab = open_tab("/")
  set_controls(tab, :lever, [("pivot", 37)])
  set_controls(tab, :gears, [("crank", 10)])
  set_controls(tab, :chain, [("strands", 3)])
  expect words_in(tab, :chain, ".formula") == "Ratio = 36 / 5 × 3 × 37 / 5 = 3996 / 25 or 159.84"
  expect words_in(tab, :pulleys, ".strand") == "1 | 2 | 3"
}

test "friction holds the piano down until it's taken away" {
  tab = open_tab("/")
  build_rough_chain(tab)
  guess(tab, :chain, "It will rise")
  wait(1s)
  expect lifted(tab, :chain) == 0.0
  expect words_in(tab, :chain, ".explanation")
    == "Your 10 N reaches the piano as ≈1,061.22 N, which is ≈738.78 N short of its weight. "
      + "Perfect machines would deliver 1,872 N, but friction takes ≈810.78 N of that. "
      + "Turn the friction down, or raise a ratio."
  expect tab.attribute(part(:chain, ".reaching"), "style") == "width: 47.17%;"
  expect tab.attribute(part(:chain, ".ideal"), "style") == "width: 83.2%;"
  expect tab.attribute(part(:chain, ".weight-mark"), "style") == "left: 80%;"

  set_friction(tab, 0, 0, 0)
  guess(tab, :chain, "It will rise")
  wait(1s)
  expect lifted(tab, :chain) > 0.0
}

test "halfway up, the crank has been wound as far as the three ratios say" {
  tab = open_tab("/")
  build_rough_chain(tab)
  set_grip(tab, :whole_hand)
  guess(tab, :chain, "It will rise")
  set_controls(tab, :chain, [("pull", 50)])
  expect lifted(tab, :chain) == 10.0 and wheels_wrapped(tab, :chain) == 4

  // The hand has gone 1,872 cm around a circle of radius 40.
  expected = point(231.8, 224.0) + polar(40.0, pi - 46.8)
  expect (position(tab, :chain, ".hand") - expected).length() < 0.01
}

test "the account adds up all the way through a lift" {
  tab = open_tab("/")
  tab.set_frame_rate(10)
  build_rough_chain(tab)
  set_grip(tab, :two_fingers)
  guess(tab, :chain, "It will rise")
  for _ in 0..16 {
    wait(500ms)
    tenths = account_amounts(tab, :chain).split_text(" | ").map(in_tenths)
    expect tenths.size == 5 and tenths[0] == tenths[1..].sum()
    expect account_shares(tab, :chain) == "100% | 57% | 16% | 24% | 3%"
  }

  expect words_in(tab, :chain, ".equation")
    == "635 J 100% put in = 360 J 57% delivered + 105.8 J 16% lost in gears "
      + "+ 151.2 J 24% lost in pulleys + 18 J 3% lost in lever"
  expect words_in(tab, :chain, ".floor-note") == "Lifted 0.2 m | Pulled 37.44 m"
}

fn in_tenths(amount: Str) -> Int {
  number = amount.cut(' ').0.to_float() else panic("the amount isn't a number")
  (number * 10.0).round().to_int_clamped()
}

test "friction in any one stage is mentioned, even if it isn't why the piano stays" {
  (per_mesh, per_wheel, per_pivot) = each((10, 0, 0), (0, 10, 0), (0, 0, 10))
  tab = open_tab("/")
  set_friction(tab, per_mesh, per_wheel, per_pivot)
  guess(tab, :chain, "It will stay")
  expect words_in(tab, :chain, ".question h3") == "It stays put."
  expect words_in(tab, :chain, ".legend") == "The stripes are the force that friction takes."
  expect words_in(tab, :chain, ".explanation").ends_with(
    "Your ratio is 72/5, and it has to be more than 180 even without friction. "
      + "Raise the ratio of any stage."
  )
}

test "a piano that only just rises is never printed as a tie" {
  tab = open_tab("/")
  set_grip(tab, :whole_hand)
  set_controls(tab, :chain, [("strands", 4), ("pivot", 20)])
  set_friction(tab, 13, 12, 17)
  guess(tab, :chain, "It will rise")
  expect words_in(tab, :chain, ".question h3") == "It rises!"
  expect words_in(tab, :chain, ".explanation")
    == "Your 300 N reaches the piano as ≈1,800.01 N, which is ≈0.01 N more than its weight. "
      + "Once it’s moving you ease off to ≈299.99 N, but you pull ≈2.618 m to lift it 0.2 m. "
      + "How short a pull can still lift it?"
  expect tab.texts(part(:chain, "td"))[..2] == ["Hand on crank", "≈299.99 N"]
  expect tab.texts(css(".lifted")) == ["Chain ≈2.618 m × ≈299.99 N = ≈785.5 J Whole hand"]
}

test "a piano that only just stays is never printed as a tie" {
  tab = open_tab("/")
  set_grip(tab, :whole_hand)

  // 4,347 N over 1.16 × 1.91 × 1.09 is 1,799.997 N.
  build_chain(tab, [20, 23, 15, 36], 7, 18)
  set_friction(tab, 8, 13, 9)
  guess(tab, :chain, "It will rise")
  expect words_in(tab, :chain, ".question h3") == "Friction holds it down."
  expect words_in(tab, :chain, ".explanation")
    == "Your 300 N reaches the piano as ≈1,799.99 N, which is ≈0.01 N short of its weight. "
      + "Perfect machines would deliver 4,347 N, but friction takes ≈2,547.01 N of that. "
      + "Turn the friction down, or raise a ratio."
  expect tab.texts(part(:chain, "td"))[..2] == ["Hand on crank", "≈300.01 N"]
}

test "the hand and the sliders are labelled with what they're set to" {
  tab = open_tab("/")
  set_grip(tab, :two_fingers)
  expect words_in(tab, :chain, ".strength") == "50 N"
    and words_in(tab, :lever, ".strength") == "300 N"
  expect words_in(tab, :chain, "[name=grip] option")
    == "Whole hand, 300 N | Two fingers, 50 N | One finger, 10 N"
  expect words_in(tab, :chain, ".frictions label")
    == "8% friction per mesh | 5% friction per wheel | 4% friction per pivot"
}

test "the sliders show the number of wheels, and both of the lever's arms" {
  tab = open_tab("/")
  build_rough_chain(tab)
  expect words_in(tab, :chain, ".stages label:has(input)")
    == "Wheels threaded: 4 | Pivot: 3.9 m on your side, 0.3 m on the piano’s"
}

// The numbers in the chain's picture or beside it that are in type of at least 11 pixels. A line of
// type is at most 1.4 times as high as its size.
fn readable_in_picture(tab: BrowserTab) -> List<Text> {
  labels = part(:chain, ".picture :is(text, b)")
  boxes = tab.bounding_boxes(labels)
  var readable = List<Text>()
  for index, text in tab.texts(labels) {
    if boxes[index].height >= 11.0 * 1.4 { readable.push(text) }
  }

  readable
}

test "on a phone, the forces and distances of the longest pull can be read" {
  tab = open_on_phone()
  build_largest_chain(tab)
  guess_and_finish(tab, "It will rise")
  expect readable_in_picture(tab) == ["6.3 N", "1,800 N", "249.6 m", "0.2 m"]
  expect not tab.overflows_horizontally(css("html"))
}

test "each position of each of the chain's sliders has its own label" {
  tab = open_tab("/")
  names = ["strands", "pivot", "friction-gears", "friction-pulleys", "friction-lever"]
  expect tab.count(part(:chain, "[type=range]")) == names.size
  for name in names {
    ends = ["min", "max"].map(end => numbers_in(tab, :chain, "[name={name}]", end)[0])
    var labels = Set<Text>()
    for value in ends[0].to_int_clamped()..=ends[1].to_int_clamped() {
      set_controls(tab, :chain, [(name, value)])
      label = words_in(tab, :chain, "label:has([name={name}])")
      expect not labels.has(label)
      labels.add(label)
    }
  }
}

test "on any phone, the picture's numbers can be read all through a lift" {
  set_time_limit(120s)
  tab = open_on_phone()
  tab.resize(each(320, 375, 740), 740)
  build_rough_chain(tab)
  set_grip(tab, :two_fingers)
  expect readable_in_picture(tab) == ["50 N", "1,800 N", "0 m", "0 m"]
  guess(tab, :chain, "It will rise")
  for (percent, numbers) in [
    (100, ["≈16.96 N", "1,800 N", "37.44 m", "0.2 m"]),
    (1, ["≈16.96 N", "1,800 N", "0.3744 m", "0.002 m"]),
    (0, ["50 N", "1,800 N", "0 m", "0 m"]),
  ] {
    set_controls(tab, :chain, [("pull", percent)])
    expect readable_in_picture(tab).join(" | ") == numbers.join(" | ")
    expect not tab.overflows_horizontally(css("html"))
  }
}
