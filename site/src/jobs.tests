import test_tabs { BrowserTab, css, open_tab, role, wait }
import ./geometry { floor_y, point, polar }
import ./helpers {
  account_amounts, build_chain, build_rough_chain, choose, drag_along, guess, guess_and_finish,
  lifted, part, position, set_controls, set_friction, set_grip, words_in,
}

with test_tabs

fn open_job(title: Str) -> BrowserTab {
  tab = open_tab("/")
  choose(tab, title)
  tab
}

fn advice(tab: BrowserTab) -> Text { words_in(tab, :chain, ".explanation strong") }
fn answer(tab: BrowserTab) -> Text { words_in(tab, :chain, ".question :is(h3, .badge)") }

test "the page opens in free play, and each job shows its terms, its piano and its height" {
  tab = open_tab("/")
  expect words_in(tab, :chain, "[role=tab][aria-selected=true]") == "Free play"
  expect tab.count(part(:chain, ":is(.terms, .goal)")) == 0
  for (title, weight, height, centimetres, rest) in [
    ("Onto the trolley", "2,400 N", "0.15 m", 15.0, "Whole hand | 1.8 m | None"),
    ("The concert grand", "4,800 N", "0.1 m", 10.0, "Two fingers | 16 m | 5%, 5%, 5%"),
    ("Rusty wheels", "1,800 N", "0.2 m", 20.0, "Two fingers | 11 m | 2%, 20%, 2%"),
    ("Up the step", "3,000 N", "0.2 m", 20.0, "Two fingers | 11.5 m | None"),
    ("Showing off", "2,000 N", "0.12 m", 12.0, "One finger | 40 m | 8%, 5%, 4%"),
  ] {
    choose(tab, title)
    expect words_in(tab, :chain, ".terms dd") == "{weight} | {height} | {rest}"
    expect words_in(tab, :chain, ":is(.goal, .weight)") == "{height} | {weight}"
    expect position(tab, :chain, ".goal").y == floor_y - centimetres
    expect words_in(tab, :lever, ".weight") == "1,800 N"
  }
}

test "a pull that's too long stops short, and the account has the work really done" {
  tab = open_job("Onto the trolley")
  expect tab.texts(part(:chain, "td"))[..4] == ["Hand on crank", "? N", "? m", "360 J"]
  guess(tab, :chain, "It will stop short")
  wait(4s)
  expect answer(tab) == "It stops short. | You guessed right"
  expect words_in(tab, :chain, ".explanation")
    == "Your 300 N reaches the piano as 4,320 N, which is 1,920 N more than its weight. "
      + "Your pull runs out after 1.8 m, and it hangs at 0.125 m. "
      + "A full lift of 0.15 m needs a pull of 2.16 m. Lower the ratio of any stage."
  expect tab.texts(part(:chain, "td"))[..4] == ["Hand on crank", "≈166.67 N", "2.16 m", "360 J"]
  expect words_in(tab, :chain, ":is(.floor-note, .strength)")
    == "Lifted 0.125 m | Pulled 1.8 m | ≈166.67 N"
  expect account_amounts(tab, :chain) == "300 J | 300 J | 0 J | 0 J | 0 J"
  expect lifted(tab, :chain) == 12.5 and tab.count(part(:chain, ".note")) == 0
  expect tab.value(part(:chain, "[name=pull]")) == "100"

  set_controls(tab, :chain, [("pull", 50)])
  expect words_in(tab, :chain, ".floor-note") == "Lifted 0.0625 m | Pulled 0.9 m"
  expect account_amounts(tab, :chain) == "150 J | 150 J | 0 J | 0 J | 0 J"
}

// The crank's arm is 40 cm, so each radian is 0.4 m of the pull.
fn turn_crank(tab: BrowserTab, radians: F64) {
  (hand, axle) = (position(tab, :chain, ".hand"), point(231.8, 224.0))
  drag_along(tab, :chain, [hand, axle + polar(150.0, (hand - axle).angle() - radians)])
}

test "at the longest pull the crank won't turn onward, but it winds back" {
  tab = open_job("Onto the trolley")
  guess_and_finish(tab, "It will stop short")
  hand = position(tab, :chain, ".hand")
  turn_crank(tab, 0.9)
  expect position(tab, :chain, ".hand") == hand and lifted(tab, :chain) == 12.5
  turn_crank(tab, -0.9)
  expect lifted(tab, :chain).is_near(10.0, 0.1)
}

test "a tie of forces stays, and exactly the longest pull gets there" {
  tab = open_job("Onto the trolley")
  build_chain(tab, [20, 30, 15, 40], 2, 21)
  guess(tab, :chain, "It will stay")
  expect answer(tab) == "It only balances. | You guessed right"
  expect words_in(tab, :chain, ".explanation").contains("as 2,400 N, which is exactly its weight")
  expect advice(tab) == "Raise the ratio of any stage."

  set_controls(tab, :chain, [("strands", 3)])
  guess_and_finish(tab, "It will stop short")
  expect answer(tab) == "It gets there! | Not what you guessed"
  expect words_in(tab, :chain, ":is(.floor-note, .strength)")
    == "Lifted 0.15 m | Pulled 1.8 m | 200 N"
  expect advice(tab) == "The job is done." and tab.count(part(:chain, ".note")) == 4
  expect tab.texts(css(".score")) == ["You’ve guessed right 1 of 2 times."]
}

test "a piano that only just stops short isn't printed as getting there" {
  tab = open_job("Onto the trolley")
  build_chain(tab, [12, 23, 36, 40], 2, 31)
  guess_and_finish(tab, "It will stop short")
  expect words_in(tab, :chain, ".formula strong") == "3565 / 297"
  expect words_in(tab, :chain, ".explanation")
    .contains("hangs at ≈0.1499 m. A full lift of 0.15 m needs a pull of ≈1.801 m.")
  expect words_in(tab, :chain, ".floor-note") == "Lifted ≈0.1499 m | Pulled 1.8 m"
  expect tab.texts(part(:chain, "td"))[2] == "≈1.801 m"
  expect account_amounts(tab, :chain) == "359.9 J | 359.9 J | 0 J | 0 J | 0 J"

  tab.resize(375, 740)
  expect words_in(tab, :chain, ".readings b") == "≈199.94 N | 2,400 N | 1.8 m | ≈0.1499 m"
}

test "partway through a pull that stops short, each amount is rounded in its own way" {
  tab = open_job("The concert grand")
  build_chain(tab, [23, 40, 15, 36], 3, 39)
  guess(tab, :chain, "It will stop short")
  set_controls(tab, :chain, [("pull", 37)])
  expect answer(tab) == "It stops short. | You guessed right"
  expect words_in(tab, :chain, ":is(.floor-note, .strength)")
    == "Lifted ≈0.03637 m | Pulled 5.92 m | ≈39.17 N"
  expect account_amounts(tab, :chain) == "231.9 J | 174.6 J | 21.1 J | 27.5 J | 8.7 J"
  expect words_in(tab, :chain, ".box-chart .of-hand")
    == "The pull that a full lift takes ≈39.17 N × ≈16.278 m = ≈637.6 J"
  expect words_in(tab, :chain, ".efficiency")
    == "This chain’s efficiency is ≈75.3%. "
      + "That’s the share of the work put in that a full lift would deliver: 480 J of ≈637.6 J."
}

test "rusty wheels need fewer wheels, and only a full lift's losses are told as a fact" {
  tab = open_job("Rusty wheels")
  set_controls(tab, :chain, [("pivot", 39), ("strands", 3)])
  guess_and_finish(tab, "It will stop short")
  expect words_in(tab, :chain, ".floor-note") == "Lifted ≈0.07835 m | Pulled 11 m"
  expect account_amounts(tab, :chain) == "239.4 J | 141 J | 9.2 J | 86.4 J | 2.8 J"
  expect advice(tab)
    == "No ratio alone will do: a full lift would take 611 J, and your strength times the longest "
      + "pull is only 550 J. Each wheel rubs, so try fewer wheels."
  expect words_in(tab, :chain, ".blame").ends_with("of the 611 J put in would turn into heat.")

  set_controls(tab, :chain, [("strands", 2)])
  guess_and_finish(tab, "It will stop short")
  expect words_in(tab, :chain, ".floor-note") == "Lifted ≈0.1175 m | Pulled 11 m"
  expect advice(tab) == "Lower the ratio of any stage."

  set_controls(tab, :chain, [("strands", 1)])
  guess_and_finish(tab, "It will get there")
  expect words_in(tab, :chain, ":is(.floor-note, .strength)")
    == "Lifted 0.2 m | Pulled 9.36 m | 48.96 N"
  expect account_amounts(tab, :chain) == "458.3 J | 360 J | 17.7 J | 73.4 J | 7.2 J"
  expect words_in(tab, :chain, ".blame").ends_with("of the 458.3 J put in turns into heat.")
}

test "the advice never asks her to turn locked friction down, or to drop wheels that don't rub" {
  tab = open_job("Rusty wheels")
  set_controls(tab, :chain, [("pivot", 36)])
  guess(tab, :chain, "It will stay")
  expect answer(tab) == "Friction holds it down. | You guessed right"
  expect advice(tab) == "Raise the ratio of any stage."

  choose(tab, "Up the step")
  guess(tab, :chain, "It will stay")
  expect advice(tab)
    == "No ratio alone will do: a full lift would take 600 J, and your strength times the longest "
      + "pull is only 575 J."
}

const locked = ["grip", "friction-gears", "friction-pulleys", "friction-lever"]

fn values(tab: BrowserTab, names: [Str]) -> Text {
  names.map(name => tab.value(part(:chain, "[name={name}]"))).join(" ")
}

test "a job locks the grip and the friction, and hers come back with her machines as she left them" {
  tab = open_tab("/")
  set_grip(tab, :two_fingers)
  set_friction(tab, 10, 10, 5)
  choose(tab, "Showing off")
  expect values(tab, locked) == "one_finger 8 5 4"
  expect locked.all(name => tab.is_disabled(part(:chain, "[name={name}]")))

  build_chain(tab, [10, 40, 12, 36], 8, 39)
  guess_and_finish(tab, "It will stop short")
  expect words_in(tab, :chain, ":is(.floor-note, .strength)")
    == "Lifted ≈0.03205 m | Pulled 40 m | ≈2.71 N"
  expect words_in(tab, :chain, ".explanation").contains("needs a pull of 149.76 m.")
  expect account_amounts(tab, :chain) == "108.3 J | 64.1 J | 15 J | 26.6 J | 2.6 J"

  choose(tab, "Free play")
  expect words_in(tab, :chain, ".weight") == "1,800 N" and lifted(tab, :chain) == 0.0
  expect values(tab, ["crank", "second", "third", "drum", "strands", "pivot"]) == "10 40 12 36 8 39"
  expect values(tab, locked) == "two_fingers 10 10 5"
  expect locked.all(name => tab.is_enabled(part(:chain, "[name={name}]")))
}

test "switching stops a pull that's playing, and choosing the same job again doesn't" {
  tab = open_job("Onto the trolley")
  guess(tab, :chain, "It will stop short")
  wait(1s)
  choose(tab, "Onto the trolley")
  expect lifted(tab, :chain) > 0.0

  tab.press_in(role(:tab, "Onto the trolley"), "right")
  expect words_in(tab, :chain, ".weight") == "4,800 N"
  tab.press("left")
  wait(1s)
  expect lifted(tab, :chain) == 0.0 and answer(tab) == "Will the piano get there?"
  tab.press_in("It will stop short", "enter")
  expect tab.is_focused(part(:chain, ".question"))
}

test "a guess in the chain names its efficiency, in a job or in free play" {
  tab = open_job("Onto the trolley")
  expect tab.count(css(".efficiency")) == 0
  guess(tab, :lever, "It will stay")
  guess(tab, :chain, "It will stop short")
  expect tab.texts(css(".efficiency")) == [
    "This chain’s efficiency is 100%. "
      + "That’s the share of the work put in that a full lift would deliver: 360 J of 360 J.",
  ]

  choose(tab, "Rusty wheels")
  set_controls(tab, :chain, [("pivot", 39), ("strands", 1)])
  guess(tab, :chain, "It will get there")
  expect words_in(tab, :chain, ".efficiency")
    == "This chain’s efficiency is ≈78.6%. "
      + "That’s the share of the work put in that a full lift delivers: 360 J of ≈458.3 J."

  choose(tab, "Free play")
  build_rough_chain(tab)
  guess(tab, :chain, "It will stay")
  expect words_in(tab, :chain, ".efficiency b") == "≈56.7%"
}

const no_machine = "No machine can do this"

test "each job can be called impossible once, and only one call is right" {
  tab = open_job("Up the step")
  tab.press_in(no_machine, "enter")
  expect tab.is_focused(css(".doubt"))
  expect words_in(tab, :chain, ".doubt [role=status]")
    == "You guessed right No machine can, since none adds any work. "
      + "The box’s 50 N × 11.5 m is 575 J, but the piano’s 3,000 N × 0.2 m is 600 J."

  choose(tab, "Showing off")
  tab.click(no_machine)
  expect words_in(tab, :chain, ".doubt [role=status]")
    == "Not what you guessed Some chain can do this job."
  expect tab.texts(css(".score")) == ["You’ve guessed right 1 of 2 times."]
  expect tab.texts(css(".settled")) == ["Up the step Rightly called impossible"]
  for title in ["Up the step", "Showing off"] {
    choose(tab, title)
    expect not tab.is_visible(no_machine)
  }

  build_chain(tab, [12, 40, 15, 36], 3, 39)
  guess_and_finish(tab, "It will get there")
  expect words_in(tab, :chain, ".floor-note") == "Lifted 0.12 m | Pulled 37.44 m"
  expect tab.texts(css(".jobs li")) == [
    "Onto the trolley Open",
    "The concert grand Open",
    "Rusty wheels Open",
    "Up the step Rightly called impossible",
    "Showing off Done, with an efficiency of ≈72.1%",
  ]
}

test "a job that's done can't be called impossible, even once her machines have changed" {
  tab = open_job("The concert grand")
  set_controls(tab, :chain, [("strands", 3), ("pivot", 39)])
  expect tab.is_visible(no_machine)
  guess(tab, :chain, "It will stay")
  set_controls(tab, :chain, [("strands", 1)])
  expect not tab.is_visible(no_machine)
}

test "calling a job impossible leaves a rising piano and her other guess alone" {
  tab = open_job("Onto the trolley")
  guess(tab, :chain, "It will stop short")
  wait(1s)
  before = lifted(tab, :chain)
  tab.click(no_machine)
  expect 0.0 < before <= lifted(tab, :chain) < 12.5
  wait(3s)
  expect lifted(tab, :chain) == 12.5 and answer(tab) == "It stops short. | You guessed right"
}
