import test_tabs { open_tab }
import ./helpers { guess, part, words_in }

with test_tabs

test "a bare hand can't lift the piano, and the page says by how much" {
  tab = open_tab("/")
  expect words_in(tab, :bare, "h3") == "Will the piano rise?"
  guess(tab, :bare, "It will rise")
  expect words_in(tab, :bare, "h3") == "It stays put."
  expect words_in(tab, :bare, ".badge") == "Not what you guessed"
  expect words_in(tab, :bare, ".explanation")
    == "Your 300 N reaches the piano as 300 N, which is 1,500 N short of its weight. "
      + "Your ratio is 1, and it has to be more than 6. You need a machine."
  expect tab.is_focused(part(:bare, ".question"))
}
