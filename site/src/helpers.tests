// Steps and questions that the page tests share. Each is about one figure.
import test_tabs { BrowserTab, css }
import ./workshop { Figure }

pub fn part(figure: Figure, selector: Str) -> Text { css("#{figure.name} {selector}") }

pub fn guess(tab: BrowserTab, figure: Figure, words: Str) {
  tab.click(css("#{figure.name} button", text: words))
}

pub fn words_in(tab: BrowserTab, figure: Figure, selector: Str) -> Text {
  tab.texts(part(figure, selector)).join(" | ")
}
