// Steps and questions that the page tests share.
import test_tabs { BrowserTab, css }

// Types each of these words, and presses Enter after it.
pub fn enter(tab: BrowserTab, words: Str) {
  for word in words.words() {
    tab.type("Your ending", word)
    tab.press_in("Your ending", "enter")
  }
}

pub fn words_in(tab: BrowserTab, selector: Str) -> Text { tab.texts(css(selector)).join(" ") }

pub fn poem_endings(tab: BrowserTab) -> Text { words_in(tab, ".verses b") }
