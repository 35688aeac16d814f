// Steps and questions that the page tests share.
import json
import test_tabs { BrowserTab, css, open_blank_tab }

import ./sounds { Gift }
import ./winnings { Keepsake, Winnings }

// Opens a page with just these gifts in the anthology.
pub fn open_with(gifts: [Gift], address: Str) -> BrowserTab {
  tab = blank_tab_with(gifts)
  tab.visit(address)
  tab
}

// Opens a page on a touch screen, with every gift in the anthology.
pub fn open_phone(width: Int, height: Int, address: Str) -> BrowserTab {
  tab = blank_tab_with(Gift.all)
  tab.add_touch_screen()
  tab.resize(width, height)
  tab.visit(address)
  tab
}

fn blank_tab_with(gifts: [Gift]) -> BrowserTab {
  var mine = Winnings()
  for gift in gifts { mine.add(Keepsake { gift, lines: [] }) }
  tab = open_blank_tab()
  tab.store(:local, "winnings", json.encode(mine))
  tab
}

// Types each of these words, and presses Enter after it.
pub fn enter(tab: BrowserTab, words: Str) {
  for word in words.words() {
    tab.type("Your ending", word)
    tab.press_in("Your ending", "enter")
  }
}

pub fn words_in(tab: BrowserTab, selector: Str) -> Text { tab.texts(css(selector)).join(" ") }

pub fn poem_endings(tab: BrowserTab) -> Text { words_in(tab, ".verses b") }
