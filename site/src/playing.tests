// Steps and questions that the page tests share.
import json
import test_tabs { BrowserTab, css, open_blank_tab }

import ./anthology { Keepsake, Anthology }
import ./saves { store_at }
import ./sounds { Gift }

// Opens a page with just these gifts in the anthology.
pub fn open_with(gifts: [Gift], address: Str) -> BrowserTab {
  tab = blank_tab_with(gifts)
  tab.visit(address)
  tab
}

// Opens a page on a touch screen, with every gift in the anthology.
pub fn open_phone(width: Int, height: Int, address: Str) -> BrowserTab {
  tab = blank_tab_with(Gift.all)
  tab.add_touch_screen()
  tab.resize(width, height)
  tab.visit(address)
  tab
}

fn blank_tab_with(gifts: [Gift]) -> BrowserTab {
  tab = open_blank_tab()
  store_at(tab, :spare_anthology, save_with(gifts))
  tab
}

pub fn save_with(gifts: [Gift]) -> Text {
  var mine = Anthology()
  for gift in gifts { mine.add(Keepsake { gift, lines: [] }) }
  json.encode(mine)
}

// Types each of these words, and presses Enter after it.
pub fn enter(tab: BrowserTab, words: Str) {
  for word in words.words() {
    tab.type("Your ending", word)
    tab.press_in("Your ending", "enter")
  }
}

// Quick ways to a gift, each with the endings of its poem.
pub table Win | address: Str          | words: Str              | endings: Str {
  goat        | "/meet/gatekeeper"    | "coat throat"           | "late gate coat moat throat goat hat that"
  slower_goat | "/meet/gatekeeper"    | "brie coat throat"      | "late gate brie tea coat moat throat goat hat that"
  key         | "/meet/gatekeeper"    | "tea quay knee three"   | "late gate tea fee quay brie knee decree three key twice mice"
  eel         | "/meet/ferrywoman"    | "deal meal"             | "stare there deal wheel meal eel sleeve leave"
  bribed_ride | "/bargain/ferrywoman" | "guide tide cried wide" | "stare there guide side tide bride cried dyed crew do wide ride wet yet"
}

pub fn play(tab: BrowserTab, wins: [Win]) {
  for win in wins {
    tab.visit(win.address)
    enter(tab, win.words)
  }
}

pub fn words_in(tab: BrowserTab, selector: Str) -> Text { tab.texts(css(selector)).join(" ") }

pub fn poem_endings(tab: BrowserTab) -> Text { words_in(tab, ".verses b") }

// The words in play, spent or not.
pub fn dealt(tab: BrowserTab) -> Text { words_in(tab, ".tile :is(b, del)") }

// Asks for a hint, and returns it.
pub fn hint(tab: BrowserTab) -> Text {
  tab.click("Hint")
  shown_hint(tab)
}

pub fn shown_hint(tab: BrowserTab) -> Text { words_in(tab, ".hint") }

// Enters these words, and returns why the last one was refused.
pub fn complaint(tab: BrowserTab, words: Str) -> Text {
  enter(tab, words)
  shown_complaint(tab)
}

pub fn shown_complaint(tab: BrowserTab) -> Text { words_in(tab, ".complaint") }
