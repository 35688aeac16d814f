// Where things are on a touch screen, before and after a word is tapped.
import test_tabs { BrowserTab, css }

import ./playing { open_phone, poem_endings, words_in }

with test_tabs

const far = 5000.0

// Scrolls the page, and never the poem's box.
fn scroll_to(tab: BrowserTab, top: F64) {
  tab.scroll_by(css(".holders"), 0.0, 0.0)  // A step first brings its target into view.
  tab.scroll_by(css(".holders"), 0.0, top + tab.bounding_box(css("html")).y)
}

// A spent word tilts, so it's the middle of each that has to stay put.
fn middles(tab: BrowserTab) -> List<(F64, F64)> {
  tab.bounding_boxes(css(".tile")).map(box => (box.x + box.width / 2.0, box.y + box.height / 2.0))
}

fn expect_unmoved(tab: BrowserTab, before: [(F64, F64)]) {
  for at, (x, y) in middles(tab) {
    expect (x - before[at].0).abs() < 1.0 and (y - before[at].1).abs() < 1.0
  }
}

fn tap_still(tab: BrowserTab, word: Str) {
  before = middles(tab)
  tab.tap(word)
  expect_unmoved(tab, before)
}

test "buying EXCUSE moves no word, so a second tap on that spot does nothing" {
  set_time_limit(120s)
  excuse = "Buy excuse, to rhyme with shoes"
  tab = open_phone(360, 640, "/bargain/judge?said=goose.ooss-tale.ail-use.ooss")
  scroll_to(tab, 478.0)
  tap_still(tab, excuse)
  tab.finger_down(excuse, 20.0, 15.0)
  tab.finger_up()
  expect poem_endings(tab).ends_with("excuse snooze")
  expect words_in(tab, ".breath") == "1 breath left"
}

test "at the foot of the Ferrywoman's page, tapping a word moves none" {
  set_time_limit(120s)
  tab = open_phone(390, 664, "/meet/ferrywoman")
  scroll_to(tab, far)
  for word in ["four", "door", "snore"] { tap_still(tab, "Say {word}, to rhyme with oar") }
}

test "tapping a word after a hint moves none" {
  set_time_limit(120s)
  tab = open_phone(390, 664, "/meet/gatekeeper")
  scroll_to(tab, far)
  tab.tap("Hint")
  tap_still(tab, "Say tea, to rhyme with key")
  expect words_in(tab, ".hint") == ""
}
