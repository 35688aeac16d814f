import test_tabs { css, open_tab }

import ./playing { enter, poem_endings, words_in }

with test_tabs

test "a reload keeps the conversation" {
  tab = open_tab("/meet/gatekeeper")
  enter(tab, "tea quay")
  tab.reload()
  enter(tab, "knee three")
  expect poem_endings(tab) == "late gate tea fee quay brie knee decree three key twice mice"
}

test "an address can't break the rules" {
  tab = open_tab("/meet/gatekeeper?said=tea.ee-{each("tea.ee", "key.ee", "knee.oat", "")}-brie.ee")
  expect poem_endings(tab) == "late gate tea fee"
  enter(tab, "quay")
  expect poem_endings(tab) == "late gate tea fee quay brie"
}

test "an official who doesn't exist has a way back" {
  tab = open_tab("/meet/dogcatcher")
  expect tab.is_visible("No such street") and tab.is_visible("Back to town")
}
