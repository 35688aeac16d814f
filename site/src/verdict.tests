import test_tabs { css, open_tab }

import ./playing { enter, poem_endings, words_in }

with test_tabs

const goat_link = "/meet/gatekeeper?said=coat.oat-throat.oat"

test "a friend's prize isn't mine until I say the last line myself" {
  tab = open_tab("/meet/gatekeeper?said=tea.ee-quay.ee-knee.ee-three.ee")
  expect poem_endings(tab) == "late gate tea fee quay brie knee decree three key twice mice"
  expect words_in(tab, ".announcement > *")
    == "Cornered! This poem won the key to the town, but that gift isn’t yours yet."
  expect not tab.screen().contains("You have won") and tab.is_visible("Anthology 0/16")

  tab.click("Take it back")
  enter(tab, "three")
  if each(false, true) { tab.reload() }
  expect words_in(tab, ".announcement > *") == "Cornered! You have won the key to the town."
  expect tab.is_visible("On to the Ferrywoman") and tab.is_visible("Anthology 1/16")
}

test "a friend's booby prize isn't mine to keep" {
  tab = open_tab(goat_link)
  expect words_in(tab, ".announcement > *")
    == "Fobbed off! This poem won Susan the goat, but that gift isn’t yours yet."
  tab.click(css(".verdict .primary"))
  expect poem_endings(tab) == "late gate" and words_in(tab, ".breath") == "4 breaths left"
  expect tab.is_visible("Anthology 0/16")
}

test "a friend's win in a rematch leads to the start of that rematch" {
  tab = open_tab(
    "/meet/mayor?deal=31415&said=sows.owz-froze.ohz-spouse.owss-bows.ohz-verbose.ohss-nose.ohz"
  )
  tab.click(css(".verdict .primary"))
  expect tab.has_text(css(".eyebrow"), "Rematch 31415") and poem_endings(tab) == "curse verse"
  expect words_in(tab, ".breath") == "6 breaths left" and tab.is_focused("Your ending")
  tab.visit("/")
  expect tab.has_text(css(".welcome"), "is cursed")
}

test "a link to a gift that I have says that it's mine, and leaves my poem alone" {
  tab = open_tab("/meet/gatekeeper")
  enter(tab, "brie coat throat")
  tab.visit(goat_link)
  expect words_in(tab, ".announcement p") == "Wrong corner. Still, you may keep Susan the goat."
  tab.click("Anthology 1/16")
  expect poem_endings(tab) == "late gate brie tea coat moat throat goat hat that"
}
