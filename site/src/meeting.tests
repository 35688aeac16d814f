import test_tabs { css, open_tab }

import ./playing { enter, poem_endings, words_in }

with test_tabs

test "a reload keeps the conversation" {
  tab = open_tab("/meet/gatekeeper")
  enter(tab, "tea quay")
  tab.reload()
  enter(tab, "knee three")
  expect poem_endings(tab) == "late gate tea fee quay brie knee decree three key twice mice"
}

test "an address can't break the rules" {
  tab = open_tab("/meet/gatekeeper?said=tea.ee-{each("tea.ee", "key.ee", "knee.oat", "")}-brie.ee")
  expect poem_endings(tab) == "late gate tea fee"
  enter(tab, "quay")
  expect poem_endings(tab) == "late gate tea fee quay brie"
}

test "an official who doesn't exist has a way back" {
  tab = open_tab("/meet/dogcatcher")
  expect tab.is_visible("No such street") and tab.is_visible("Back to town")
}

test "each couplet costs a breath, and a refused word costs none" {
  tab = open_tab("/meet/gatekeeper")
  expect words_in(tab, ".breath") == "4 breaths left"
  enter(tab, "tea tea orange quay knee")
  expect words_in(tab, ".breath") == "1 breath left"
  expect tab.count(css(".puff")) == 4 and tab.count(css(".puff.gone")) == 3
}

test "the verdict says how it ended" {
  (words, verdict) = each(
    ("tea quay knee three", "Cornered! You have won the key to the town."),
    ("coat throat", "Fobbed off! Wrong corner. Still, you may keep Susan the goat."),
    ("knee three quay coat", "Out of breath The Gatekeeper outlasted you. There is a way, though."),
  )
  tab = open_tab("/meet/gatekeeper")
  enter(tab, words)
  expect words_in(tab, ".announcement > *") == verdict
  expect not tab.is_visible("Your ending") and tab.is_focused(css("#verdict"))
  expect tab.count(css(".tile:enabled")) == 0
}

test "a couplet can be taken back, even after the end" {
  tab = open_tab("/meet/gatekeeper")
  expect tab.is_disabled("Take it back")
  enter(tab, "tea coat throat")
  tab.click("Take it back")
  expect poem_endings(tab) == "late gate tea fee coat moat"
  expect words_in(tab, ".breath") == "2 breaths left"
  tab.type("Your ending", "kn")
  tab.click("Start over")
  expect poem_endings(tab) == "late gate" and tab.value("Your ending") == ""
}

test "new words start a new conversation, which survives a reload" {
  tab = open_tab("/meet/gatekeeper")
  first_deal = words_in(tab, ".tile")
  enter(tab, "tea")
  tab.click("Deal new words")
  expect words_in(tab, ".tile") != first_deal and poem_endings(tab) == "late gate"

  enter(tab, tab.texts(css(".like-key .tile:enabled"))[0])
  (dealt, endings) = (words_in(tab, ".tile"), poem_endings(tab))
  tab.reload()
  expect words_in(tab, ".tile") == dealt and poem_endings(tab) == endings
  expect tab.count(css(".verses li")) == 4

  tab.back()
  expect words_in(tab, ".tile") == first_deal and poem_endings(tab) == "late gate tea fee"
  tab.forward()
  tab.click("Back to the first deal")
  expect words_in(tab, ".tile") == first_deal and poem_endings(tab) == "late gate"
}

test "an old link to a rematch opens the poem that it always has" {
  tab = open_tab(
    "/meet/mayor?deal=31415&said=sows.owz-froze.ohz-spouse.owss-bows.ohz-verbose.ohss-nose.ohz"
  )
  expect poem_endings(tab)
    == "curse verse sows browse froze suppose spouse grouse bows rows verbose morose nose prose "
      + "time rhyme"
  expect tab.has_text(css(".eyebrow"), "Rematch 31415") and tab.is_visible("Cornered!")
}

test "an address whose deal isn't a number opens the first deal" {
  tab = open_tab("/meet/gatekeeper?deal={each("abc", "", "99999999999999999999")}")
  expect words_in(tab, ".tile b") == "knee three tea fee quay brie decree throat coat moat"
}

test "each line says who spoke it" {
  tab = open_tab("/meet/judge")
  enter(tab, "news")
  expect words_in(tab, ".verses .speaker") == "Judge You You Judge"
}
