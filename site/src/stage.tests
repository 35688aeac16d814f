import test_tabs { css, open_tab }

import ./playing { enter, open_with, words_in }

with test_tabs

test "the gatekeeper gets more worried as his evasions go" {
  tab = open_tab("/meet/gatekeeper")
  expect tab.name_of(css(".stage")) == "The Gatekeeper, looking smug"
  for (word, bubbles, feeling) in [
    ("tea", "…tea! …fee!", "uneasy"), ("quay", "…quay! …brie!", "frantic"),
    ("knee", "…knee! …decree!", "frantic"), ("three", "…three! …key!", "beaten"),
  ] {
    enter(tab, word)
    expect words_in(tab, ".bubble text") == bubbles
    expect tab.name_of(css(".stage")) == "The Gatekeeper, looking {feeling}"
  }
}

test "the gatekeeper isn't worried about losing a booby prize" {
  tab = open_tab("/meet/gatekeeper")
  enter(tab, "coat")
  expect tab.name_of(css(".stage")) == "The Gatekeeper, looking smug"
  enter(tab, "throat")
  expect tab.name_of(css(".stage")) == "The Gatekeeper, looking gloating"
}

test "the gift that's handed over is the one that the official named" {
  (words, gift) = each(("coat throat", "goat"), ("tea quay knee three", "key"))
  tab = open_tab("/meet/gatekeeper")
  expect tab.count(css(".handed-over")) == 0
  enter(tab, words)
  expect tab.attribute(css(".handed-over > g"), "data-gift") == gift
}

test "with two prizes to guard, the ferrywoman worries about the weaker" {
  tab = open_tab("/meet/ferrywoman")
  enter(tab, "four snore pour")
  expect tab.name_of(css(".stage")) == "The Ferrywoman, looking frantic"
}

test "the official holds the bribe from when it's used until it's taken back" {
  tab = open_with([:eel], "/bargain/innkeeper")
  enter(tab, "tweed bread")
  expect tab.count(css(".pocketed")) == 0
  for word in ["said", "dead"] {
    enter(tab, word)
    expect tab.attribute(css(".pocketed > g"), "data-gift") == "eel"
  }

  expect tab.name_of(css(".stage")) == "The Innkeeper, looking frantic, with the eel"
  for _ in 0..2 { tab.click("Take it back") }
  expect tab.count(css(".pocketed")) == 0
}
