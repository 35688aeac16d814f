import test_tabs { css, open_tab }

import ./playing { complaint, enter, poem_endings, shown_complaint, words_in }

with test_tabs

test "a typed word drops into its line, and is answered once it's said" {
  tab = open_tab("/meet/gatekeeper")
  expect tab.is_focused("Your ending")
  tab.type("Your ending", " Tea! ")
  expect words_in(tab, ".draft .verse") == "I have walked forty miles, and I’m gasping for tea."
  expect poem_endings(tab) == "late gate"
  tab.click("Say it")
  expect poem_endings(tab) == "late gate tea fee"
  expect tab.value("Your ending") == "" and tab.count(css(".draft")) == 0
}

test "a word can be typed as the speech bubbles write it, or in quotes" {
  tab = open_tab("/meet/gatekeeper")
  enter(tab, each("…tea!", "“tea”", "tea;"))
  expect poem_endings(tab) == "late gate tea fee"
}

test "a word can be typed with an emoji, in either of its forms" {
  tab = open_tab("/meet/gatekeeper")
  enter(tab, each("tea\u{2764}\u{fe0f}", "tea\u{203c}\u{fe0f}", "tea\u{2764}", "tea👍"))
  expect poem_endings(tab) == "late gate tea fee" and words_in(tab, ".breath") == "3 breaths left"
}

test "the field has room for as many of the longest emoji as of full stops" {
  kiss = "👩🏻\u{200d}\u{2764}\u{fe0f}\u{200d}💋\u{200d}👨🏿"
  tab = open_tab("/meet/gatekeeper")
  tab.paste("Your ending", each(".", kiss).repeat(21) + "tea")
  expect tab.value("Your ending").ends_with("tea")
  tab.click("Say it")
  expect poem_endings(tab) == "late gate tea fee"
}

test "a refusal names the word without its emoji, but with its digits" {
  choose = "Choose one of your own words, or a shared one."
  tab = open_tab("/meet/gatekeeper")
  for (typed, reason) in [
    ("tree\u{2764}\u{fe0f}", "TREE wasn’t dealt this time. {choose}"),
    ("\u{2764}\u{fe0f}", "Type the word that you want your line to end on."),
    ("tea2", "You have no line for TEA2. {choose}"),
  ] {
    expect complaint(tab, typed) == reason
  }
}

test "a word that can't be said is explained, and adds no line" {
  (word, reason) = each(
    ("tea", "TEA is spent. Nobody may end on the same word twice."),
    ("fee", "FEE is spent. Nobody may end on the same word twice."),
    ("decree", "Only the Gatekeeper has a line for DECREE."),
    ("key", "It’s no good your saying KEY. It has to come from the Gatekeeper."),
    ("orange", "You have no line for ORANGE. Choose one of your own words, or a shared one."),
    ("?", "Type the word that you want your line to end on."),
  )
  tab = open_tab("/meet/gatekeeper")
  expect complaint(tab, "tea {word}") == reason
  expect poem_endings(tab) == "late gate tea fee"
  tab.type("Your ending", "k")
  expect shown_complaint(tab) == ""
}

test "the Gatekeeper's first deal leaves out TREE, BOAT and FLEA, and typing them costs nothing" {
  tab = open_tab("/meet/gatekeeper")
  for (typed, word) in [("TREE", "TREE"), ("boat!", "BOAT"), ("FLEA", "FLEA")] {
    expect complaint(tab, typed)
      == "{word} wasn’t dealt this time. Choose one of your own words, or a shared one."
  }

  expect words_in(tab, ".breath") == "4 breaths left"
  enter(tab, "TEA QUAY KNEE THREE")
  expect words_in(tab, ".announcement p") == "You have won the key to the town."
}

test "a refusal tells a word that sits out from one that's unknown, theirs, a last resort or spent" {
  choose = "Choose one of your own words, or a shared one."
  (official, word, reason) = each(
    ("gatekeeper", "FLEA", "FLEA wasn’t dealt this time. {choose}"),
    ("gatekeeper", "ORANGE", "You have no line for ORANGE. {choose}"),
    ("gatekeeper", "MOAT", "Only the Gatekeeper has a line for MOAT."),
    ("gatekeeper", "KEY", "It’s no good your saying KEY. It has to come from the Gatekeeper."),
    ("gatekeeper", "GATE", "GATE is spent. Nobody may end on the same word twice."),
    ("ferrywoman", "DYED", "DYED wasn’t dealt this time. {choose}"),
    ("ferrywoman", "TREE", "You have no line for TREE. {choose}"),
  )
  tab = open_tab("/meet/{official}")
  opening = poem_endings(tab)
  expect complaint(tab, word) == reason
  expect words_in(tab, ".breath") == "4 breaths left" and poem_endings(tab) == opening
}

test "a word with two sounds waits for the player to choose one" {
  tab = open_tab("/meet/clerk")
  enter(tab, "bow")
  expect poem_endings(tab) == "sixteen seen" and tab.is_focused("Rhyme it with NOW")
  expect tab.texts(css(".draft .verse")) == [
    "I can curtsy. Or would you prefer a low bow?",
    "Here’s my form, in red tape, neatly tied in a bow.",
  ]
  tab.click("Rhyme it with CROW")
  expect poem_endings(tab) == "sixteen seen bow no" and tab.is_focused("Your ending")
  expect shown_complaint(tab) == ""
}

test "the opening couplet's endings are spent, but only with the official who said it" {
  spent = "is spent. Nobody may end on the same word twice."
  (official, word, reason, breath) = each(
    ("gatekeeper", "late", "LATE {spent}", 4),
    ("gatekeeper", "gate", "GATE {spent}", 4),
    ("mayor", "verse", "VERSE {spent}", 6),
    (
      "gatekeeper",
      "hat",
      "You have no line for HAT. Choose one of your own words, or a shared one.",
      4,
    ),
    (
      "gatekeeper",
      "verse",
      "You have no line for VERSE. Choose one of your own words, or a shared one.",
      4,
    ),
  )
  tab = open_tab("/meet/{official}")
  expect complaint(tab, word) == reason
  expect words_in(tab, ".breath") == "{breath} breaths left"
}
