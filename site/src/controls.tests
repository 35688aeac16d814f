import test_tabs { open_tab }

import ./playing { enter, hint, shown_hint, words_in }

with test_tabs

test "a hint names a word and its sound, and goes once the turn is over" {
  tab = open_tab("/meet/clerk")
  expect hint(tab) == "Your muse whispers: try BOW, to rhyme with CROW."
  expect words_in(tab, ".breath") == "5 breaths left"
  tab.click("Say bow, to rhyme with crow")
  expect shown_hint(tab) == "" and tab.is_focused("Your ending")
}

test "after a mistake, the hint says how far to go back" {
  tab = open_tab("/meet/innkeeper")
  enter(tab, "need head plead")
  for distance in ["2 couplets", "1 couplet"] {
    expect hint(tab) == "Your muse sighs: you can’t win from here. Take back {distance}."
    tab.click("Take it back")
    expect tab.is_focused("Your ending")
  }

  expect hint(tab) == "Your muse whispers: try PLEAD, to rhyme with SWEDE."
}

test "a player who is lost for words can ask where it went wrong" {
  tab = open_tab("/meet/innkeeper")
  enter(tab, "head shed plead agreed")
  expect tab.is_visible("Lost for words") and words_in(tab, ".breath") == "1 breath left"
  expect hint(tab) == "Your muse sighs: you can’t win from here. Take back 4 couplets."
}

test "there's no hint once a gift has been given" {
  tab = open_tab("/meet/gatekeeper")
  enter(tab, each("coat throat", "tea quay knee three"))
  expect tab.is_disabled("Hint")
}
