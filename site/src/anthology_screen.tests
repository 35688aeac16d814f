import test_tabs { css, open_tab }

import ./playing { enter, poem_endings }

with test_tabs

test "the anthology starts out empty, and a lost conversation leaves it so" {
  tab = open_tab("/anthology")
  tab.click("Face the Gatekeeper")
  enter(tab, "knee three quay coat")
  tab.click("Anthology 0/16")
  expect tab.count(css("article")) == 0
    and tab.has_text(css(".tally"), "You have 0 of the town’s 16 gifts.")
}

test "a gift counts once, and keeps its latest poem" {
  tab = open_tab("/meet/gatekeeper")
  for words in ["coat throat", "tea quay knee three", "brie coat throat"] {
    enter(tab, words)
    tab.click("Start over")
  }

  tab.click("Anthology 2/16")
  tab.reload()
  expect tab.texts(css("h2")) == [
    "How I got the key to the town from the Gatekeeper",
    "How I got Susan the goat from the Gatekeeper",
  ]
  expect poem_endings(tab)
    == "late gate tea fee quay brie knee decree three key twice mice "
      + "late gate brie tea coat moat throat goat hat that"
}

test "a gift's poem stays as it was won, through a take-back, a loss and another gift" {
  tab = open_tab("/meet/gatekeeper")
  enter(tab, "coat throat")
  tab.click("Take it back")
  enter(tab, "knee three quay")
  expect tab.is_visible("Out of breath")
  tab.visit("/meet/ferrywoman")
  enter(tab, "deal meal")
  tab.click("Anthology 2/16")
  expect poem_endings(tab)
    == "late gate coat moat throat goat hat that stare there deal wheel meal eel sleeve leave"
}

test "a gift from a rematch is kept, with that rematch's poem" {
  tab = open_tab("/meet/mayor?deal=31415&said=sows.owz-froze.ohz-spouse.owss-bows.ohz")
  enter(tab, "verbose nose")
  tab.click("Anthology 1/16")
  expect poem_endings(tab)
    == "curse verse sows browse froze suppose spouse grouse bows rows verbose morose nose prose "
      + "time rhyme"
}

test "a finished poem can be copied, there and then or from the anthology" {
  tab = open_tab("/meet/gatekeeper")
  enter(tab, "coat throat")
  if each(false, true) { tab.click("Anthology 1/16") }
  tab.click("Copy the poem")
  expect tab.is_visible("The poem is on your clipboard.")
  expect tab.copied() == """
    How I got Susan the goat from the Gatekeeper

    Gatekeeper: Who goes there? Go away. It is dreadfully late.
    Me: I have come for the thing that will open this gate.

    Me: It is starting to sleet, and I haven’t a coat.
    Gatekeeper: The last fellow who asked is still down in the moat.

    Me: I have stood here so long I’ve a frog in my throat.
    Gatekeeper: You have beaten me, stranger. Here. Take it. My goat.

    Me: But the gate is still locked! And it’s eating my hat!
    Gatekeeper: She’s called Susan. No refunds. And that, friend, is that.
    """
}

test "a lost conversation is a whole poem too" {
  tab = open_tab("/meet/gatekeeper")
  enter(tab, "knee three quay coat")
  expect poem_endings(tab) == "late gate knee tea three fee quay brie coat moat enough rough"
  tab.click("Copy the poem")
  expect tab.copied() is some(text)
    and text.lines()[0] == "How I got nothing at all from the Gatekeeper"
}
