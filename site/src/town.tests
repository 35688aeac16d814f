import test_tabs { css, open_tab }

import ./officials { Official }
import ./playing { enter, open_with, poem_endings, words_in }
import ./saves { store_at }

with test_tabs

const cornered = ".door:has(.seal) h2"

test "the first game in README.md runs as it's shown there" {
  tab = open_tab("/")
  tab.click("Face the Gatekeeper")
  expect words_in(tab, ".like-key :is(.shared, .theirs) b") == "tea fee quay brie decree"
  enter(tab, "tea quay knee three")
  expect tab.texts(css(".verses .verse"))[2..10] == [
    "I have walked forty miles, and I’m gasping for tea.",
    "There’s a form, and a form for the form, and a fee.",
    "I was sick on the boat, and again on the quay.",
    "I was bribed once before, and I still smell of brie.",
    "Look, I’m begging you nicely. I’m down on one knee.",
    "All the hinges are resting, by royal decree.",
    "You will open this gate when I’ve counted to three!",
    "Oh, there must be another… no… Blast! Here’s the key.",
  ]
  expect words_in(tab, ".announcement > *") == "Cornered! You have won the key to the town."
}

test "the whole town can be played through, from the gate to the lifting of the curse" {
  set_time_limit(120s)
  tab = open_tab("/")
  expect tab.has_text(css(".welcome"), "is cursed") and tab.count(css(cornered)) == 0
  tab.click("Face the Gatekeeper")
  enter(tab, "tea quay knee three")
  tab.click("On to the Ferrywoman")
  enter(tab, "four snore pour shore")
  tab.click("On to the Innkeeper")
  enter(tab, "need plead bread said head")
  tab.click("On to the Clerk")
  tab.click("Say bow, to rhyme with crow")
  enter(tab, "vow how allow")
  tab.click("Say row, to rhyme with now")
  tab.click("On to the Judge")
  enter(tab, "news jail queues deduce tale")
  tab.click("Say use, to rhyme with loose")
  tab.click("On to the Mayor")
  tab.click("Say house, to rhyme with cows")
  enter(tab, "nose browse")
  tab.click("Say close, to rhyme with prose")
  enter(tab, "morose")
  tab.click("Say bows, to rhyme with prose")
  tab.click("Back to town")
  expect tab.has_text(css(".welcome"), "The curse is lifted") and tab.count(css(cornered)) == 6
}

test "a booby prize is kept, but only a prize corners an official" {
  tab = open_tab("/meet/gatekeeper")
  enter(tab, "coat throat")
  tab.visit("/meet/ferrywoman")
  enter(tab, "four snore pour shore")
  tab.visit("/")
  expect words_in(tab, cornered) == "The Ferrywoman" and tab.is_visible("Face the Gatekeeper")
  expect tab.count(css(".held")) == 2
  expect tab.count(css(".held [data-gift=goat], .held [data-gift=oar]")) == 2
}

test "after a loss, the way on is to try again" {
  tab = open_tab("/meet/gatekeeper")
  enter(tab, "coat throat")
  expect not tab.is_visible("On to the Ferrywoman")
  tab.click("Try again")
  expect poem_endings(tab) == "late gate" and tab.is_focused("Your ending")
}

test "a link to someone else's win shows their poem, and wins nothing" {
  tab = open_tab("/meet/gatekeeper?said=tea.ee-quay.ee-knee.ee-three.ee")
  expect tab.is_visible("Cornered!")
  tab.visit("/")
  expect tab.count(css(".held")) == 0
}

test "two tabs that play at once both keep what they win" {
  (first, second) = (open_tab("/meet/gatekeeper"), open_tab("/meet/ferrywoman"))
  for (at_gate, at_river) in [
    ("tea", "four"), ("quay", "snore"), ("knee", "pour"), ("three", "shore"),
  ] {
    enter(first, at_gate)
    enter(second, at_river)
  }

  first.visit("/")
  expect words_in(first, cornered) == "The Gatekeeper The Ferrywoman"
}

test "a saved anthology that can't be read doesn't stop the game" {
  tab = open_tab("/meet/gatekeeper")
  store_at(tab, :spare_anthology, "scribble")
  tab.reload()
  enter(tab, "tea quay knee three")
  tab.visit("/")
  expect words_in(tab, cornered) == "The Gatekeeper"
}

test "the town and each meeting say what's coveted, and lead to the bargain" {
  set_time_limit(120s)
  official = each(Official.all)
  tab = open_tab(each("/", "/meet/{official.name}", "/meet/{official.name}?deal=2"))
  tab.click("The {official.title} covets the {official.covets.name}. Drive a hard bargain")
  expect tab.address() == "/bargain/{official.name}"

  // The gift is to be had from the official before.
  tab.click(css(".bribe a"))
  expect tab.address() == "/meet/{Official.all[(Int(official) + 5) % 6].name}"
}

test "the six bargains lead on to one another, and only all six seals change the welcome" {
  set_time_limit(120s)
  tab = open_with([:cows, :goat, :eel, :swede, :crow, :shoes, :prose], "/bargain/gatekeeper")
  town = open_tab("/")
  enter(tab, "quay decree fee flea")
  tab.click("On to the Ferrywoman")
  enter(tab, "guide tide cried wide")
  tab.click("On to the Innkeeper")
  enter(tab, "tweed bread said dead")
  tab.click("Say read, to rhyme with bed")
  tab.click("On to the Clerk")
  tab.click("Say bow, to rhyme with crow")
  enter(tab, "no vow allow how")
  tab.click("On to the Judge")
  enter(tab, "goose tale")
  tab.click("Say use, to rhyme with loose")
  enter(tab, "excuse abuse")
  tab.click("On to the Mayor")
  enter(tab, "verbose suppose spouse toes allows")
  expect town.count(css(".bribed")) == 5 and town.has_text(css(".welcome"), "“orange,”")
  enter(tab, "bows")
  tab.click("Back to town")
  expect tab.count(css(".bribed")) == 6 and tab.has_text(css(".welcome"), "in your pocket")
  expect tab.is_visible("Anthology 12/16")
}
