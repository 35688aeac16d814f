import test_tabs { BrowserTab, css, open_blank_tab, open_tab }

import ./playing { Win, enter, open_with, play, poem_endings, words_in }
import ./saves {
  Place, anthology_places, has_saved_nothing, old_save, seal_places, store_at, store_in_each,
  stored_at, warns_of_gifts, warns_of_seals,
}

with test_tabs

const won_bed = "/bargain/innkeeper?said=tweed.eed-bread.ed-said.ed-dead.ed-read.ed"

fn bribe_innkeeper(tab: BrowserTab) {
  tab.visit("/bargain/innkeeper")
  enter(tab, "tweed bread said dead")
  tab.click("Say read, to rhyme with bed")
}

fn has_innkeepers_seal(tab: BrowserTab, place: Place) -> Bool {
  stored_at(tab, place) is some(text) and text.contains("innkeeper")
}

fn sealed(tab: BrowserTab) -> Text {
  tab.visit("/")
  words_in(tab, ".door:has(.bribed) h2")
}

test "a bargain's prize earns a seal, which outlasts a reload and a win in the first deal" {
  tab = open_with([:eel], "/")
  bribe_innkeeper(tab)
  tab.click("Town")
  expect words_in(tab, ".seal") == "Cornered Bribed" and sealed(tab) == "The Innkeeper"
  tab.visit("/meet/innkeeper")
  enter(tab, "need plead bread said head")
  expect tab.is_visible("Cornered!") and sealed(tab) == "The Innkeeper"
}

test "a seal that couldn't be saved is saved along with the next gift" {
  tab = open_with([:eel], "/")
  tab.set_storage_full(true)
  bribe_innkeeper(tab)
  expect tab.is_visible("Your changes couldn't be saved on this device.")
  tab.set_storage_full(false)
  tab.click("Town")
  tab.click("Face the Gatekeeper")
  enter(tab, Win.goat.words)
  expect sealed(tab) == "The Innkeeper"
}

test "an open tab saves its seals again after both copies are damaged" {
  tab = open_with([:eel], "/")
  bribe_innkeeper(tab)
  store_in_each(tab, seal_places, "scribble")
  tab.click("Take it back")
  tab.click("Say read, to rhyme with bed")
  expect sealed(tab) == "The Innkeeper"
}

test "a first deal's prize, a rematch's, and a bargain's booby prize or loss earn no seal" {
  (address, word, verdict) = each(
    ("/meet/innkeeper?said=need.eed-plead.eed-bread.ed-said.ed", "head", "Cornered!"),
    ("/meet/ferrywoman?deal=5&said=tide.ide-guide.ide-wide.ide", "side", "Cornered!"),
    ("/bargain/innkeeper?said=lead.eed", "need", "Fobbed off!"),
    ("/bargain/innkeeper?said=steed.eed-dead.ed-read.ed-need.eed", "instead", "Out of breath"),
  )
  tab = open_with([:eel], address)
  enter(tab, word)
  expect tab.is_visible(verdict) and sealed(tab) == ""
}

test "a link to a bargain's prize earns nothing, and I can't finish it without the eel" {
  tab = open_tab(won_bed)
  expect poem_endings(tab)
    == "night right tweed lead bread head tip grip said instead dead shed read bed egg leg"
  expect words_in(tab, ".announcement p")
    == "This poem won a bed for the night, but that gift isn’t yours yet."
  tab.click("Take it back")
  expect not tab.is_visible("Your ending") and tab.is_disabled("Say read, to rhyme with bed")
  expect tab.has_text(css(".bribe"), "wants the eel")
  expect sealed(tab) == "" and tab.count(css(".seal")) == 0 and tab.is_visible("Anthology 0/16")
  expect has_saved_nothing(tab)
}

test "an anthology that was saved with no seals keeps its poems, and opens a bargain" {
  tab = open_tab("/")
  store_in_each(tab, anthology_places, old_save)
  tab.visit("/anthology")
  expect poem_endings(tab) == "key goat" and sealed(tab) == "" and not warns_of_seals(tab)
  tab.visit("/bargain/ferrywoman")
  enter(tab, "guide")
  expect poem_endings(tab) == "stare there guide side"
}

test "a seal outlasts an older page's saving, a crash, or damage to either copy" {
  set_time_limit(120s)
  tab = open_with([:eel], "/")
  bribe_innkeeper(tab)
  store_in_each(tab, anthology_places, old_save)
  place = each(seal_places)
  store_at(tab, place, each(none, some("scribble"), some("\{}")))
  expect sealed(tab) == "The Innkeeper" and not warns_of_seals(tab)

  // The next gift mends that copy.
  tab.click("Face the Ferrywoman")
  enter(tab, Win.eel.words)
  expect has_innkeepers_seal(tab, place)
}

test "the town says when no copy of the seals can be read, and the next seal destroys neither" {
  set_time_limit(120s)
  tab = open_with([:eel], "/")
  damaged = each("scribble", "\{}", `{"bribed":["dogcatcher"]}`)
  store_at(tab, :lasting_seals, damaged)
  if each(false, true) { store_at(tab, :spare_seals, damaged) }
  expect sealed(tab) == "" and warns_of_seals(tab)
  bribe_innkeeper(tab)
  expect sealed(tab) == "The Innkeeper" and not warns_of_seals(tab)
  expect tab.stored(:unsent, "seals.unread") == damaged
}

test "two tabs that bargain at once both keep their seals" {
  first = open_with([:cows, :goat], "/bargain/gatekeeper")
  second = open_tab("/bargain/ferrywoman")
  for (at_gate, at_river) in [
    ("quay", "guide"), ("decree", "tide"), ("fee", "cried"), ("flea", "wide"),
  ] {
    enter(first, at_gate)
    enter(second, at_river)
  }

  expect sealed(first) == "The Gatekeeper The Ferrywoman"
}

test "a link to a bargain whose prize I have says that the seal is still to be earned" {
  tab = open_with([:eel, :bed], won_bed)
  expect words_in(tab, ".announcement p")
    == "You have won a bed for the night. The “Bribed” seal is still to be earned."
  expect tab.is_visible("Play it from the start") and sealed(tab) == ""
  tab.visit(won_bed)
  tab.click("Take it back")
  tab.click("Say read, to rhyme with bed")
  expect tab.is_visible("On to the Clerk") and sealed(tab) == "The Innkeeper"
}

test "a tab that missed a seal puts it in both copies with its next gift" {
  tab = open_tab("/meet/gatekeeper")
  store_at(tab, each(seal_places), `{"bribed":["innkeeper"]}`, is_heard: false)
  enter(tab, Win.goat.words)
  expect seal_places.all(place => has_innkeepers_seal(tab, place))
}

test "damage to both copies of the seals leaves the gifts alone, and only a seal ends its warning" {
  tab = open_blank_tab()
  play(tab, [:goat, :bribed_ride])
  store_in_each(tab, seal_places, "scribble")
  expect sealed(tab) == "" and warns_of_seals(tab)
  tab.click("Anthology 2/16")
  expect poem_endings(tab) == "{Win.goat.endings} {Win.bribed_ride.endings}"
  expect not warns_of_gifts(tab)
  play(tab, [:eel])
  expect sealed(tab) == "" and warns_of_seals(tab)
  play(tab, [:bribed_ride])
  expect sealed(tab) == "The Ferrywoman" and not warns_of_seals(tab)
}

test "damage to both copies of the anthology leaves the seals alone" {
  tab = open_blank_tab()
  play(tab, [:goat, :bribed_ride])
  store_in_each(tab, anthology_places, "scribble")
  tab.visit("/anthology")
  expect warns_of_gifts(tab) and tab.count(css("article, .held")) == 0
  expect sealed(tab) == "The Ferrywoman" and words_in(tab, ".seal") == "Bribed"
  expect not warns_of_seals(tab) and not warns_of_gifts(tab)
}

test "a seal that couldn't be saved is on its door, and neither ends the warning nor starts it" {
  (lasting, spare) =
    each((some("scribble"), some("scribble")), (some("scribble"), none), (none, none))
  tab = open_with([:goat], "/")
  store_at(tab, :lasting_seals, lasting)
  store_at(tab, :spare_seals, spare)
  tab.set_storage_full(true)
  play(tab, [:bribed_ride])
  tab.click("Town")
  expect words_in(tab, ".door:has(.bribed) h2") == "The Ferrywoman"
  expect warns_of_seals(tab) == (lasting is not none)
}

test "seals are saved in the town's order, in the form that older pages read, and not before one is won" {
  tab = open_with([:goat, :eel], "/")
  play(tab, [:key])
  expect seal_places.all(place => stored_at(tab, place) is none)
  bribe_innkeeper(tab)
  play(tab, [:bribed_ride, :key])
  for place in seal_places {
    expect stored_at(tab, place) == `{"bribed":["ferrywoman","innkeeper"],"flip":true}`
  }
}
