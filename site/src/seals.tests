import test_tabs { BrowserTab, TabStorageArea, css, open_tab }

import ./playing { enter, open_with, poem_endings, words_in }

with test_tabs

// This is just what the page saved before it had seals.
const old_save = `{"keepsakes":[{"gift":"goat","lines":[{"speaker":"official","text":"My goat."}]},`
  + `{"gift":"key","lines":[{"speaker":"official","text":"My key."}]}]}`

const won_bed = "/bargain/innkeeper?said=tweed.eed-bread.ed-said.ed-dead.ed-read.ed"

fn bribe_innkeeper(tab: BrowserTab) {
  tab.visit("/bargain/innkeeper")
  enter(tab, "tweed bread said dead")
  tab.click("Say read, to rhyme with bed")
}

fn sealed(tab: BrowserTab) -> Text {
  tab.visit("/")
  words_in(tab, ".door:has(.bribed) h2")
}

test "a bargain's prize earns a seal, which outlasts a reload and a win in the first deal" {
  tab = open_with([:eel], "/")
  bribe_innkeeper(tab)
  tab.click("Town")
  expect words_in(tab, ".seal") == "Cornered Bribed" and sealed(tab) == "The Innkeeper"
  tab.visit("/meet/innkeeper")
  enter(tab, "need plead bread said head")
  expect tab.is_visible("Cornered!") and sealed(tab) == "The Innkeeper"
}

test "a seal that couldn't be saved is saved along with the next gift" {
  tab = open_with([:eel], "/bargain/innkeeper")
  tab.set_storage_full(true)
  enter(tab, "tweed bread said dead")
  tab.click("Say read, to rhyme with bed")
  expect tab.is_visible("Your changes couldn't be saved on this device.")
  tab.set_storage_full(false)
  tab.click("Town")
  tab.click("Face the Gatekeeper")
  enter(tab, "coat throat")
  expect sealed(tab) == "The Innkeeper"
}

test "an open tab saves its seals again after both copies are damaged" {
  tab = open_with([:eel], "/")
  bribe_innkeeper(tab)
  tab.store(:unsent, "seals", "scribble")
  tab.store(:local, "spare-seals", "scribble")
  tab.click("Take it back")
  tab.click("Say read, to rhyme with bed")
  expect sealed(tab) == "The Innkeeper"
}

test "a first deal's prize, a rematch's, and a bargain's booby prize or loss earn no seal" {
  (address, word, verdict) = each(
    ("/meet/innkeeper?said=need.eed-plead.eed-bread.ed-said.ed", "head", "Cornered!"),
    ("/meet/ferrywoman?deal=5&said=tide.ide-guide.ide-wide.ide", "side", "Cornered!"),
    ("/bargain/innkeeper?said=lead.eed", "need", "Fobbed off!"),
    ("/bargain/innkeeper?said=steed.eed-dead.ed-read.ed-need.eed", "instead", "Out of breath"),
  )
  tab = open_with([:eel], address)
  enter(tab, word)
  expect tab.is_visible(verdict) and sealed(tab) == ""
}

test "a link to a bargain's prize earns nothing, and I can't finish it without the eel" {
  tab = open_tab(won_bed)
  expect poem_endings(tab)
    == "night right tweed lead bread head tip grip said instead dead shed read bed egg leg"
  expect words_in(tab, ".announcement p")
    == "This poem won a bed for the night, but that gift isn’t yours yet."
  tab.click("Take it back")
  expect not tab.is_visible("Your ending") and tab.is_disabled("Say read, to rhyme with bed")
  expect tab.has_text(css(".bribe"), "wants the eel")
  expect sealed(tab) == "" and tab.count(css(".seal")) == 0 and tab.is_visible("Anthology 0/16")
  expect tab.stored_keys(:local) == [] and tab.stored_keys(:unsent) == []
}

test "an anthology from before the seals keeps its poems, and opens a bargain" {
  tab = open_tab("/")
  tab.store(:unsent, "anthology", old_save)
  tab.store(:local, "winnings", old_save)
  tab.visit("/anthology")
  expect poem_endings(tab) == "key goat" and sealed(tab) == "" and not warns(tab)
  tab.visit("/bargain/ferrywoman")
  enter(tab, "guide")
  expect poem_endings(tab) == "stare there guide side"
}

test "a seal outlasts an older page's saving, a crash, or damage to either copy" {
  set_time_limit(120s)
  tab = open_with([:eel], "/")
  bribe_innkeeper(tab)
  tab.store(:unsent, "anthology", old_save)
  tab.store(:local, "winnings", old_save)
  (area, key) = each((TabStorageArea.unsent, "seals"), (TabStorageArea.local, "spare-seals"))
  tab.store(area, key, each(none, some("scribble"), some("\{}")))
  expect sealed(tab) == "The Innkeeper" and not warns(tab)

  // The next gift mends that copy.
  tab.click("Face the Ferrywoman")
  enter(tab, "deal meal")
  expect tab.stored(area, key) is some(text) and text.contains("innkeeper")
}

fn warns(tab: BrowserTab) -> Bool { tab.is_visible("Your saved seals couldn’t be read.") }

test "the town says when no copy of the seals can be read, and the next seal destroys neither" {
  set_time_limit(120s)
  tab = open_with([:eel], "/")
  damaged = each("scribble", "\{}", `{"bribed":["dogcatcher"]}`)
  tab.store(:unsent, "seals", damaged)
  if each(false, true) { tab.store(:local, "spare-seals", damaged) }
  expect sealed(tab) == "" and warns(tab)
  bribe_innkeeper(tab)
  expect sealed(tab) == "The Innkeeper" and not warns(tab)
  expect tab.stored(:unsent, "seals.unread") == damaged
}

test "two tabs that bargain at once both keep their seals" {
  first = open_with([:cows, :goat], "/bargain/gatekeeper")
  second = open_tab("/bargain/ferrywoman")
  for (at_gate, at_river) in [
    ("quay", "guide"), ("decree", "tide"), ("fee", "cried"), ("flea", "wide"),
  ] {
    enter(first, at_gate)
    enter(second, at_river)
  }

  expect sealed(first) == "The Gatekeeper The Ferrywoman"
}

test "a link to a bargain whose prize I have says that the seal is still to be earned" {
  tab = open_with([:eel, :bed], won_bed)
  expect words_in(tab, ".announcement p")
    == "You have won a bed for the night. The “Bribed” seal is still to be earned."
  expect tab.is_visible("Play it from the start") and sealed(tab) == ""
  tab.visit(won_bed)
  tab.click("Take it back")
  tab.click("Say read, to rhyme with bed")
  expect tab.is_visible("On to the Clerk") and sealed(tab) == "The Innkeeper"
}

test "a tab that missed a seal puts it in both copies with its next gift" {
  tab = open_tab("/meet/gatekeeper")
  copies = [(TabStorageArea.unsent, "seals"), (TabStorageArea.local, "spare-seals")]
  (area, key) = each(copies)
  tab.store(area, key, `{"bribed":["innkeeper"]}`, is_heard: false)
  enter(tab, "coat throat")
  expect copies.all(((place, name)) => (tab.stored(place, name) else "").contains("innkeeper"))
}
