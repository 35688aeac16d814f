import test_tabs { BrowserTab, TabStorageArea, css, open_blank_tab, open_tab }

import ./playing { enter, poem_endings, words_in }
import ./sounds { Gift }

with test_tabs

table Win     | official: Str | words: Str            | endings: Str {
  goat        | "gatekeeper"  | "coat throat"         | "late gate coat moat throat goat hat that"
  slower_goat | "gatekeeper"  | "brie coat throat"    | "late gate brie tea coat moat throat goat hat that"
  eel         | "ferrywoman"  | "deal meal"           | "stare there deal wheel meal eel sleeve leave"
  key         | "gatekeeper"  | "tea quay knee three" | "late gate tea fee quay brie knee decree three key twice mice"
}

const old_save =
  `{"keepsakes":[{"gift":"goat","lines":[{"speaker":"official","text":"My goat."}]}]}`

test "through wins, reloads and crashes, each gift keeps its latest poem" {
  set_time_limit(120s)
  on_disk: Text? = if each(false, true) { old_save } else { none }
  var goat_poem = if on_disk is none { "" } else { "goat" }, eel_poem = ""
  tab = open_blank_tab()
  tab.store(:local, "winnings", on_disk)
  wins: List<Win> = [:goat, :slower_goat, :eel]
  for win in [each(wins), each(wins)] {
    tab.visit("/meet/{win.official}")
    enter(tab, win.words)
    if win == :eel { eel_poem = win.endings } else { goat_poem = win.endings }
    collected = "{goat_poem} {eel_poem}"
    tab.visit("/anthology")
    expect poem_endings(tab) == collected.trim()

    // A crash undoes the latest writes to `:local`. test/crash.py kills a real browser.
    for name in tab.stored_keys(:local) { tab.store(:local, name, none) }
    tab.store(:local, "winnings", on_disk)
    tab.reload()
    expect poem_endings(tab) == collected.trim()
  }
}

test "either copy of the winnings is enough if the other can't be read" {
  tab = open_tab("/meet/gatekeeper")
  enter(tab, Win.goat.words)
  if each(true, false) {
    tab.store(:unsent, "anthology", "scribble")
  } else {
    tab.store(:local, "winnings", "scribble")
  }

  tab.visit("/anthology")
  expect poem_endings(tab) == Win.goat.endings
}

test "a player is told if a gift can't be saved, and it's saved along with the next" {
  tab = open_tab("/meet/gatekeeper")
  tab.set_storage_full(true)
  enter(tab, Win.goat.words)
  expect tab.is_visible("Your changes couldn't be saved on this device.")
  tab.set_storage_full(false)
  tab.click("Try again")
  enter(tab, "tea quay knee three")
  tab.reload()
  expect tab.is_visible("Anthology 2/16")
}

fn warns(tab: BrowserTab) -> Bool {
  tab.has_text(css("main"), "Your saved gifts couldn’t be read")
}

fn looks_new(tab: BrowserTab) -> Bool { tab.has_text(css("main"), "very blank page") }

test "a damaged anthology says so, until another gift is saved" {
  tab = open_tab("/anthology")
  expect looks_new(tab) and not warns(tab)
  tab.click("Face the Gatekeeper")
  enter(tab, Win.goat.words)
  damaged = (tab.stored(:local, "winnings") else "").replace(`"goat"`, `"gnat"`)
  tab.store(:local, "winnings", damaged)
  tab.store(:unsent, "anthology", damaged)
  tab.visit("/anthology")
  expect warns(tab) and not looks_new(tab)

  tab.click("Face the Gatekeeper")
  enter(tab, "tea quay knee three")
  tab.click("Anthology 1/16")
  expect poem_endings(tab) == "late gate tea fee quay brie knee decree three key twice mice"
  expect not warns(tab) and not looks_new(tab)
}

table SavedCopy | is_readable: Bool | text: Str? {
  missing       | false             | none
  whole         | true              | old_save
  no_gifts      | true              | `{"keepsakes":[]}`
  wiped         | false             | ""
  cut_short     | false             | `{"keepsakes":[{"gift":"go`
  unknown_gift  | false             | `{"keepsakes":[{"gift":"gnat","lines":[]}]}`
  misnamed_list | false             | `{"keepsnakes":[{"gift":"goat","lines":[]}]}`
}

fn is_stored(tab: BrowserTab, area: TabStorageArea, text: Str) -> Bool {
  tab.stored_keys(area).any(key => tab.stored(area, key) == text)
}

test "the anthology warns just when something is saved and no copy can be read" {
  set_time_limit(120s)
  copies = [each(SavedCopy.all), each(SavedCopy.all)]
  tab = open_tab("/anthology")
  tab.store(:unsent, "anthology", copies[0].text)
  tab.store(:local, "winnings", copies[1].text)
  is_lost = copies.any(saved => saved != :missing) and not copies.any(saved => saved.is_readable)
  expect warns(tab) == is_lost
  tab.reload()
  expect warns(tab) == is_lost
  expect looks_new(tab) == (not is_lost and not copies.has(:whole))
  expect poem_endings(tab) == if copies.has(:whole) { "goat" } else { "" }
}

test "after any damage, however often, the next gift is saved and nothing unread is destroyed" {
  set_time_limit(120s)
  first = each(SavedCopy.all.filter(saved => not saved.is_readable)).text else return
  damages: List<Text> = [first, "scribble", "more scribble"]
  stays_open = each(false, true)
  tab = open_tab("/anthology")
  for damaged in damages {
    tab.store(:unsent, "anthology", damaged)
    tab.store(:local, "winnings", damaged)
    if not stays_open { tab.reload() }
    expect warns(tab)
    tab.click("Cornered by a Rhyme")
    tab.click("Face the Gatekeeper")
    enter(tab, Win.goat.words)
    tab.visit("/anthology")
    expect poem_endings(tab) == Win.goat.endings and not warns(tab)
  }

  for damaged in damages {
    expect is_stored(tab, :unsent, damaged) and is_stored(tab, :local, damaged)
  }
}

test "a gift that couldn't be saved neither ends the warning nor starts it" {
  other = each(SavedCopy.missing, SavedCopy.whole, SavedCopy.cut_short)
  tab = open_tab("/meet/gatekeeper")
  tab.store(:unsent, "anthology", other.text)
  tab.store(:local, "winnings", "scribble")
  tab.set_storage_full(true)
  enter(tab, "brie coat throat")
  tab.click("Anthology 1/16")
  expect warns(tab) != other.is_readable and is_stored(tab, :local, "scribble")
}

table Place | area: TabStorageArea | slot: Str {
  lasting   | :unsent              | "anthology"
  original  | :local               | "winnings"
}

fn Place.other(self) -> Place {
  if self == :lasting { :original } else { :lasting }
}

fn cut_short(tab: BrowserTab, place: Place) {
  text = tab.stored(place.area, place.slot) else panic("nothing is saved there")
  tab.store(place.area, place.slot, text.first_bytes(40))
}

fn play(tab: BrowserTab, wins: [Win]) {
  for win in wins {
    tab.visit("/meet/{win.official}")
    enter(tab, win.words)
  }
}

fn expect_anthology(tab: BrowserTab, wins: [Win]) {
  tab.visit("/anthology")
  expect poem_endings(tab) == wins.map(win => win.endings).join(" ") and not warns(tab)
}

test "after a crash or an older version's save, the next gift makes either copy enough" {
  set_time_limit(120s)
  tab = open_blank_tab()
  play(tab, [:goat, :key])
  lost = each(Place.all)
  tab.store(lost.area, lost.slot, none)
  play(tab, [:eel])
  cut_short(tab, each(Place.all))
  expect_anthology(tab, [:key, :goat, :eel])
}

test "the copies can be damaged in turn, if there's a gift between, even one that I have" {
  set_time_limit(120s)
  (first, between) = (each(Place.all), each(Win.eel, Win.goat))
  tab = open_blank_tab()
  play(tab, [:goat, :key])
  cut_short(tab, first)
  play(tab, [between])
  cut_short(tab, first.other())
  expect_anthology(tab, if between == :eel { [:key, :goat, :eel] } else { [:key, :goat] })
  tab.visit("/")
  expect words_in(tab, ".door:has(.seal) :is(h2, .seal)") == "The Gatekeeper Cornered"
  tab.visit("/bargain/ferrywoman")
  enter(tab, "guide")
  expect poem_endings(tab) == "stare there guide side"
}

// The endings of the poems that this copy would bring back by itself.
fn endings_in(tab: BrowserTab, place: Place) -> Text {
  saved = Winnings.from_saved(tab.stored(place.area, place.slot) else "") else return "unreadable"
  lines = Gift.all.flat_map(gift => saved.poem_for(gift) else [])
  lines.map(line => line.parts().1).join(" ")
}

fn expect_in_each_copy(tab: BrowserTab, wins: [Win]) {
  for place in Place.all {
    expect endings_in(tab, place) == wins.map(win => win.endings).join(" ")
  }
}

// How a tab comes by a change to what's saved. One in the back cache misses it.
type News = reloaded | heard | missed

test "whatever has become of one copy, any gift leaves the whole anthology in each" {
  set_time_limit(120s)
  (place, news) = (each(Place.all), each(News.all))
  tab = open_tab("/meet/gatekeeper")
  enter(tab, Win.goat.words)
  first_save = tab.stored(place.area, place.slot)
  remains: Text? =
    each(first_save, SavedCopy.missing.text, SavedCopy.no_gifts.text, SavedCopy.cut_short.text)

  // They're a new gift, the same gift and poem again, and a new poem for an old gift.
  for win in [Win.key, Win.key, Win.slower_goat] {
    tab.click("Start over")
    tab.store(place.area, place.slot, remains, is_heard: news == :heard)
    if news == :reloaded { tab.reload() }
    enter(tab, win.words)
    expect_in_each_copy(tab, [:key, if win == :key { :goat } else { win }])
  }
}

test "a gift that another tab saved in one copy is in both after my next, heard of or not" {
  set_time_limit(120s)
  elsewhere = open_blank_tab(browser: "elsewhere")
  play(elsewhere, [:eel])
  place = each(Place.all)
  tab = open_tab("/meet/gatekeeper")
  tab.store(
    place.area,
    place.slot,
    elsewhere.stored(:local, "winnings"),
    is_heard: each(true, false),
  )
  enter(tab, Win.goat.words)
  expect_in_each_copy(tab, [:goat, :eel])
}

test "two tabs that win at once leave both gifts in each copy" {
  (first, second) = (open_tab("/meet/gatekeeper"), open_tab("/meet/ferrywoman"))
  for (at_gate, at_river) in [("coat", "deal"), ("throat", "meal")] {
    enter(first, at_gate)
    enter(second, at_river)
  }

  expect_in_each_copy(first, [:goat, :eel])
}

test "a copy that couldn't be mended for want of room is mended by the next gift" {
  place = each(Place.all)
  tab = open_tab("/meet/gatekeeper")
  enter(tab, Win.goat.words)
  cut_short(tab, place)
  for is_full in [true, false] {
    tab.set_storage_full(is_full)
    tab.click("Start over")
    enter(tab, Win.goat.words)
  }

  expect_in_each_copy(tab, [:goat])
}

test "a tab that missed a newer poem doesn't bring back the old one from a damaged copy" {
  set_time_limit(120s)
  elsewhere = open_blank_tab(browser: "elsewhere")
  play(elsewhere, [:slower_goat])
  tab = open_blank_tab()
  play(tab, [:goat])
  for place in Place.all {
    tab.store(place.area, place.slot, elsewhere.stored(place.area, place.slot), is_heard: false)
  }

  cut_short(tab, each(Place.all))
  tab.click("Start over")
  enter(tab, Win.key.words)
  expect_in_each_copy(tab, [:key, :slower_goat])
}
