import test_tabs { BrowserTab, css, open_blank_tab, open_tab }

import ./playing { Win, enter, open_with, play, poem_endings, words_in }
import ./saves {
  Place, anthology_places, cut_short, old_save, store_at, store_in_each, stored_at, warns_of_gifts,
}
import ./sounds { Gift }

with test_tabs

table SavedCopy | is_readable: Bool | text: Str? {
  missing       | false             | none
  whole         | true              | old_save
  no_gifts      | true              | `{"keepsakes":[]}`
  wiped         | false             | ""
  cut_short     | false             | `{"keepsakes":[{"gift":"go`
  unknown_gift  | false             | `{"keepsakes":[{"gift":"gnat","lines":[]}]}`
  misnamed_list | false             | `{"keepsnakes":[{"gift":"goat","lines":[]}]}`
}

// How a tab comes by a change to what's saved. One in the back cache misses it.
type News = reloaded | heard | missed

fn looks_new(tab: BrowserTab) -> Bool { tab.has_text(css("main"), "very blank page") }

// Whether the text is still in this copy's area, under any key.
fn is_kept_near(tab: BrowserTab, place: Place, text: Str) -> Bool {
  tab.stored_keys(place.area).any(key => tab.stored(place.area, key) == text)
}

fn expect_anthology(tab: BrowserTab, wins: [Win]) {
  tab.visit("/anthology")
  expect poem_endings(tab) == wins.map(win => win.endings).join(" ") and not warns_of_gifts(tab)
}

// The endings of the poems that this copy would bring back by itself.
fn endings_in(tab: BrowserTab, place: Place) -> Text {
  saved = Anthology.from_saved(stored_at(tab, place) else "") else return "unreadable"
  lines = Gift.all.flat_map(gift => saved.poem_for(gift) else [])
  lines.map(line => line.parts().1).join(" ")
}

fn expect_in_each_copy(tab: BrowserTab, wins: [Win]) {
  for place in anthology_places {
    expect endings_in(tab, place) == wins.map(win => win.endings).join(" ")
  }
}

test "through wins, reloads and crashes, each gift keeps its latest poem" {
  set_time_limit(120s)
  on_disk: Text? = if each(false, true) { old_save } else { none }
  var (key_poem, goat_poem) = if on_disk is none { ("", "") } else { ("key", "goat") }
  var eel_poem = ""
  tab = open_blank_tab()
  store_at(tab, :spare_anthology, on_disk)
  wins: List<Win> = [:goat, :slower_goat, :eel]
  for win in [each(wins), each(wins)] {
    play(tab, [win])
    if win == :eel { eel_poem = win.endings } else { goat_poem = win.endings }
    collected = "{key_poem} {goat_poem} {eel_poem}"
    tab.visit("/anthology")
    expect poem_endings(tab) == collected.trim()

    // A crash undoes the latest writes to `:local`. test/crash.py kills a real browser.
    for name in tab.stored_keys(:local) { tab.store(:local, name, none) }
    store_at(tab, :spare_anthology, on_disk)
    tab.reload()
    expect poem_endings(tab) == collected.trim()
  }
}

test "either copy of the anthology is enough if the other can't be read" {
  tab = open_blank_tab()
  play(tab, [:goat])
  store_at(tab, each(anthology_places), "scribble")
  expect_anthology(tab, [:goat])
}

test "a player is told if a gift can't be saved, and it's saved along with the next" {
  tab = open_tab("/meet/gatekeeper")
  tab.set_storage_full(true)
  enter(tab, Win.goat.words)
  expect tab.is_visible("Your changes couldn't be saved on this device.")
  tab.set_storage_full(false)
  tab.click("Try again")
  enter(tab, Win.key.words)
  tab.reload()
  expect tab.is_visible("Anthology 2/16")
}

test "a damaged anthology says so, until another gift is saved" {
  tab = open_tab("/anthology")
  expect looks_new(tab) and not warns_of_gifts(tab)
  tab.click("Face the Gatekeeper")
  enter(tab, Win.goat.words)
  damaged = (stored_at(tab, :spare_anthology) else "").replace(`"goat"`, `"gnat"`)
  store_in_each(tab, anthology_places, damaged)
  tab.visit("/anthology")
  expect warns_of_gifts(tab) and not looks_new(tab)

  tab.click("Face the Gatekeeper")
  enter(tab, Win.key.words)
  tab.click("Anthology 1/16")
  expect poem_endings(tab) == Win.key.endings
  expect not warns_of_gifts(tab) and not looks_new(tab)
}

test "the anthology warns just when something is saved and no copy can be read" {
  set_time_limit(120s)
  copies = [each(SavedCopy.all), each(SavedCopy.all)]
  tab = open_tab("/anthology")
  store_at(tab, :lasting_anthology, copies[0].text)
  store_at(tab, :spare_anthology, copies[1].text)
  is_lost = copies.any(saved => saved != :missing) and not copies.any(saved => saved.is_readable)
  expect warns_of_gifts(tab) == is_lost
  tab.reload()
  expect warns_of_gifts(tab) == is_lost
  expect looks_new(tab) == (not is_lost and not copies.has(:whole))
  expect poem_endings(tab) == if copies.has(:whole) { "key goat" } else { "" }
}

test "after any damage, however often, the next gift is saved and nothing unread is destroyed" {
  set_time_limit(120s)
  first = each(SavedCopy.all.filter(saved => not saved.is_readable)).text else return
  damages: List<Text> = [first, "scribble", "more scribble"]
  stays_open = each(false, true)
  tab = open_tab("/anthology")
  for damaged in damages {
    store_in_each(tab, anthology_places, damaged)
    if not stays_open { tab.reload() }
    expect warns_of_gifts(tab)
    tab.click("Cornered by a Rhyme")
    tab.click("Face the Gatekeeper")
    enter(tab, Win.goat.words)
    expect_anthology(tab, [:goat])
  }

  for damaged in damages {
    expect anthology_places.all(place => is_kept_near(tab, place, damaged))
  }
}

test "a gift that couldn't be saved neither ends the warning nor starts it" {
  other = each(SavedCopy.missing, SavedCopy.whole, SavedCopy.cut_short)
  tab = open_tab("/meet/gatekeeper")
  store_at(tab, :lasting_anthology, other.text)
  store_at(tab, :spare_anthology, "scribble")
  tab.set_storage_full(true)
  enter(tab, Win.slower_goat.words)
  tab.click(if other == :whole { "Anthology 2/16" } else { "Anthology 1/16" })
  expect warns_of_gifts(tab) != other.is_readable
    and is_kept_near(tab, :spare_anthology, "scribble")
}

test "after a crash or an older version's save, the next gift makes either copy enough" {
  set_time_limit(120s)
  tab = open_blank_tab()
  play(tab, [:goat, :key])
  store_at(tab, each(anthology_places), none)
  play(tab, [:eel])
  cut_short(tab, each(anthology_places))
  expect_anthology(tab, [:key, :goat, :eel])
}

test "the copies can be damaged in turn, if there's a gift between, even one that I have" {
  set_time_limit(120s)
  (first, second) = each(
    (Place.lasting_anthology, Place.spare_anthology),
    (Place.spare_anthology, Place.lasting_anthology),
  )
  between = each(Win.eel, Win.goat)
  tab = open_blank_tab()
  play(tab, [:goat, :key])
  cut_short(tab, first)
  play(tab, [between])
  cut_short(tab, second)
  expect_anthology(tab, if between == :eel { [:key, :goat, :eel] } else { [:key, :goat] })
  tab.visit("/")
  expect words_in(tab, ".door:has(.seal) :is(h2, .seal)") == "The Gatekeeper Cornered"
  tab.visit("/bargain/ferrywoman")
  enter(tab, "guide")
  expect poem_endings(tab) == "stare there guide side"
}

test "whatever has become of one copy, any gift leaves the whole anthology in each" {
  set_time_limit(120s)
  (place, news) = (each(anthology_places), each(News.all))
  tab = open_tab("/meet/gatekeeper")
  enter(tab, Win.goat.words)
  first_save = stored_at(tab, place)
  remains: Text? =
    each(first_save, SavedCopy.missing.text, SavedCopy.no_gifts.text, SavedCopy.cut_short.text)

  // They're a new gift, the same gift and poem again, and a new poem for an old gift.
  for win in [Win.key, Win.key, Win.slower_goat] {
    tab.click("Start over")
    store_at(tab, place, remains, is_heard: news == :heard)
    if news == :reloaded { tab.reload() }
    enter(tab, win.words)
    expect_in_each_copy(tab, [:key, if win == :key { :goat } else { win }])
  }
}

test "a gift that another tab saved in one copy is in both after my next, heard of or not" {
  set_time_limit(120s)
  elsewhere = open_blank_tab(browser: "elsewhere")
  play(elsewhere, [:eel])
  place = each(anthology_places)
  tab = open_tab("/meet/gatekeeper")
  store_at(tab, place, stored_at(elsewhere, :spare_anthology), is_heard: each(true, false))
  enter(tab, Win.goat.words)
  expect_in_each_copy(tab, [:goat, :eel])
}

test "two tabs that win at once leave both gifts in each copy" {
  (first, second) = (open_tab("/meet/gatekeeper"), open_tab("/meet/ferrywoman"))
  for (at_gate, at_river) in [("coat", "deal"), ("throat", "meal")] {
    enter(first, at_gate)
    enter(second, at_river)
  }

  expect_in_each_copy(first, [:goat, :eel])
}

test "a copy that couldn't be mended for want of room is mended by the next gift" {
  place = each(anthology_places)
  tab = open_tab("/meet/gatekeeper")
  enter(tab, Win.goat.words)
  cut_short(tab, place)
  for is_full in [true, false] {
    tab.set_storage_full(is_full)
    tab.click("Start over")
    enter(tab, Win.goat.words)
  }

  expect_in_each_copy(tab, [:goat])
}

test "a tab that missed a newer poem doesn't bring back the old one from a damaged copy" {
  set_time_limit(120s)
  elsewhere = open_blank_tab(browser: "elsewhere")
  play(elsewhere, [:slower_goat])
  tab = open_blank_tab()
  play(tab, [:goat])
  for place in anthology_places {
    store_at(tab, place, stored_at(elsewhere, place), is_heard: false)
  }

  cut_short(tab, each(anthology_places))
  tab.click("Start over")
  enter(tab, Win.key.words)
  expect_in_each_copy(tab, [:key, :slower_goat])
}

test "the anthology is saved with its latest gift last, in the form that older pages read" {
  tab = open_with([:goat, :eel], "/")
  play(tab, [:goat])
  for place in anthology_places {
    text = stored_at(tab, place) else ""
    expect text.starts_with(
      `{"keepsakes":[{"gift":"eel","lines":[]},{"gift":"goat","lines":[{"speaker"`
    )
    expect text.ends_with(`that, friend, is that."}]}],"flip":true}`)
  }
}
