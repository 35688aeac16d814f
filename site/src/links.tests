// What a link opens, and what a meeting says about one that it can't wholly read.
import test_tabs { BrowserTab, css, open_tab }

import ./officials { Official }
import ./playing { dealt, enter, open_phone, open_with, poem_endings, words_in }
import ./saves { has_saved_nothing }
import ./sounds { Gift }

with test_tabs

const notice =
  "Part of this link couldn’t be read, so this may not be the puzzle or poem that you were sent."

const won = "/meet/gatekeeper?said=tea.ee-quay.ee-knee.ee-three.ee"

fn has_notice(tab: BrowserTab) -> Bool { tab.has_text(css("main"), notice) }

test "a reload keeps the conversation" {
  tab = open_tab("/meet/gatekeeper")
  enter(tab, "tea quay")
  tab.reload()
  enter(tab, "knee three")
  expect poem_endings(tab) == "late gate tea fee quay brie knee decree three key twice mice"
}

test "a link to a finished rematch opens the poem that it always has" {
  tab = open_tab(
    "/meet/mayor?deal=31415&said=sows.owz-froze.ohz-spouse.owss-bows.ohz-verbose.ohss-nose.ohz"
  )
  expect poem_endings(tab)
    == "curse verse sows browse froze suppose spouse grouse bows rows verbose morose nose prose "
      + "time rhyme"
  expect tab.has_text(css(".eyebrow"), "Rematch 31415") and tab.is_visible("Cornered!")
}

test "a Gatekeeper's link with no edition opens first-edition words, and can be played on" {
  (kind, words, endings) = each(
    (
      "meet",
      "knee tea three decree quay fee flea brie coat note moat throat",
      "late gate knee quay tea fee",
    ),
    (
      "bargain",
      "three flea quay knee fee brie tea decree note coat throat",
      "late gate knee fee cart heart tea brie",
    ),
  )
  tab = open_with([:cows], "/{kind}/gatekeeper?deal=1&said=knee.ee")
  enter(tab, "tea")
  tab.reload()
  expect dealt(tab) == words and poem_endings(tab) == endings
  expect not tab.address().contains("edition")
}

test "dealing new words names an edition in the link only at the Gatekeeper's" {
  (official, kind) = (each(Official.all), each("meet", "bargain"))
  tab = open_with([official.covets], "/{kind}/{official.name}?deal=1")
  tab.click("Deal new words")
  expect tab.address().starts_with("/{kind}/{official.name}?deal=")
  expect tab.address().cut('&').1 == if official == :gatekeeper { "edition=second" } else { none }
}

test "an edition with no deal opens the first deal, with no notice, and stays in the address" {
  tab = open_tab("/meet/gatekeeper?edition=second")
  expect not has_notice(tab) and dealt(tab) == dealt(open_tab("/meet/gatekeeper"))
  enter(tab, "tea")
  expect poem_endings(tab) == "late gate tea fee"
  expect tab.address() == "/meet/gatekeeper?edition=second&said=tea.ee"
}

test "a link may pad its deal with zeros and name the first edition, and a move keeps both" {
  tab = open_tab("/meet/gatekeeper?deal=007&edition=first")
  expect not has_notice(tab) and words_in(tab, ".eyebrow") == "The Town Gate · Rematch 7"
  expect dealt(tab) == dealt(open_tab("/meet/gatekeeper?deal=7"))
  enter(tab, "knee")
  expect poem_endings(tab) == "late gate knee brie"
  expect tab.address() == "/meet/gatekeeper?deal=007&edition=first&said=knee.ee"
}

test "a whole link has no notice, even with something extra" {
  set_time_limit(120s)
  address = each(
    won,
    "{won}&fbclid=a.b-c#top",
    "/meet/gatekeeper?deal=7&edition=second",
    "/meet/gatekeeper?deal=7&utm_source=x",
    "/meet/judge?deal=7&edition=second&said=",
  )
  expect not has_notice(open_tab(address))
}

test "an official who doesn't exist has a way back" {
  tab = open_tab("/meet/dogcatcher")
  expect tab.is_visible("No such street") and tab.is_visible("Back to town")
}

test "an address can't break the rules" {
  tab = open_tab("/meet/gatekeeper?said=tea.ee-{each("tea.ee", "key.ee", "knee.oat", "")}-brie.ee")
  expect poem_endings(tab) == "late gate tea fee"
  enter(tab, "quay")
  expect poem_endings(tab) == "late gate tea fee quay brie"
}

test "an address whose deal isn't a number opens the first deal" {
  tab = open_tab("/meet/gatekeeper?deal={each("abc", "", "99999999999999999999")}")
  expect dealt(tab) == "knee three tea fee quay brie decree throat coat moat"
}

test "a link whose edition or deal ends in a full stop says so, and opens as if it had none" {
  (sent, opened) = each(("?deal=7&edition=second.", "?deal=7"), ("?deal=7.", ""))
  (tab, plain) = (open_tab("/meet/gatekeeper{sent}"), open_tab("/meet/gatekeeper{opened}"))
  expect has_notice(tab) and not has_notice(plain)
  expect dealt(tab) == dealt(plain) and dealt(tab).contains("flea") == (opened != "")
}

test "a poem whose last word ends in a full stop says so, until I say that word myself" {
  tab = open_tab("{won}.")
  expect has_notice(tab) and poem_endings(tab).ends_with("decree")
  expect words_in(tab, ".breath") == "1 breath left"
  enter(tab, "three")
  expect tab.is_visible("You have won the key to the town.") and not has_notice(tab)
}

fn tap_a_word(tab: BrowserTab) {
  tab.click(css(".tile:enabled", text: tab.texts(css(".tile:enabled"))[0]))
}

fn puzzle_and_poem(tab: BrowserTab) -> Text {
  "{words_in(tab, ".eyebrow")} {dealt(tab)} {poem_endings(tab)}"
}

test "whichever part of a link is spoiled, and however, it says so and saves nothing" {
  set_time_limit(120s)
  tab = open_tab("/{each("meet", "bargain")}/gatekeeper")
  path = tab.address()
  for query in ["deal=7*", "deal=7&edition=second*", "said=knee.ee*", "said=knee.ee*-three.ee"] {
    tab.visit("{path}?{query.replace("*", "")}")
    expect not has_notice(tab)
    for stray in [".", ")", "%20", "%E2%80", "-"] {
      tab.visit("{path}?{query.replace("*", stray)}")
      expect has_notice(tab)
    }
  }

  for query in [
    "deal=", "deal=7&edition=", "deal=7&edition=sec", "said=knee", "said=knee.ee-knee.ee",
  ] {
    tab.visit("{path}?{query}")
    expect has_notice(tab)
  }

  expect has_saved_nothing(tab)
}

type Move = say | take_back | start_over | deal

test "any move ends the notice, and leaves a link that opens the same puzzle without one" {
  set_time_limit(120s)
  query = each(
    "deal=7.&said=knee.ee",
    "deal=1&edition=second.&said=knee.ee",
    "deal=1&edition=&said=knee.ee",
    "said=knee.ee-tea",
  )
  tab = open_tab("/meet/gatekeeper?{query}")
  words = dealt(tab)
  expect has_notice(tab)
  move = each(Move.all)
  match move {
    :say => tap_a_word(tab)
    :take_back => tab.click("Take it back")
    :start_over => tab.click("Start over")
    :deal => tab.click("Deal new words")
  }

  expect not has_notice(tab) and (dealt(tab) == words or move == :deal)
  shown = puzzle_and_poem(tab)
  tab.reload()
  expect not has_notice(tab) and puzzle_and_poem(tab) == shown
}

test "a hint or a refused word leaves the notice up" {
  tab = open_tab("/meet/gatekeeper?deal=7.")
  tab.click("Hint")
  enter(tab, "orange")
  expect has_notice(tab)
}

test "no link that the page makes gets the notice, at any point in any kind of deal" {
  set_time_limit(120s)
  (official, kind) = (each(Official.gatekeeper, Official.mayor), each("meet", "bargain"))
  tab = open_with(Gift.all, "/{kind}/{official.name}")
  for _ in 0..2 {
    loop {
      tab.reload()
      expect not has_notice(tab)
      if tab.count(css(".verdict")) > 0 { break }
      tap_a_word(tab)
    }

    tab.click("Deal new words")
  }
}

test "on a phone, the notice is on the screen and above the poem, even if that's finished" {
  set_time_limit(120s)
  tab = open_phone(360, 400, each("{won}.", "{won}-coat.oat"))
  box = tab.bounding_box(css("p", text: notice))
  expect 0.0 <= box.y and box.y + box.height <= min(400.0, tab.bounding_box(css("#poem")).y)
}

test "in a short window, the notice is on the screen even though the field has the focus" {
  set_time_limit(120s)
  tab = open_with([], "/")
  tab.resize(900, 200)
  tab.visit("/meet/gatekeeper?said=tea.ee-quay.ee-knee.ee.")
  box = tab.bounding_box(css("p", text: notice))
  expect 0.0 <= box.y and box.y + box.height <= 200.0 and tab.is_focused("Your ending")
}
