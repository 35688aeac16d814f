import test_tabs { BrowserTab, css, open_tab }

import ./dictionary { do_rhyme }
import ./playing { complaint, dealt, enter, hint, open_with, poem_endings, words_in }

with test_tabs

test "each couplet costs a breath, and a refused word costs none" {
  tab = open_tab("/meet/gatekeeper")
  expect words_in(tab, ".breath") == "4 breaths left"
  enter(tab, "tea tea orange quay knee")
  expect words_in(tab, ".breath") == "1 breath left"
  expect tab.count(css(".puff")) == 4 and tab.count(css(".puff.gone")) == 3
}

test "the verdict says how it ended" {
  (words, verdict) = each(
    ("tea quay knee three", "Cornered! You have won the key to the town."),
    ("coat throat", "Fobbed off! Wrong corner. Still, you may keep Susan the goat."),
    ("knee three quay coat", "Out of breath The Gatekeeper outlasted you. There is a way, though."),
  )
  tab = open_tab("/meet/gatekeeper")
  enter(tab, words)
  expect words_in(tab, ".announcement > *") == verdict
  expect not tab.is_visible("Your ending") and tab.is_focused(css("#verdict"))
  expect tab.count(css(".tile:enabled")) == 0
}

test "a couplet can be taken back, even after the end" {
  tab = open_tab("/meet/gatekeeper")
  expect tab.is_disabled("Take it back")
  enter(tab, "tea coat throat")
  tab.click("Take it back")
  expect poem_endings(tab) == "late gate tea fee coat moat"
  expect words_in(tab, ".breath") == "2 breaths left"
  tab.type("Your ending", "kn")
  tab.click("Start over")
  expect poem_endings(tab) == "late gate" and tab.value("Your ending") == ""
}

test "dealing new words starts a new conversation, which survives a reload" {
  tab = open_tab("/meet/gatekeeper")
  first_deal = dealt(tab)
  enter(tab, "tea")
  tab.click("Deal new words")
  expect dealt(tab) != first_deal and poem_endings(tab) == "late gate"

  enter(tab, tab.texts(css(".like-key .tile:enabled"))[0])
  (words, endings) = (dealt(tab), poem_endings(tab))
  tab.reload()
  expect dealt(tab) == words and poem_endings(tab) == endings
  expect tab.count(css(".verses li")) == 4

  tab.back()
  expect dealt(tab) == first_deal and poem_endings(tab) == "late gate tea fee"
  tab.forward()
  tab.click("Back to the first deal")
  expect dealt(tab) == first_deal and poem_endings(tab) == "late gate"
}

// Says whatever the hints name until the conversation ends, and counts the words that were bought.
fn follow_hints(tab: BrowserTab) -> Int {
  var bought = 0
  while tab.is_visible("Your ending") {
    advice = hint(tab).strip_prefix("Your muse whispers: try ") else panic("no word")
    if advice.contains("bought") { bought += 1 }
    enter(tab, advice.cut(',').0)
  }

  bought
}

test "thirty deals at the Gatekeeper's bring up each second-edition word, and the hints win them all" {
  set_time_limit(120s)
  (kind, price) = each(("meet", 0), ("bargain", 1))
  tab = open_with([:cows], "/{kind}/gatekeeper")
  var deals = Set<List<Text>>()
  for _ in 0..30 {
    tab.click("Deal new words")
    deals.add(tab.texts(css(".tile b")).sorted())
    expect 4 <= tab.count(css(".puff")) <= 6
    expect follow_hints(tab) == price
    expect tab.has_text(css(".announcement"), "You have won the key to the town.")
  }

  expect deals.size > 1
  for word in ["tree", "bee", "sea", "boat", "vote"] { expect deals.any(deal => deal.has(word)) }
}

test "a second-edition word is said, answered and spent, and a reload or a link keeps it" {
  tab = open_tab("/meet/gatekeeper")
  while not tab.is_visible("Say bee, to rhyme with key") { tab.click("Deal new words") }
  enter(tab, "BEE")
  expect tab.texts(css(".verses .verse"))[2] == "Let me in! I am being pursued by a bee!"
  expect do_rhyme(tab.texts(css(".verses b"))[3], "key")
  expect complaint(tab, "BEE") == "BEE is spent. Nobody may end on the same word twice."

  (words, verses) = (dealt(tab), words_in(tab, ".verses .verse"))
  tab.reload()
  for other in [tab, open_tab(tab.address(), browser: "friend")] {
    expect dealt(other) == words and words_in(other, ".verses .verse") == verses
  }
}

test "each line says who spoke it" {
  tab = open_tab("/meet/judge")
  enter(tab, "news")
  expect words_in(tab, ".verses .speaker") == "Judge You You Judge"
}

test "a meeting has its official's title, and says above the poem which kind of deal it is" {
  (address, eyebrow) = each(
    ("/meet/judge", "The Court of Petty Sessions"),
    ("/meet/judge?deal=7", "The Court of Petty Sessions · Rematch 7"),
    ("/bargain/judge", "The Court of Petty Sessions · Hard bargain"),
    ("/bargain/judge?deal=7", "The Court of Petty Sessions · Hard bargain 7"),
  )
  tab = open_tab(address)
  expect tab.title() == "The Judge · Cornered by a Rhyme" and words_in(tab, ".eyebrow") == eyebrow
}

test "each kind of deal offers new words, and then its own ways to the others" {
  bargain = ("The Judge covets the crow. Drive a hard bargain", "/bargain/judge")
  first_deal = ("Back to the first deal", "/meet/judge")
  first_bargain = ("Back to the first bargain", "/bargain/judge")
  offers: List<(Str, List<(Str, Str)>)> = [
    ("/meet/judge", [bargain]),
    ("/meet/judge?deal=7", [first_deal, bargain]),
    ("/bargain/judge", [first_deal]),
    ("/bargain/judge?deal=7", [first_bargain, first_deal]),
  ]
  (address, links) = each(offers)
  tab = open_tab(address)
  expect tab.texts(css(".deals > *")) == ["Deal new words"] + links.map(link => "{link.0}")
  for (label, target) in links { expect tab.attribute(label, "href") == target }
}

test "the lesson suits the kind of deal, and reminds me of a bar on repeats" {
  afresh = "The words have been dealt afresh, and you have just enough breath to win."
  bribe = "A bargain takes one bribe to win. Type or tap a word that’s only the Judge’s, and you "
    + "buy it with the crow. It still costs a breath, so pick your moment."
  reminder = "You still can’t use the same sound twice running."
  (address, lesson) = each(
    ("/meet/clerk?deal=7", afresh),
    ("/meet/judge", Official.judge.script().lesson),
    ("/meet/judge?deal=7", "{afresh} {reminder}"),
    ("/bargain/judge", "{bribe} {reminder}"),
    ("/bargain/judge?deal=7", "{bribe} {reminder}"),
  )
  expect words_in(open_tab(address), ".lesson") == lesson
}
