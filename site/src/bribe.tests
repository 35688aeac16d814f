import test_tabs { BrowserTab, css, open_tab }

import ./playing { complaint, dealt, enter, hint, open_with, poem_endings, words_in }
import ./sounds { Gift }

with test_tabs

fn for_sale(tab: BrowserTab) -> Text { words_in(tab, ".tile:enabled:has(.price-tag) b") }

fn holds_bribe(tab: BrowserTab) -> Bool { tab.has_text(css(".bribe"), "You hold the bribe.") }

fn is_silenced(tab: BrowserTab) -> Bool {
  not tab.is_visible("Your ending")
    and tab.count(css(".tile:enabled")) == 0
    and tab.is_disabled("Hint")
}

test "without the eel I can only read the Innkeeper's bargain, which says where to get it" {
  tab = open_tab("/")
  tab.click("The Innkeeper covets the eel. Drive a hard bargain")
  expect dealt(tab) == "dead read bread head instead shed said lead steed read need tweed lead"
  expect is_silenced(tab) and not holds_bribe(tab)
  expect tab.has_text(css(".bribe"), "The Innkeeper wants the eel")
  tab.click("Get the eel from the Ferrywoman")
  enter(tab, "deal meal")
  tab.back()
  expect holds_bribe(tab) and for_sale(tab) == "head instead shed said lead lead"
  expect hint(tab) == "Your muse whispers: try TWEED, to rhyme with SWEDE."
}

test "only the coveted gift opens a bargain" {
  set_time_limit(120s)
  (official, has_it) = (each(Official.all), each(false, true))
  gifts = Gift.all.filter(gift => (gift == official.covets) == has_it)
  tab = open_with(gifts, "/bargain/{official.name}{each("", "?deal=7")}")
  expect is_silenced(tab) != has_it and holds_bribe(tab) == has_it
}

test "a bought word follows the couplet that hands over the eel, and the eel stays mine" {
  tab = open_with([:eel], "/bargain/innkeeper")
  enter(tab, "tweed bread")
  if each(false, true) { enter(tab, "said") } else { tab.click("Buy said, to rhyme with bed") }
  expect words_in(tab, ".bribe p") == "The bribe is used. It bought SAID." and for_sale(tab) == ""
  enter(tab, "dead read")
  tab.click("Rhyme it with BED")
  endings = "night right tweed lead bread head tip grip said instead dead shed read bed egg leg"
  expect poem_endings(tab) == endings and tab.is_visible("Cornered!")
  expect tab.texts(css(".verses .verse"))[6..8] == [
    "Let me slip you this eel. You may call it a tip.",
    "Oh, it loves me! One word, then. I’m losing my grip.",
  ]
  tab.click("Anthology 2/16")
  expect poem_endings(tab) == endings and tab.count(css(".held [data-gift=eel]")) == 1
}

test "the bribe is used until the bought word is taken back" {
  tab = open_with([:eel], "/bargain/innkeeper")
  enter(tab, "tweed bread said")
  expect complaint(tab, "shed") == "Your bribe is used, so only the Innkeeper has a line for SHED."
  expect complaint(tab, "bed") == "It’s no good your saying BED. It has to come from the Innkeeper."
  for word in ["TIP", "GRIP", "SAID"] {
    expect complaint(tab, word) == "{word} is spent. Nobody may end on the same word twice."
  }

  expect words_in(tab, ".breath") == "2 breaths left"
  tab.click("Take it back")
  expect poem_endings(tab) == "night right tweed lead bread head"
  expect words_in(tab, ".breath") == "3 breaths left" and holds_bribe(tab)
  enter(tab, "head bed")
  expect holds_bribe(tab) and for_sale(tab) == "instead shed said"
  enter(tab, "shed")
  expect poem_endings(tab) == "night right tweed lead bread head tip grip shed instead"
}

test "the replies and the hints count on the bribe" {
  tab = open_with([:eel], "/bargain/innkeeper")
  enter(tab, "bread")
  expect poem_endings(tab) == "night right bread lead"
  expect hint(tab) == "Your muse sighs: you can’t win from here. Take back 1 couplet."
  tab.click("Start over")
  enter(tab, "tweed bread dead")
  tab.click("Say read, to rhyme with bed")
  expect hint(tab)
    == "Your muse whispers: try SAID, to rhyme with BED. It has to be bought with your bribe."
  enter(tab, "said")
  expect words_in(tab, ".announcement p")
    == "You have won a bed for the night. The door has your “Bribed” seal."
}

test "with all of my words spent, the conversation goes on while the bribe could buy one" {
  tab = open_with([:eel], "/bargain/innkeeper")
  enter(tab, "steed dead")
  tab.click("Say read, to rhyme with bed")
  enter(tab, "need")
  expect poem_endings(tab) == "night right steed tweed dead bread read head need lead"
  expect words_in(tab, ".breath") == "1 breath left" and for_sale(tab) == "instead shed said"
  enter(tab, "instead")
  expect poem_endings(tab).ends_with("tip grip instead shed yawn lawn")
  expect tab.is_visible("Out of breath")
}

test "a barred sound can't be bought" {
  tab = open_with([:crow], "/bargain/judge")
  enter(tab, "goose")
  expect complaint(tab, "juice")
    == "JUICE must wait. The Judge won’t hear the same sound twice running."
  expect holds_bribe(tab) and for_sale(tab) == "excuse snooze scale"
  enter(tab, "tale")
  tab.click("Say use, to rhyme with loose")
  enter(tab, "excuse abuse")
  expect poem_endings(tab)
    == "crime time goose deduce tale scale use juice big wig excuse snooze abuse loose law saw"

  tab.click("Start over")
  enter(tab, "goose use")
  tab.click("Say abuse, to rhyme with loose")
  enter(tab, "scale")
  expect poem_endings(tab)
    == "crime time goose deduce use snooze abuse juice big wig scale tale rest guest"
  expect tab.is_visible("Lost for words") and words_in(tab, ".breath") == "1 breath left"
}

test "a word that wasn't dealt can't be bought" {
  tab = open_with([:cows], "/bargain/gatekeeper")
  for word in ["SEA", "THROAT"] {
    expect complaint(tab, word)
      == "{word} wasn’t dealt this time. Choose one of your own words, or a shared one."
  }

  expect words_in(tab, ".breath") == "4 breaths left" and holds_bribe(tab)
  expect poem_endings(tab) == "late gate"
}

test "I choose the sound of a word that I buy" {
  tab = open_with([:eel], "/bargain/innkeeper")
  enter(tab, "lead")
  expect holds_bribe(tab)
  tab.click("Rhyme it with SWEDE")
  expect poem_endings(tab) == "night right tip grip lead tweed"
}

test "an address can't buy a second word, or any word outside a bargain" {
  tab = open_with([:eel, :goat], "/bargain/innkeeper?said=lead.eed-said.ed")
  expect poem_endings(tab) == "night right tip grip lead tweed"
  tab.visit("/meet/ferrywoman?said=tide.ide")
  expect poem_endings(tab) == "stare there" and tab.count(css(".bribe, .price-tag")) == 0
  expect complaint(tab, "tide") == "Only the Ferrywoman has a line for TIDE."
}

test "new words deal another bargain, which reloads and can be shared" {
  tab = open_with([:eel], "/bargain/innkeeper")
  first = dealt(tab)
  tab.click("Deal new words")
  expect dealt(tab) != first and holds_bribe(tab)
  tab.click(css(".like-bed .theirs .tile:first-child"))
  (words, endings) = (dealt(tab), poem_endings(tab))
  expect endings.starts_with("night right tip grip")
  tab.reload()
  for other in [tab, open_tab(tab.address(), browser: "friend")] {
    expect dealt(other) == words and poem_endings(other) == endings
  }

  tab.click("Back to the first bargain")
  expect dealt(tab) == first and poem_endings(tab) == "night right"
}

test "a bargain that I can't speak in can still be dealt anew and taken back" {
  tab = open_tab("/bargain/innkeeper?said=tweed.eed-bread.ed")
  tab.click(each("Take it back", "Start over", "Deal new words"))
  expect is_silenced(tab) and tab.count(css(".verses li")) < 6
}

test "an unused bribe says what it buys, until the conversation is over" {
  tab = open_with([:cows], "/bargain/gatekeeper")
  expect words_in(tab, ".bribe p") == "You hold the bribe. It buys one word tagged BUY."
  enter(tab, "quay decree fee coat")
  expect tab.is_visible("Out of breath")
  expect words_in(tab, ".bribe p") == "You hold the bribe. There’s nothing to buy now."
}
