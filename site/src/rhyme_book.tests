import test_tabs { css, open_tab }

import ./officials { Official }
import ./playing { complaint, enter, open_with, poem_endings, words_in }

with test_tabs

test "the words are sorted by sound, and by who may say them" {
  tab = open_tab("/meet/gatekeeper")
  expect words_in(tab, ".like-key .yours b") == "knee three"
  expect words_in(tab, ".like-key .shared b") == "tea fee quay brie"
  expect words_in(tab, ".like-key .theirs b") == "decree"
  expect words_in(tab, ".like-goat b") == "throat coat moat"
  expect tab.texts(css(".evasions")) == ["5 evasions", "2 evasions"]
  expect words_in(tab, ".prize strong") == "KEY"
}

test "spent words are crossed out, and come off the count" {
  tab = open_tab("/meet/gatekeeper")
  enter(tab, "brie throat")
  expect words_in(tab, "[data-spent-by=visitor] del") == "brie throat"
  expect words_in(tab, "[data-spent-by=official] del") == "tea coat"
  expect tab.texts(css(".evasions")) == ["3 evasions", "1 evasion"]
  expect tab.is_disabled("Say tea, to rhyme with key")
}

test "a word can be clicked, and a double click says it once" {
  tab = open_tab("/meet/gatekeeper")
  tab.double_click("Say quay, to rhyme with key")
  expect poem_endings(tab) == "late gate quay tea"
}

test "a word with two sounds is marked in both rows, and crossed out in both" {
  tab = open_tab("/meet/innkeeper")
  expect words_in(tab, ".tile small") == "⇅ swede ⇅ swede ⇅ bed ⇅ bed"
  enter(tab, "need")
  expect words_in(tab, ".like-bed del") == "read"
    and words_in(tab, ".like-swede del") == "need read"
  expect tab.texts(css(".evasions")) == ["5 evasions", "1 evasion"]
}

test "the judge bars the sound that he has just heard, for one turn" {
  tab = open_tab("/meet/judge")
  expect complaint(tab, "news queues")
    == "QUEUES must wait. The Judge won’t hear the same sound twice running."
  expect words_in(tab, ".barred strong") == "SHOES"
  expect tab.is_disabled("Say use, to rhyme with shoes")
    and tab.is_enabled("Say use, to rhyme with loose")
  enter(tab, "jail")
  expect words_in(tab, ".barred strong") == "SNAIL"
    and tab.is_enabled("Say queues, to rhyme with shoes")
}

test "a gift wobbles while it's one line away" {
  tab = open_tab("/meet/gatekeeper")
  for (word, exposed) in [("tea", ""), ("coat", "GOAT"), ("throat", "")] {
    enter(tab, word)
    expect words_in(tab, ".exposed strong") == exposed
  }
}

test "on a phone, the barred label is clear of the headings" {
  tab = open_tab("/meet/mayor?said=house.owz-nose.ohz")
  tab.resize(390, 800)
  label = tab.bounding_box(css(".resting"))
  expect tab.bounding_boxes(css(".holders span")).filter(heading => heading.overlaps(label)) == []
}

test "whichever sound is barred, at any width, its label covers no text and moves no word" {
  set_time_limit(120s)
  official = each(Official.judge, Official.mayor)
  address =
    each("/meet/{official.name}", "/meet/{official.name}?deal=31415", "/bargain/{official.name}")
  tab = open_with([official.covets], address)
  tab.set_reduced_motion(true)
  for width in [340, 390, 560, 700, 1010, 1280] {
    tab.resize(width, 1600)
    rows = tab.bounding_boxes(css(".family"))
    for gift in official.gifts() {
      word = tab.texts(css(".like-{gift.name} .tile:enabled b"))[0]
      tab.click("Say {word}, to rhyme with {gift.name}")
      label = tab.bounding_box(css(".like-{gift.name} .resting"))
      texts = tab.bounding_boxes(css("main :not(:has(*), :empty, .resting)"))
      expect texts.filter(text => text.overlaps(label)) == []
      expect tab.bounding_boxes(css(".family")) == rows
      tab.click("Take it back")
    }
  }
}
