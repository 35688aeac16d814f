import test_tabs { css, open_blank_tab, open_tab }

import ./officials { Official }
import ./playing { enter, open_with, poem_endings }
import ./sounds { Gift }

with test_tabs

test "every screen fits a small phone" {
  set_time_limit(120s)
  tab = open_tab("/meet/gatekeeper?said=coat.oat")
  tab.resize(340, 700)
  tab.click("Say throat, to rhyme with goat")
  for address in [
    "/", "/anthology", "/meet/ferrywoman", "/meet/mayor?said=house.owz", "/bargain/ferrywoman",
    "/bargain/mayor?deal=99999",
  ] {
    tab.visit(address)
    expect not tab.overflows_horizontally(css("html"))
  }
}

test "on a phone, tapping a word doesn't move the others or bring up the keyboard" {
  tab = open_blank_tab()
  tab.add_touch_screen()
  tab.resize(390, 900)
  tab.visit("/meet/gatekeeper")
  before = tab.bounding_box(css(".rhyme-book"))
  tab.tap("Say tea, to rhyme with key")
  tab.tap("Say brie, to rhyme with key")
  expect poem_endings(tab) == "late gate tea fee brie quay"
  expect tab.bounding_box(css(".verses li:last-child")).overlaps(tab.bounding_box(css(".ongoing")))
  expect tab.bounding_box(css(".rhyme-book")) == before and not tab.is_focused("Your ending")
}

type Change = tap_word | type_word | take_back | deal | go_back

test "in a narrow window, any change to a poem that's scrolled back shows its latest line" {
  set_time_limit(120s)
  tab = open_tab("/meet/judge?said=news.ooz-jail.ail")
  tab.resize(each(340, 900), 1000)
  for change in Change.all {
    tab.scroll_by(css(".ongoing"), 0.0, -1000.0)
    match change {
      :tap_word => tab.click("Say queues, to rhyme with shoes")
      :type_word => enter(tab, "deduce")
      :take_back => tab.click("Take it back")
      :deal => tab.click("Deal new words")
      :go_back => tab.back()
    }

    line = tab.bounding_box(css(".verses li:last-child"))
    window = tab.bounding_box(css(".ongoing"))
    expect window.y <= line.y and line.y + line.height <= window.y + window.height
  }
}

test "clicking and typing at random breaks nothing" {
  set_time_limit(120s)
  tab = open_tab(each("/", "/meet/clerk", "/meet/judge?deal=3"))
  tab.run_random_steps(40)
}

test "in a wide window, a meeting scrolls no further than what's in it" {
  set_time_limit(120s)
  tab = open_tab(
    each("/meet/gatekeeper", "/meet/mayor", "/meet/mayor?deal=31415", "/bargain/judge")
  )
  tab.resize(1280, 800)
  ends = tab.bounding_boxes(css(".manuscript, .lesson, .deals")).map(box => box.y + box.height)
  margin = 20.0
  expect tab.bounding_box(css("html")).height <= max(800.0, (ends.max() else 0.0) + margin)
  stage = tab.bounding_box(css(".stage"))
  expect tab.bounding_box(css(".rhyme-book")).y <= stage.y + stage.height + margin
}

test "on a phone, the lesson is on the first screen, above anything to play with" {
  set_time_limit(120s)
  tab = open_with(Gift.all, "/")
  tab.resize(390, 700)
  kind = each("meet", "bargain")
  for official in Official.all {
    tab.visit("/{kind}/{official.name}")
    lesson = tab.bounding_box(css(".lesson"))
    expect 0.0 <= lesson.y and lesson.y + lesson.height <= 700.0
    for control in tab.bounding_boxes(css("#ending, .tile")) {
      expect lesson.y + lesson.height <= control.y
    }
  }
}

test "in a narrow window, buying a word shows both of its couplets, and moves no word" {
  set_time_limit(120s)
  tab = open_with(Gift.all, "/")
  tab.set_reduced_motion(true)
  tab.resize(each(340, 390, 700), 1600)
  for official in Official.all {
    tab.visit("/bargain/{official.name}")
    rows = tab.bounding_boxes(css(".family"))
    tab.click(css(".family:has(.prize):nth-child(2) .theirs .tile:first-child"))
    expect tab.bounding_boxes(css(".family")) == rows
    expect tab.bounding_box(css(".ongoing")).y <= tab.bounding_box(css(".verses li:nth-child(3)")).y
  }
}

test "clicking and typing at random in a bargain breaks nothing" {
  set_time_limit(120s)
  open_with(Gift.all, "/bargain/judge").run_random_steps(40)
}
