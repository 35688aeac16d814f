import test_tabs { css, open_blank_tab, open_tab }

import ./playing { poem_endings }

with test_tabs

test "every screen fits a small phone" {
  set_time_limit(120s)
  tab = open_tab("/meet/gatekeeper?said=coat.oat")
  tab.resize(340, 700)
  tab.click("Say throat, to rhyme with goat")
  for address in ["/", "/anthology", "/meet/ferrywoman", "/meet/mayor?said=house.owz"] {
    tab.visit(address)
    expect not tab.overflows_horizontally(css("html"))
  }
}

test "on a phone, tapping a word doesn't move the others or bring up the keyboard" {
  tab = open_blank_tab()
  tab.add_touch_screen()
  tab.resize(390, 900)
  tab.visit("/meet/gatekeeper")
  before = tab.bounding_box(css(".rhyme-book"))
  tab.tap("Say tea, to rhyme with key")
  tab.tap("Say brie, to rhyme with key")
  expect poem_endings(tab) == "late gate tea fee brie quay"
  expect tab.bounding_box(css(".verses li:last-child")).overlaps(tab.bounding_box(css(".ongoing")))
  expect tab.bounding_box(css(".rhyme-book")) == before and not tab.is_focused("Your ending")
}

test "on a phone, a player who has scrolled back still sees the next reply" {
  tab = open_tab("/meet/judge?said=news.ooz-jail.ail-queues.ooz")
  tab.resize(390, 900)
  tab.scroll_by(css(".ongoing"), 0.0, -1000.0)
  tab.click("Say deduce, to rhyme with loose")
  expect tab.bounding_box(css(".verses li:last-child")).overlaps(tab.bounding_box(css(".ongoing")))
}

test "clicking and typing at random breaks nothing" {
  set_time_limit(120s)
  tab = open_tab(each("/", "/meet/clerk", "/meet/judge?deal=3"))
  tab.run_random_steps(40)
}
