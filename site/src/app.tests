import test_tabs { css, open_tab }

import ./playing { open_with }
import ./sounds { Gift }

with test_tabs

test "clicking and typing at random breaks nothing" {
  set_time_limit(120s)
  tab = open_tab(each("/", "/meet/clerk", "/meet/judge?deal=3"))
  tab.run_random_steps(40)
}

test "in a wide window, a meeting scrolls no further than what's in it" {
  set_time_limit(120s)
  tab = open_tab(
    each("/meet/gatekeeper", "/meet/mayor", "/meet/mayor?deal=31415", "/bargain/judge")
  )
  tab.resize(1280, 800)
  ends = tab.bounding_boxes(css(".manuscript, .lesson, .deals")).map(box => box.y + box.height)
  margin = 20.0
  expect tab.bounding_box(css("html")).height <= max(800.0, (ends.max() else 0.0) + margin)
  stage = tab.bounding_box(css(".stage"))
  expect tab.bounding_box(css(".rhyme-book")).y <= stage.y + stage.height + margin
}

test "clicking and typing at random in a bargain breaks nothing" {
  set_time_limit(120s)
  open_with(Gift.all, "/bargain/judge").run_random_steps(40)
}
