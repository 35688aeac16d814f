// What a meeting says about a link that it can't wholly read.
import test_tabs { BrowserTab, css, open_tab }

import ./playing { enter, poem_endings, words_in }

with test_tabs

const notice =
  "Part of this link couldn’t be read, so this may not be the puzzle or poem that you were sent."

const won = "/meet/gatekeeper?said=tea.ee-quay.ee-knee.ee-three.ee"

fn has_notice(tab: BrowserTab) -> Bool { tab.has_text(css("main"), notice) }

fn dealt(tab: BrowserTab) -> Text { words_in(tab, ".tile :is(b, del)") }

test "a link whose edition or deal ends in a full stop says so, and opens as if it had none" {
  (sent, opened) = each(("?deal=7&edition=second.", "?deal=7"), ("?deal=7.", ""))
  (tab, plain) = (open_tab("/meet/gatekeeper{sent}"), open_tab("/meet/gatekeeper{opened}"))
  expect has_notice(tab) and not has_notice(plain)
  expect dealt(tab) == dealt(plain) and dealt(tab).contains("flea") == (opened != "")
}

test "a poem whose last word ends in a full stop says so, until I say that word myself" {
  tab = open_tab("{won}.")
  expect has_notice(tab) and poem_endings(tab).ends_with("decree")
  expect words_in(tab, ".breath") == "1 breath left"
  enter(tab, "three")
  expect tab.is_visible("You have won the key to the town.") and not has_notice(tab)
}

test "a whole link has no notice, even with something extra" {
  set_time_limit(120s)
  address = each(
    won,
    "{won}&fbclid=a.b-c#top",
    "/meet/gatekeeper?deal=7&edition=second",
    "/meet/gatekeeper?deal=7&utm_source=x",
    "/meet/judge?deal=7&edition=second&said=",
  )
  expect not has_notice(open_tab(address))
}
