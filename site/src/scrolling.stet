// All that a meeting scrolls. It happens in this order, so a later step wins over an earlier one.
//
// 1. Any change to the conversation turns the poem's box to its latest line.
// 2. If the conversation has just ended, its verdict comes into view, and then its finale. If a
//    tapped word didn't end it, the page moves by just enough to keep the words still.
// 3. A notice that the link couldn't be read comes into view.
//
// Two other things can move the page. The browser scrolls to the field when that takes the focus,
// which is before step 3. Back and Forward return to where the page was left, after all three.
import browser
import page

import ./conversation { Conversation }
import ./poem { Line }

// The parts of a meeting that are scrolled or measured. The views use these as their ids.
pub type Landmark = sheet | garbled | poem | finale | verdict | words

// The finale is the last two couplets.
const finale_lines = 4

pub fn start_of_finale(lines: [Line]) -> Int { lines.size - finale_lines }

// Tasks start in the order that they're written, and `Window` acts once the page has been drawn.
pub helper meeting_scroller(talk: Conversation, is_garbled: Bool) {
  // A hint, a complaint or a draft goes with its turn. The sheet keeps the room that they took,
  // since a page that's at its top can't be scrolled to make up for it.
  pub var sheet_height: F64? = none

  live is_over = talk.outcome() is not none

  // In a narrow window the poem scrolls. It's laid out from the bottom, so 0 is its latest line.
  task show_latest_line {
    restart on talk

    Window.scroll(Landmark.poem.name, 0, 0)
  }

  // The finale is scrolled to last, so it wins if there isn't room for the verdict too.
  task show_ending {
    run while @is_over

    Window.focus(Landmark.verdict.name)
    Window.scroll_into_view(Landmark.verdict.name)
    Window.scroll_into_view(Landmark.finale.name)
  }

  // Call this for a word that doesn't end the conversation, before its couplet is drawn.
  pub action keep_words_still() {
    restart if running

    if not Window.matches_media("(any-pointer: coarse)") { return }
    before = box_of(:words)
    @sheet_height = box_of(:sheet).height

    // The sheet can still grow, as when the bribe's sentence needs another line.
    await next_draw()
    window.scroll_by(0, box_of(:words).y - before.y)
  }

  task show_notice {
    run while is_garbled

    await next_draw()  // The field takes the focus as it's drawn, which could hide the notice.
    Window.scroll_into_view(Landmark.garbled.name)
  }

  task release_sheet_between_conversations {
    restart on talk.encounter, @is_over

    @sheet_height = none
  }

  // A phone that's turned round needs a sheet of another height.
  task release_sheet_when_turned {
    run while @sheet_height is not none

    width = Window.size().0
    while Window.size().0 == width { await Window.wait_for(["resize"]) }
    @sheet_height = none
  }
}

fn box_of(landmark: Landmark) -> page.Rect {
  page.rect(page.id_selector(landmark.name))
    else panic("a meeting always shows its {landmark.name}")
}
