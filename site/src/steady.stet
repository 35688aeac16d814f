// Keeps the words still under a finger, while a tapped word changes the sheet above them.
import browser
import page

import ./conversation { Conversation }

pub helper steady_words(talk: Conversation) {
  // A hint, a complaint or a draft goes with its turn. The sheet keeps the room that they took,
  // since a page that's at its top can't be scrolled to make up for it.
  pub var sheet_height: F64? = none

  live is_over = talk.outcome() is not none

  task let_go {
    restart on talk.encounter, @is_over

    @sheet_height = none
  }

  // Call this for a word that doesn't end the conversation, before its couplet is drawn.
  pub action hold() {
    restart if running

    if not Window.matches_media("(any-pointer: coarse)") { return }
    before = box_of(".rhyme-book")
    @sheet_height = box_of(".sheet").height

    // The sheet can still grow, as when the bribe's sentence needs another line.
    await next_draw()
    window.scroll_by(0, box_of(".rhyme-book").y - before.y)

    // A phone that's turned round needs a sheet of another height.
    width = Window.size().0
    while Window.size().0 == width { await Window.wait_for(["resize"]) }
    @sheet_height = none
  }
}

fn box_of(selector: Str) -> page.Rect {
  page.rect(selector) else panic("a meeting always shows its sheet and its words")
}
