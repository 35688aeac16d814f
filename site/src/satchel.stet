// Keeps the player's winnings in the browser.
import storage

import ./winnings { Keepsake, Winnings }

// Only the area `:unsent` outlasts a crash of the browser.
live lasting = storage.slot("anthology", Winnings(), from_text: Winnings.from_saved, area: :unsent)

// Older versions of the page know only this slot, so it may have gifts that the other lacks.
live original =
  storage.slot("winnings", Winnings(), from_text: Winnings.from_saved, shows_notice: false)

pub live contents = @original.value.updated_by(@lasting.value)

// Whether something is saved, but no copy of it can be read.
pub live is_unreadable = if @lasting.has_failed and @original.has_failed {
  @was_unreadable
} else {
  (@lasting.is_unreadable or @original.is_unreadable)
    and (@lasting.is_unreadable or @lasting.found is none)
    and (@original.is_unreadable or @original.found is none)
}

// After a failed save, `found` no longer tells whether a copy is missing.
var was_unreadable = false

pub fn keep(keepsake: Keepsake) {
  @was_unreadable = @is_unreadable

  // An open tab still remembers copies that have been damaged, and a slot won't save what it
  // already remembers. So winning with the very same poem takes two saves.
  if @is_unreadable and @contents.poem_for(keepsake.gift) == keepsake.lines {
    save(Keepsake { ..keepsake, lines: [] })
  }

  save(keepsake)
}

// A slot copies any text that it can't read to another key, before it saves over it.
fn save(keepsake: Keepsake) {
  @lasting.change(it => it.add(keepsake))
  @original.change(it => it.add(keepsake))
}
