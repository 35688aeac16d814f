// Keeps the player's winnings in the browser.
import storage

import ./winnings { Keepsake, Winnings }

// Only the area `:unsent` outlasts a crash of the browser.
live lasting = storage.slot("anthology", Winnings(), area: :unsent)

// Older versions of the page know only this slot, so it may have gifts that the other lacks.
live original = storage.slot("winnings", Winnings(), shows_notice: false)

pub live contents = @original.value.updated_by(@lasting.value)

pub fn keep(keepsake: Keepsake) {
  @lasting.change(it => it.add(keepsake))
  @original.change(it => it.add(keepsake))
}
