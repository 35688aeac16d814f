// Keeps the player's anthology and seals in the browser.
import storage

import ./anthology { Anthology, Keepsake }
import ./officials { Official }
import ./saved_twice { saved_twice }
import ./seals { Seals }

// Each has a lasting copy, in the only area that outlasts a crash of the browser, and a spare one.
// The slots are made here, since Stet only guards a key against change where it's written out.
live lasting_anthology =
  storage.slot("anthology", Anthology(), from_text: Anthology.from_saved, area: :unsent)

// Older versions of the page know only this slot, so it may have gifts that the other lacks.
live spare_anthology =
  storage.slot("winnings", Anthology(), from_text: Anthology.from_saved, shows_notice: false)

// Seals have their own two slots, since an older version of the page would drop them from the
// anthology whenever it saved a gift.
live lasting_seals = storage.slot("seals", Seals(), area: :unsent)
live spare_seals = storage.slot("spare-seals", Seals(), shows_notice: false)

live saved_anthology = saved_twice(@lasting_anthology, @spare_anthology)
live saved_seals = saved_twice(@lasting_seals, @spare_seals)

pub live anthology = @saved_anthology.value
pub live seals = @saved_seals.value
pub live is_anthology_unreadable = @saved_anthology.is_unreadable
pub live are_seals_unreadable = @saved_seals.is_unreadable

// Keeps a gift, and the seal that came with it if there is one.
pub fn keep(keepsake: Keepsake, seal: Official?) {
  @saved_anthology.change(it => it.add(keepsake))

  // The seals are saved even if there's no new one, so that any gift mends a copy of them.
  @saved_seals.change(it => if seal is some(official) { it.add(official) })
}
