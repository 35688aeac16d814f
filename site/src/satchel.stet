// Keeps the player's anthology and seals in the browser.
import storage

import ./anthology { Keepsake, Anthology }
import ./officials { Official }
import ./seals { Seals }

// Only the area `:unsent` outlasts a crash of the browser.
live lasting =
  storage.slot("anthology", Anthology(), from_text: Anthology.from_saved, area: :unsent)

// Older versions of the page know only this slot, so it may have gifts that the other lacks.
live original =
  storage.slot("winnings", Anthology(), from_text: Anthology.from_saved, shows_notice: false)

// Seals have their own two slots, since an older version of the page would drop them from the
// anthology whenever it saved a gift.
live lasting_seals = storage.slot("seals", Seals(), area: :unsent)
live spare_seals = storage.slot("spare-seals", Seals(), shows_notice: false)

// An open tab still remembers a copy that has been damaged, but its poems may be out of date.
pub live anthology = if @lasting.is_unreadable {
  @lasting.value.updated_by(@original.value)
} else {
  @original.value.updated_by(@lasting.value)
}

pub live bribed = @lasting_seals.value.list() + @spare_seals.value.list()

// Whether something is saved, but no copy of it can be read.
pub live is_anthology_unreadable = if @lasting.has_failed and @original.has_failed {
  @was_unreadable
} else {
  is_lost(
    condition(@lasting.is_unreadable, @lasting.found is none),
    condition(@original.is_unreadable, @original.found is none),
  )
}

pub live are_seals_unreadable = if @lasting_seals.has_failed and @spare_seals.has_failed {
  @were_seals_unreadable
} else {
  is_lost(
    condition(@lasting_seals.is_unreadable, @lasting_seals.found is none),
    condition(@spare_seals.is_unreadable, @spare_seals.found is none),
  )
}

// After a failed save, `found` no longer tells whether a copy is missing.
var was_unreadable = false
var were_seals_unreadable = false

type Condition = whole | missing | damaged

fn condition(cannot_be_read: Bool, has_no_value: Bool) -> Condition {
  if cannot_be_read { :damaged } else if has_no_value { :missing } else { :whole }
}

fn is_lost(first: Condition, second: Condition) -> Bool {
  [first, second].has(:damaged) and not [first, second].has(:whole)
}

// Keeps a gift, and the seal that came with it if there is one.
pub fn keep(keepsake: Keepsake, seal: Official?) {
  // A tab in the browser's back cache doesn't hear what other tabs save.
  @lasting.read_again()
  @original.read_again()
  @lasting_seals.read_again()
  @spare_seals.read_again()

  @was_unreadable = @is_anthology_unreadable
  @were_seals_unreadable = @are_seals_unreadable

  var whole = copy @anthology
  whole.add(keepsake)

  // The whole anthology goes into both copies, which mends one that's damaged or has fallen behind.
  // A slot copies any text that it can't read to another key, before it saves over it.
  @lasting.change(it => it.take_in(whole))
  @original.change(it => it.take_in(whole))

  // Every seal goes into both of their copies, for the same reason.
  var sealed = copy @bribed
  if seal is some(official) { sealed.push(official) }
  if not sealed.is_empty() {
    @lasting_seals.change(it => it.add(sealed))
    @spare_seals.change(it => it.add(sealed))
  }
}
