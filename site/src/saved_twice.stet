// Saves a collection in two of the browser's slots, so that either copy is enough.
import json { Json }
import storage

// Something that only grows, so that two copies of it can always be put together.
pub trait Collection {
  is_empty(self) -> Bool uses nothing

  // All that's in either. Where they disagree, the newer one wins.
  updated_by(self, newer: Self) -> Self uses nothing

  // How a saved copy catches up with the whole collection.
  take_in(edit self, whole: Self) uses nothing
    // A slot won't save what it already remembers, even over a damaged copy. So a collection has a
    // field, `flip`, which means nothing and is only there to change with every save.
    claim self != old self
}

pub helper saved_twice<T: Collection + Json + Copy + Owned>(
  lasting: storage.slot<T>,
  spare: storage.slot<T>,
) {
  // An open tab still remembers a copy that has been damaged, but that may be out of date.
  pub live value: T = if lasting.is_unreadable {
    lasting.value.updated_by(spare.value)
  } else {
    spare.value.updated_by(lasting.value)
  }

  // Whether something is saved, but no copy of it can be read.
  pub live is_unreadable = if lasting.has_failed and spare.has_failed {
    @was_unreadable
  } else {
    conditions = [condition_of(lasting), condition_of(spare)]
    conditions.has(:damaged) and not conditions.has(:whole)
  }

  // After a failed save, `found` no longer tells whether a copy is missing.
  var was_unreadable = false

  pub fn change(make_change: fn(edit T)) {
    // A tab in the browser's back cache doesn't hear what other tabs save.
    lasting.read_again()
    spare.read_again()
    @was_unreadable = @is_unreadable

    var whole = copy @value
    make_change(edit whole)

    // An empty copy would end the warning, with nothing to show for it.
    if whole.is_empty() { return }

    // All of it goes into both copies, which mends one that's damaged or has fallen behind. A slot
    // copies any text that it can't read to another key, before it saves over it.
    lasting.change(it => it.take_in(whole))
    spare.change(it => it.take_in(whole))
  }
}

type Condition = whole | missing | damaged

fn condition_of<T: Json + Copy + Owned>(slot: storage.slot<T>) -> Condition {
  if slot.is_unreadable { :damaged } else if slot.found is none { :missing } else { :whole }
}
