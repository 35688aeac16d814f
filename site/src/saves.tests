// What the page keeps in the browser, for the tests that set it up, damage it or read it back.
import test_tabs { BrowserTab, TabStorageArea }

// Players have saves under these keys, so they're written out here and not taken from the code.
pub table Place     | area: TabStorageArea | key: Str {
  lasting_anthology | :unsent              | "anthology"
  spare_anthology   | :local               | "winnings"
  lasting_seals     | :unsent              | "seals"
  spare_seals       | :local               | "spare-seals"
}

pub const anthology_places: List<Place> = [:lasting_anthology, :spare_anthology]
pub const seal_places: List<Place> = [:lasting_seals, :spare_seals]

// An anthology just as the page saved it before it had seals. Its poems end on "key" and "goat".
pub const old_save =
  `{"keepsakes":[{"gift":"goat","lines":[{"speaker":"official","text":"My goat."}]},`
    + `{"gift":"key","lines":[{"speaker":"official","text":"My key."}]}]}`

pub fn stored_at(tab: BrowserTab, place: Place) -> Text? { tab.stored(place.area, place.key) }

// A change that isn't heard is one that the tab missed, as it would in the back cache.
pub fn store_at(tab: BrowserTab, place: Place, text: Str?, is_heard: Bool = true) {
  tab.store(place.area, place.key, text, is_heard: is_heard)
}

pub fn store_in_each(tab: BrowserTab, places: [Place], text: Str?) {
  for place in places { store_at(tab, place, text) }
}

pub fn cut_short(tab: BrowserTab, place: Place) {
  text = stored_at(tab, place) else panic("nothing is saved there")
  store_at(tab, place, text.first_bytes(40))
}

pub fn has_saved_nothing(tab: BrowserTab) -> Bool {
  tab.stored_keys(:local) == [] and tab.stored_keys(:unsent) == []
}

pub fn warns_of_gifts(tab: BrowserTab) -> Bool {
  tab.is_visible("Your saved gifts couldn’t be read.")
}

pub fn warns_of_seals(tab: BrowserTab) -> Bool {
  tab.is_visible("Your saved seals couldn’t be read.")
}
