// Keeps the player's winnings in the browser.
import storage

import ./winnings { Keepsake, Winnings }

live saved = storage.slot("winnings", Winnings())
pub live contents = @saved.value

pub fn keep(keepsake: Keepsake) { @saved.change(it => it.add(keepsake)) }
