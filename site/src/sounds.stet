// The sounds that lines end on. Two words rhyme when the same sound is stored with both, however
// they're spelled.
import json { Json }

// What an official parts with on running out of rhymes. A prize is what the visitor came for, and
// any other gift just gets rid of them.
pub table Gift | is_prize: Bool | described: Str {
  key          | true           | "the key to the town"
  goat         | false          | "Susan the goat"
  ride         | true           | "a ride on the ferry"
  oar          | true           | "the loan of one oar"
  eel          | false          | "an affectionate eel"
  bed          | true           | "a bed for the night"
  swede        | false          | "a prize-winning swede"
  now          | true           | "an instant appointment"
  crow         | false          | "a crow with a grievance"
  loose        | true           | "a grudging pardon"
  shoes        | false          | "a pair of warm shoes"
  snail        | false          | "a snail-at-law"
  prose        | true           | "plain speech for the whole town"
  cows         | false          | "both municipal cows"
  dose         | false          | "a dose of pond tonic"
  mouse        | false          | "a very senior mouse"
}

pub Gift is Json

// Every sound has a gift whose name is its rhyme of last resort, so no line can go unanswered.
pub table Sound | gift: Gift {
  ee            | :key
  oat           | :goat
  ide           | :ride
  ore           | :oar
  eel           | :eel
  ed            | :bed
  eed           | :swede
  ow            | :now
  oh            | :crow
  ooss          | :loose
  ooz           | :shoes
  ail           | :snail
  ohz           | :prose
  owz           | :cows
  ohss          | :dose
  owss          | :mouse
}

// The page's address puts these marks between words, so a word with one couldn't be read back.
pub type Word = Text where not it.has('-') and not it.has('.')

// A word, said one particular way. A word such as BOW has two endings, and speaking either of them
// spends it.
pub data Ending { word: Word, sound: Sound }

pub fn Sound.last_resort(self) -> Ending { Ending { word: @gift.name, sound: self } }

// The page names a sound by its last resort, as in "rhymes with KEY".
pub fn Sound.label(self) -> Text { @gift.name.upper_ascii() }
